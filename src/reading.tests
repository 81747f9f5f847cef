import ./helpers { phrase }

test "well-known palindromes get their punctuation back" {
  known = vocabulary.standard()
  for text in [
    "Was it a rat I saw?",
    "Madam, I'm Adam.",
    "A man, a plan, a canal, Panama.",
    "Eva, can I stab bats in a cave?",
    "Step on no pets!",
    "Dennis sinned.",
    "Rats live on no evil star.",
  ] {
    plain = text.lower_ascii().replace(",", "").trim_chars(ascii_set(".?!"))
    expect read_words(known, phrase(plain)).text() == text
  }
}

// What the grammar charges for the way that he has read some words.
fn strain(reading: Reading) -> Int {
  parts = reading.sentences.flat_map(sentence => sentence.parts)
  var cost = parts[0].step.from.begin_cost + parts[parts.size - 1].step.to.end_cost
  for at in 1..parts.size {
    cost += joint(parts[at - 1].step.to, parts[at].step.from).cost
    cost += grammar.neighbor_cost(parts[at - 1].word.letters, parts[at].word.letters)
  }

  cost + parts.sum(part => part.step.cost)
}

test "grammar is less of a strain than a slip or a jumble" {
  known = vocabulary.standard()
  for (good, bad) in [
    ("a dog sees rats", "a dog see rats"),
    ("we saw an owl", "we saw a owl"),
    ("I am sad", "I are sad"),
    ("the king sleeps", "sleeps the king"),
    ("dogs sleep", "dogs sleep and"),
  ] {
    expect strain(read_words(known, phrase(good))) < strain(read_words(known, phrase(bad)))
  }
}

const small = """
  article: a
  i: I
  cry: O
  name person: Ed
  copula: was
  noun beast: rat
  verb sense: see/saw
  """

test "a reading keeps every word, in order" (first: u8, rest: List<u8>) {
  known = Vocabulary.parse(small)
  choices = known.entries.map(entry => entry.word) + phrase("Zork zork's")
  words = ([first] + rest).map(pick => choices[Int(pick) % choices.size])
  expect word.letters_of(read_words(known, words).text()) == word.spell(words)
}

test "a word of his that can't be a name is written as he lists it, however it's typed" {
  known = vocabulary.standard()
  for entry in known.entries.filter(entry => entry.senses.all(sense => sense.class != :name)) {
    for typed in phrase("{entry.word.key()} {entry.word.key().upper_ascii()}") {
      expect read_words(known, [typed]).sentences[0].parts[0].text == entry.word.spelling
    }
  }
}

expect read_words(vocabulary.standard(), phrase("pat can PAT a rat")).text() == "Pat can pat a rat."
expect read_words(vocabulary.standard(), phrase("i saw PAT")).text() == "I saw Pat."
