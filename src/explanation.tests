import ./helpers { phrase }
import ./reading { read_words }
import ./vocabulary { Vocabulary }

const listing = """
  article: a
  determiner: no
  i: I
  he: it
  copula: was
  cry: O
  conjunction: and
  preposition: on
  name person: Dennis
  noun beast: rat pet
  intransitive harm: sin/sinned
  intransitive motion: step/stepped
  transitive sense: see/saw
  """

fn explained(text: Str) -> Text {
  explain(read_words(Vocabulary.parse(listing), phrase(text))).join("\n")
}

test "a statement is given a lesson" {
  text = explained("Dennis sinned")
  expect text.contains("in 12 letters")
  expect text.contains("\"Dennis sinned.\" Here 'Dennis' ")
  expect text.contains("comes to ruin.") or text.contains("rages in vain.")
  expect text.contains("S meets S")
}

expect explained("step on no pets").contains("never to ")
expect explained("Dennis saw DOESN'T").contains(" never ")

expect explained("was it a rat I saw")
  .contains("The plate asks whether the one who must not be named")

expect explained("was it a rat I saw").contains("the R of 'rat'")
expect explained("O").contains("in 1 letter.")

test "any words can be explained, in whole sentences" (first: u8, rest: List<u8>) {
  known = Vocabulary.parse(listing)
  choices = known.entries.map(entry => entry.word) + phrase("Zork zorks")
  words = ([first] + rest).map(choice => choices[Int(choice) % choices.size])
  paragraphs = explain(read_words(known, words))
  expect 3 <= paragraphs.size <= 5
  for text in paragraphs {
    expect text.ends_with(".") and not text.contains("  ") and not text.has('|')
  }
}

test "whichever two things mean the same, \"and so\" repeats the verb that came before" {
  known = vocabulary.standard()
  names = known.entries.filter(entry => entry.senses.all(sense => sense.class == :name))
  var echoes = Set<Text>()
  for entry in names {
    text = explain(read_words(known, [entry.word] + phrase("reveres") + [entry.word]))[1]
    (_, some(gloss)) = text.cut_text("Here ") else panic("nothing is glossed")
    (_, some(echo)) = gloss.cut_text(", and so ") else panic("the meanings differ")
    echoes.add("{gloss.words().list()[1]}, so {echo.cut(' ').0}")
  }

  expect echoes == Set.of(["stands, so does", "can, so does", "is, so is"])
}
