import ./helpers { phrase }

fn spellings(text: Str) -> Text {
  Vocabulary.parse(text).entries.map(entry => entry.word.spelling).join(" ")
}

expect spellings("noun: rat fox lady day man/men")
  == "rat rats fox foxes lady ladies day days man men"

expect spellings("verb: live try go/went") == "live lives lived try tries tried go goes went"
expect spellings("transitive: have/had woo") == "have has had woo woos wooed"

fn classes(known: Vocabulary, spelling: Str) -> List<Class> {
  known.senses(phrase(spelling)[0]).map(sense => sense.class)
}

test "a word has every sense that it's listed with, whatever its case" {
  known = Vocabulary.parse("# A comment.\nname person: Pat\n\ntransitive craft: pat/patted")
  expect classes(known, "PAT") == [:name, :plain_transitive]
  expect known.senses(phrase("patted")[0]) == [Sense { class: :past_transitive, theme: :craft }]
}

test "an unknown word is guessed from its shape" {
  known = Vocabulary.parse("")
  expect classes(known, "Zork") == [:name]
  expect classes(known, "zorkly") == [:adverb]
  expect classes(known, "zorks").has(:plural)
}

test "the standard vocabulary has words of every class" {
  entries = standard().entries
  expect entries.size > 3000
  for class in Class.all {
    expect entries.any(entry => entry.senses.any(sense => sense.class == class))
  }
}
