import ./helpers { phrase }

fn spellings(text: Str) -> Text {
  Vocabulary.parse(text).entries.map(entry => entry.word.spelling).join(" ")
}

expect spellings("noun: rat fox lady day man/men")
  == "rat rats fox foxes lady ladies day days man men"

expect spellings("verb: live try go/went") == "live lives lived try tries tried go goes went"
expect spellings("transitive: have/had woo") == "have has had woo woos wooed"

fn classes(known: Vocabulary, spelling: Str) -> List<Class> {
  known.senses(phrase(spelling)[0]).map(sense => sense.class)
}

test "a word has every sense that it's listed with, whatever its case" {
  known = Vocabulary.parse("# A comment.\nname person: Pat\n\ntransitive craft: pat/patted")
  expect classes(known, "PAT") == [:name, :plain_transitive]
  expect known.senses(phrase("patted")[0]) == [Sense { class: :past_transitive, theme: :craft }]
}

test "an unknown word is guessed from its shape" {
  known = Vocabulary.parse("")
  expect classes(known, "Zork") == [:name]
  expect classes(known, "zorkly") == [:adverb]
  expect classes(known, "zorks").has(:plural)
}

test "the standard vocabulary has words of every class" {
  entries = standard().entries
  expect entries.size > 3000
  for class in Class.all {
    expect entries.any(entry => entry.senses.any(sense => sense.class == class))
  }
}

// After ch, o or f, a word's spelling doesn't settle how it takes an s: compare churches and
// monarchs, heroes and pianos, or wolves and roofs. So a new word of that kind has to be added
// here.
const checked_by_hand = """
  churches etches lochs marches niches peaches preaches stitches teaches torches watches witches
  canoes does echoes foes goes heroes hoes oboes potatoes redoes shoes tiptoes toes tomatoes undoes
  altos coos dodos dojos duos egos geckos ghettos halos igloos lassos loos memos moos mottos pianos
  radios ratios tacos trios tyros woos zoos
  cafes chefs gulfs oafs reefs roofs sheriffs staffs
  """

test "wherever spelling can't settle a form in s, he has the one that was checked by hand" {
  endings = ["ches", "chs", "oes", "os", "fs", "fes"]
  forms = standard().entries.filter(entry => {
    endings.any(ending => entry.word.spelling.ends_with(ending))
      and entry.senses.any(
        sense => sense.class is :plural | :present_transitive | :present_intransitive
      )
  })

  his = Set.of(forms.map(entry => entry.word.spelling))
  right = Set<Text>.of(checked_by_hand.words().map(word => copy word))
  expect (his.difference(right).keys(), right.difference(his).keys()) == ([], [])
}
