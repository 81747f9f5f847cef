import ./helpers { phrase }
import ./senses { Sense }

fn own() -> Vocabulary {
  Vocabulary.parse(
    "noun: rat\nadverb: well\nmodal: we'll\nname person: Reg Pat\nname place: Rome\nmass: pat"
  )
}

fn teach(text: Str) -> Change { :teach(phrase(text)) }
fn ban(text: Str) -> Change { :ban(phrase(text)) }

fn spellings(words: [Word]) -> Text { words.map(word => word.spelling).join(" ") }

// How many words each change changed, and then the taught and the banned words.
fn outcome(changes: [Change]) -> (List<Int>, Text, Text) {
  var lists = Lists(own(), []), counts = List<Int>()
  for change in changes { counts.push(lists.apply(own(), change)) }
  (counts, spellings(lists.taught_words()), spellings(lists.banned_words()))
}

expect outcome([teach("Rete RETE rat"), teach("rete")]) == ([1, 0], "Rete", "")
expect outcome([teach("zebu Crete ant an't")]) == ([4], "an't ant Crete zebu", "")
expect outcome([ban("WELL rat reg Rat quokka"), ban("rat")]) == ([3, 0], "", "rat Reg well")
expect outcome([ban("rat well"), teach("RAT rat zebu")]) == ([2, 2], "zebu", "well")
expect outcome([teach("Esu"), ban("esu esu"), teach("ESU")]) == ([1, 1, 1], "ESU", "")
expect outcome([teach("Nita"), :no_names, :no_names]) == ([1, 1, 0], "Nita", "Reg")

test "he has his own words less the banned ones, and then the taught ones" {
  known = Lists(own(), [ban("rat well"), teach("zebu Crete emu"), ban("emu")]).vocabulary(own())
  expect spellings(known.entries.map(entry => entry.word)) == "rats we'll Reg Pat Rome Crete zebu"
}

test "a banned word is read as before, and a taught one as its first spelling suggests" {
  known = Lists(own(), [ban("reg well"), teach("Crete zebus oddly")]).vocabulary(own())
  for word in phrase("reg well Crete zebus oddly") {
    expect known.senses(word) == own().senses(word)
  }

  expect known.senses(phrase("crete")[0]) == [Sense { class: :name }]
}

expect Lists(vocabulary.standard(), [:no_names]).banned_words().size == 231
