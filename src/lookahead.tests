import ./helpers { Tiny, plate_of, tiny_text }
import ./plate { Plate }

fn distance(listing: Str, marked: Str) -> Int {
  hanging = plate_of(marked).overhang() else panic("it's closed")
  Index(Vocabulary.parse(listing)).explore(hanging)[origin].distance
}

expect distance("cry: star", "[]rats") == 1
expect distance("cry: a plan panama man", "a [c]anal") == 5
expect distance("cry: stars", "[]rats") > reach
expect distance("cry: a", "[]aaaaaaaa") == reach
expect distance("cry: a", "[]aaaaaaaaa") > reach

// Tries every word on the plate itself.
fn closes_within(known: Vocabulary, plate: Plate, words: Int) -> Bool {
  hanging = plate.overhang() else return true
  words > 0
    and known.entries.any(
      entry => plate.extended(hanging.end.opposite(), [entry.word]) is some(next)
        and closes_within(known, next, words - 1)
    )
}

test "distances match a search that tries every word" (listed: [Tiny; 5], first: Tiny, end: End) {
  known = Vocabulary.parse("cry: " + listed.map(tiny => tiny_text(tiny)).join(" "))
  plate = plate_of(if end == :left { "{tiny_text(first)}[]" } else { "[]{tiny_text(first)}" })
  found = Index(known).explore(plate.overhang() else panic("it's closed"))[origin].distance
  for words in 0..=reach {
    expect closes_within(known, plate, words) == (found <= words)
  }
}
