import ./board { Board }
import ./helpers { Tiny, plate_of, tiny_text }
import ./plate { Plate }

fn distance(listing: Str, marked: Str) -> Int {
  distance_of(Vocabulary.parse(listing), plate_of(marked))
}

fn distance_of(known: Vocabulary, plate: Plate) -> Int {
  hanging = plate.overhang() else panic("it's closed")
  Index(known).measure_overhang(hanging)[hanging.letters.size]
}

expect distance("cry: star", "[]rats") == 1
expect distance("cry: a plan panama man", "a [c]anal") == 5
expect distance("cry: stars", "[]rats") > reach
expect distance("cry: a", "[]aaaaaaaa") == reach
expect distance("cry: a", "[]aaaaaaaaa") > reach

// Tries every word on the plate itself.
fn closes_within(known: Vocabulary, plate: Plate, words: Int) -> Bool {
  hanging = plate.overhang() else return true
  words > 0
    and known.entries.any(
      entry => plate.extended(hanging.end.opposite(), [entry.word]) is some(next)
        and closes_within(known, next, words - 1)
    )
}

test "distances match a search that tries every word" (listed: [Tiny; 5], first: Tiny, end: End) {
  known = Vocabulary.parse("cry: " + listed.map(tiny => tiny_text(tiny)).join(" "))
  plate = plate_of(if end == :left { "{tiny_text(first)}[]" } else { "[]{tiny_text(first)}" })
  found = distance_of(known, plate)
  for words in 0..=reach {
    expect closes_within(known, plate, words) == (found <= words)
  }
}

fn plain_distance(board: Board, words: [Text]) -> Int {
  if not board.can_close(words) { return dead_end }
  List.filled_by(reach + 1, count => count).first_where(count => board.closes_within(words, count))
    else far_off
}

test "wherever a walk leads, the moves are those that trying every word finds" (
  short: [Tiny; 2],
  long: [[Tiny; 3]; 3],
  first: [Tiny; 3],
  end: End,
  picks: [u8; 4],
) {
  words = Set.of(short.map(tiny_text) + long.map(parts => parts.map(tiny_text).join(""))).keys()
  letters = first.map(tiny_text).join("")
  marked = if end == :left { "{letters}|" } else { "|{letters}" }
  index = Index(Vocabulary.parse("cry: {words.join(" ")}"))
  var chart =
    index.explore(plate_of(marked.replace("|", "[]")).overhang() else panic("it's closed"))
  var board = Board.printed(marked), at: Size = origin
  for pick in picks {
    moves = copy chart.moves(at)
    expected = words
      .map(word => (word, plain_distance(board.then(word), words)))
      .filter(((_, distance)) => distance < reach or (at == origin and distance != dead_end))
    expect moves.map(move => (words[move.word], Int(move.distance))).sorted() == expected.sorted()
    if moves.is_empty() { return }
    move = moves[Int(pick) % moves.size]
    (board, at) = (board.then(words[move.word]), move.to)
    expect (at == closed) == (board.long_side() is none)
    if at == closed { return }
  }
}
