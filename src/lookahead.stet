// Works out how far each overhang that the vocabulary can reach is from an ending. This looks only
// at letters. Words are named by their position in the vocabulary.
//
// Whatever he cuts, what's left hanging is the tail of a word, or of the origin, which is the
// overhang that he began with. An Index measures the words' tails, once for each vocabulary. A
// Chart adds those of one origin, and gives a search its moves.
import ./end_index { EndIndex }
import ./plate { End, Overhang }
import ./vocabulary { Vocabulary }

// How many words ahead the engraver looks.
pub const reach = 8

// The fewest words that close an overhang, if that's within reach, or else one of these two.
pub type Distance = Int where 0 <= it <= dead_end
const far_off = reach + 1
const dead_end = reach + 2

fn one_further(distance: Distance) -> Distance {
  if distance < far_off { distance + 1 } else { distance }
}

// The last `size` letters of a word, or of the origin if `word` is none, hanging at one end.
data Tail { end: End, word: Size?, size: Size }

type ByEnd<T> { left: T, right: T }

fn by_end<T>(make: fn(End) -> T) -> ByEnd<T> { ByEnd { left: make(:left), right: make(:right) } }

fn ByEnd.at(self, end: End) -> edit T {
  if end == :left { @left } else { @right }
}

// A value for each tail of each word. A word's row is in order of size.
type ByTail<T> { rows: ByEnd<List<List<T>>> }

fn by_tail<T>(ends: ByEnd<EndIndex>, make_row: fn(End, [u8]) -> List<T>) -> ByTail<T> {
  ByTail { rows: by_end(end => ends.at(end).letters.map(letters => make_row(end, letters))) }
}

fn ByTail.at(self, tail: Tail) -> edit T {
  @rows.at(tail.end)[tail.word else panic("the origin has no row")][tail.size]
}

pub type Index { ends: ByEnd<EndIndex>, distances: ByTail<Distance> }

pub fn Index.new(known: Vocabulary) -> Index {
  ends = by_end(end => EndIndex(known, end))
  Index { distances: measure(ends), ends }
}

// Works back from the closed inscription, nearest tails first. So the first distance that a tail
// gets is its least.
fn measure(ends: ByEnd<EndIndex>) -> ByTail<Distance> {
  var ways_back = WaysBack(ends), found = empty_tails(ends)
  var distances = by_tail(ends, (_, letters) => unmeasured(letters))
  while not found.is_empty() {
    for tail in replace(edit found, []) {
      distance = one_further(distances.at(tail))
      ways_back.each_earlier(tail, earlier => {
        edit known = distances.at(earlier)
        if known == dead_end {
          known = distance
          found.push(earlier)
        }
      })
    }
  }

  distances
}

// Nothing hangs at these, so each is the closed inscription.
fn empty_tails(ends: ByEnd<EndIndex>) -> List<Tail> {
  var tails = List<Tail>()
  for end in End.all {
    for word in 0..ends.at(end).letters.size { tails.push(Tail { end, word, size: 0 }) }
  }

  tails
}

// Finds the tails that are one cut before another. A tail's head is the rest of its word.
type WaysBack {
  ends: read ByEnd<EndIndex>,
  heads: ByTail<u32>,         // The head, as a prefix at its own end.
  facing_heads: ByTail<u32>,  // The longest prefix at the opposite end that the head ends with.

  // Under an end and a prefix there, the tails at the opposite end that have the same letters.
  absorbed_by: Map<(End, Size), List<Tail>>,
}

fn WaysBack.new(ends: ByEnd<EndIndex>) -> WaysBack {
  heads = by_tail(ends, (end, letters) => ends.at(end).scan(letters))
  facing_heads = by_tail(ends, (end, letters) => ends.at(end.opposite()).scan(letters))
  WaysBack { ends, heads, absorbed_by: tails_by_prefix(ends, facing_heads), facing_heads }
}

fn tails_by_prefix(
  ends: ByEnd<EndIndex>,
  facing_heads: ByTail<u32>,
) -> Map<(End, Size), List<Tail>> {
  var tails = Map<(End, Size), List<Tail>>()

  // An empty tail's head is a whole word, and each prefix that a word ends with is a tail of it.
  for empty in empty_tails(ends) {
    end = empty.end.opposite()
    facing = ends.at(end)
    facing.each_last_prefix(facing_heads.at(empty), prefix => {
      tails.get_or_insert((end, prefix), []).push(Tail { ..empty, size: facing.size(prefix) })
    })
  }

  tails
}

// Passes on each tail that one cut turns into this one, but may skip those passed on before.
fn WaysBack.each_earlier(edit self, tail: Tail, visit: fn(Tail)) {
  // This tail is what's left of a longer one, once a word has absorbed the letters between...
  @ends.at(tail.end.opposite()).each_last_word(@facing_heads.at(tail), size => {
    visit(Tail { ..tail, size: tail.size + size })
  })

  // ...and what's left of its own word, once its head has absorbed a whole tail. Many words share a
  // head, but the nearest to an ending comes first, and no later one could give these tails a
  // shorter distance. So the entry can go, which saves going through it again for each word.
  for absorbed in @absorbed_by.swap_remove((tail.end, @heads.at(tail))) else [] { visit(absorbed) }
}

// The distances of these letters' tails, by size, before any ending has been found.
fn unmeasured(letters: [u8]) -> List<Distance> {
  List.filled_by(letters.size + 1, size => if size == 0 { 0 } else { dead_end })
}

// The distances of an overhang's tails, by size.
fn Index.measure_overhang(self, hanging: Overhang) -> List<Distance> {
  end = hanging.end.opposite()
  facing = @ends.at(end)
  facing_heads = facing.scan(hanging.letters)
  var distances = unmeasured(hanging.letters)
  facing.each_last_prefix(facing_heads[0], prefix => {
    size = facing.size(prefix)
    for word in facing.words(prefix) {
      left_over = @distances.at(Tail { end, word, size: facing.letters[word].size - size })
      distances[size] = min(distances[size], one_further(left_over))
    }
  })

  for size in 0..hanging.letters.size {
    if distances[size] == dead_end { continue }
    facing.each_last_word(facing_heads[size], absorbed => {
      distances[size + absorbed] = min(distances[size + absorbed], one_further(distances[size]))
    })
  }

  distances
}

// Cutting `word` at `end` leads to the place at position `to`, which is `distance` from an ending.
pub data Move { word: Size, end: End, to: Size, distance: Distance }

// A tail that a search has come to, and its moves, once they have been worked out.
data Place { tail: Tail, moves: List<Move>? = none }

// The positions of the closed inscription, and of the overhang that's being explored.
pub const closed = 0
pub const origin = 1

// The places that a search has come to. Few of those in reach are ever visited, so a place's moves
// are only worked out when they're asked for.
pub type Chart {
  index: read Index,
  from: Overhang,
  from_distances: List<Distance>,
  places: List<Place>,
  positions: Map<Overhang, Size> = Map(),
}

pub fn Index.explore(self, from: Overhang) -> Chart {
  start = Tail { end: from.end, word: none, size: from.letters.size }
  places: List<Place> = [
    Place { tail: Tail { ..start, size: 0 }, moves: [] },
    Place { tail: start },
  ]
  Chart { index: self, from, from_distances: @measure_overhang(from), places }
}

// The origin has a move for every word that can lead to an ending, however far off. Other places
// have only moves toward an ending that's within reach.
pub fn Chart.moves(edit self, at: Size) -> edit List<Move> {
  if @places[at].moves is none { @places[at].moves = @find_moves(at) }
  @places[at].moves else panic("they have been found")
}

fn Chart.find_moves(edit self, at: Size) -> List<Move> {
  tail = @places[at].tail
  end = tail.end.opposite()
  facing = @index.ends.at(end)
  var moves = List<Move>()
  for word in facing.fitting(@letters(tail)) {
    size = facing.letters[word].size
    next = if size < tail.size {
      Tail { ..tail, size: tail.size - size }
    } else {
      Tail { end, word, size: size - tail.size }
    }

    distance = @distance(next)
    if distance < (if at == origin { dead_end } else { reach }) {
      moves.push(Move { word, end, to: @position(next), distance })
    }
  }

  moves
}

fn Chart.letters(self, tail: Tail) -> [u8] {
  word = tail.word else return @from.letters.last_items(tail.size)
  @index.ends.at(tail.end).letters[word].last_items(tail.size)
}

fn Chart.distance(self, tail: Tail) -> Distance {
  if tail.word is none { @from_distances[tail.size] } else { @index.distances.at(tail) }
}

// Tails with the same letters at the same end share a position.
fn Chart.position(edit self, tail: Tail) -> Size {
  if tail.size == 0 { return closed }
  at = @positions.get_or_insert(Overhang { end: tail.end, letters: @letters(tail) }, @places.size)
  if at == @places.size { @places.push(Place { tail }) }
  at
}
