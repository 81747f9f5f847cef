// Maps the overhangs that the vocabulary can reach from one, and how far each is from an ending.
// This looks only at letters. Words are named by their position in the vocabulary.
//
// Whatever he cuts, what's left hanging is the tail of a word or of the overhang that he began
// with. The words' tails are many, so they're measured just once for each vocabulary.
import ./end_index { EndIndex }
import ./plate { End, Overhang }
import ./vocabulary { Vocabulary }

// How many words ahead the engraver looks.
pub const reach = 8

// The fewest words that close an overhang, if that's within reach, or else one of these two.
pub type Distance = Int where 0 <= it <= dead_end
const far_off = reach + 1
const dead_end = reach + 2

fn one_further(distance: Distance) -> Distance {
  if distance < far_off { distance + 1 } else { distance }
}

// The last `size` letters of a word, hanging at one end.
data Tail { end: End, word: Size, size: Size }

pub type Index {
  ends: List<EndIndex>,
  distances: List<List<List<Distance>>>,  // By a tail's end, word and size.
}

pub fn Index.new(known: Vocabulary) -> Index {
  ends = End.all.map(end => EndIndex(known, end))
  Index { distances: measure(ends), ends }
}

// Works back from the closed inscription, nearest tails first, and meets each tail just once.
fn measure(ends: [EndIndex]) -> List<List<List<Distance>>> {
  // For each end and word, its letters as scanned for the words of that end and of the other.
  own_scans = ends.map(index => index.letters.map(letters => index.scan(letters)))
  facing_scans = End.all.map(end => {
    ends[Int(end)].letters.map(letters => ends[Int(end.opposite())].scan(letters))
  })

  // The tails that have the same letters as a prefix at the opposite end, under that end and
  // prefix.
  var absorbed_by = Map<(End, Size), List<Tail>>(), found = List<Tail>()
  var distances = ends.map(index => index.letters.map(letters => unmeasured(letters)))
  for end in End.all {
    facing = ends[Int(end.opposite())]
    for word, scan in facing_scans[Int(end)] {
      found.push(Tail { end, word, size: 0 })
      facing.each_last_prefix(scan[scan.size - 1], prefix => {
        tail = Tail { end, word, size: facing.size(prefix) }
        absorbed_by.get_or_insert((end.opposite(), prefix), []).push(tail)
      })
    }
  }

  while not found.is_empty() {
    for tail in replace(edit found, []) {
      end = Int(tail.end)
      distance = one_further(distances[end][tail.word][tail.size])
      passed = ends[end].letters[tail.word].size - tail.size

      // This tail is what's left of a longer one, once a word has absorbed the letters between...
      ends[Int(tail.end.opposite())].each_last_word(facing_scans[end][tail.word][passed], size => {
        meet(Tail { ..tail, size: tail.size + size }, distance, edit distances, edit found)
      })

      // ...and what's left of its own word, once that has absorbed a whole tail.
      for other in absorbed_by.swap_remove((tail.end, own_scans[end][tail.word][passed])) else [] {
        meet(other, distance, edit distances, edit found)
      }
    }
  }

  distances
}

// The distances of these letters' tails, by size, before any ending has been found.
fn unmeasured(letters: [u8]) -> List<Distance> {
  List.filled_by(letters.size + 1, size => if size == 0 { 0 } else { dead_end })
}

fn meet(
  tail: Tail,
  distance: Distance,
  edit distances: List<List<List<Distance>>>,
  edit found: List<Tail>,
) {
  edit known = distances[Int(tail.end)][tail.word][tail.size]
  if known == dead_end {
    known = distance
    found.push(tail)
  }
}

// The distances of an overhang's tails, by size.
fn Index.measure_overhang(self, hanging: Overhang) -> List<Distance> {
  end = Int(hanging.end.opposite())
  facing = @ends[end]
  scan = facing.scan(hanging.letters)
  var distances = unmeasured(hanging.letters)
  facing.each_last_prefix(scan[hanging.letters.size], prefix => {
    size = facing.size(prefix)
    for word in facing.words(prefix) {
      left_over = @distances[end][word][facing.letters[word].size - size]
      distances[size] = min(distances[size], one_further(left_over))
    }
  })

  for size in 0..hanging.letters.size {
    if distances[size] == dead_end { continue }
    facing.each_last_word(scan[hanging.letters.size - size], absorbed => {
      distances[size + absorbed] = min(distances[size + absorbed], one_further(distances[size]))
    })
  }

  distances
}

// Cutting `word` at `end` leads to the place at position `to`, which is `distance` from an ending.
pub data Move { word: Size, end: End, to: Size, distance: Distance }

// One overhang, as the last `size` letters of a word, or of the origin if `word` is none.
data Place { end: End, word: Size?, size: Size, moves: List<Move>? = none }

// The positions of the closed inscription, and of the overhang that's being explored.
pub const closed = 0
pub const origin = 1

// The places that a search has come to. Few of those in reach are ever visited, so a place's moves
// are only worked out when they're asked for.
pub type Chart {
  index: read Index,
  from: Overhang,
  from_distances: List<Distance>,
  places: List<Place>,
  positions: Map<Overhang, Size> = Map(),
}

pub fn Index.explore(self, from: Overhang) -> Chart {
  start = Place { end: from.end, word: none, size: from.letters.size }
  places: List<Place> = [Place { ..start, size: 0, moves: [] }, start]
  Chart { index: self, from, from_distances: @measure_overhang(from), places }
}

// The origin has a move for every word that can lead to an ending, however far off. Other places
// have only moves toward an ending that's within reach.
pub fn Chart.moves(edit self, at: Size) -> edit List<Move> {
  if @places[at].moves is none { @places[at].moves = @find_moves(at) }
  @places[at].moves else panic("they have been found")
}

fn Chart.find_moves(edit self, at: Size) -> List<Move> {
  place = copy @places[at]
  end = place.end.opposite()
  facing = @index.ends[Int(end)]
  var moves = List<Move>()
  for word in facing.fitting(@letters(place)) {
    size = facing.letters[word].size
    next = if size < place.size {
      Place { ..place, size: place.size - size }
    } else {
      Place { end, word, size: size - place.size }
    }

    distance = @distance(next)
    if distance < (if at == origin { dead_end } else { reach }) {
      moves.push(Move { word, end, to: @position(next), distance })
    }
  }

  moves
}

fn Chart.letters(self, place: Place) -> [u8] {
  word = place.word else return @from.letters.last_items(place.size)
  @index.ends[Int(place.end)].letters[word].last_items(place.size)
}

fn Chart.distance(self, place: Place) -> Distance {
  word = place.word else return @from_distances[place.size]
  @index.distances[Int(place.end)][word][place.size]
}

// Places with the same letters at the same end share a position.
fn Chart.position(edit self, place: Place) -> Size {
  if place.size == 0 { return closed }
  at = @positions.get_or_insert(Overhang { end: place.end, letters: @letters(place) }, @places.size)
  if at == @places.size { @places.push(place) }
  at
}
