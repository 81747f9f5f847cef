// Maps the overhangs that the vocabulary can reach from one, and how far each is from an ending.
// This looks only at letters. Words are named by their position in the vocabulary.
import ./plate { End, Overhang }
import ./vocabulary { Vocabulary }

// How many words ahead the engraver looks.
pub const reach = 8

// The words that begin with some letters, and those of them that have no more.
data Prefix { words: List<Size> = [], whole_words: List<Size> = [] }

// The words as they run outward at one end. The prefixes are a tree with the empty one first, so
// that a long word isn't stored again for each of its letters.
type EndIndex {
  letters: List<List<u8>>,
  prefixes: List<Prefix>,
  longer: Map<(Size, u8), Size>,  // From a prefix and the next letter.
}

fn EndIndex.new(known: Vocabulary, end: End) -> EndIndex {
  var index = EndIndex { letters: [], prefixes: [Prefix {}], longer: Map() }
  for word, entry in known.entries {
    letters = end.outward(entry.word.letters)
    var at: Size = 0
    for letter in letters {
      at = index.longer.get_or_insert((at, letter), index.prefixes.size)
      if at == index.prefixes.size { index.prefixes.push(Prefix {}) }
      index.prefixes[at].words.push(word)
    }

    index.prefixes[at].whole_words.push(word)
    index.letters.push(letters)
  }

  index
}

// The words that absorb some of these letters, and then those that absorb them all.
fn EndIndex.fitting(self, hanging: [u8]) -> List<Size> {
  var words = List<Size>(), at: Size = 0
  for letter in hanging {
    words.extend(@prefixes[at].whole_words)
    at = @longer.get((at, letter)) else return words
  }

  words.extend(@prefixes[at].words)
  words
}

pub type Index { ends: List<EndIndex> }

pub fn Index.new(known: Vocabulary) -> Index {
  Index { ends: End.all.map(end => EndIndex(known, end)) }
}

// What hangs once a word that fits has been cut opposite. `word` is in outward order.
fn after(hanging: Overhang, word: [u8]) -> Overhang? {
  if word.size < hanging.letters.size {
    Overhang { end: hanging.end, letters: hanging.letters[word.size..] }
  } else if word.size > hanging.letters.size {
    Overhang { end: hanging.end.opposite(), letters: word[hanging.letters.size..] }
  } else {
    none
  }
}

// Whether any number of words can close an overhang. It goes along the letters once, so that a long
// overhang isn't copied for each word that absorbs some of it. If not, it adds all that it met to
// `dead_ends`, so that no later call goes through them again.
fn Index.can_close(self, from: Overhang, edit dead_ends: Set<Overhang>) -> Bool {
  var waiting: List<Overhang> = [from], seen = Set<Overhang>()
  while waiting.pop() is some(hanging) {
    end = hanging.end.opposite()
    index = @ends[Int(end)]
    var absorbed = Set<Int>.of([0])  // The counts of letters that whole words can absorb.
    for at in 0..hanging.letters.size {
      if not absorbed.has(at) { continue }
      rest = hanging.letters[at..]
      for word in index.fitting(rest) {
        letters = index.letters[word]
        if letters.size == rest.size { return true }
        if letters.size < rest.size {
          absorbed.add(at + letters.size)
        } else {
          next = Overhang { end, letters: letters[rest.size..] }
          if not dead_ends.has(next) and seen.add(next) { waiting.push(next) }
        }
      }
    }
  }

  dead_ends.add_all(seen)
  false
}

// Cutting `word` at `end` leads to the place at position `to`.
pub data Move { word: Size, end: End, to: Size }

// One overhang. `distance` is the fewest words that close it, or more than `reach` if none were
// seen.
pub data Place { moves: List<Move> = [], distance: Int = reach + 1 }

// The positions of the closed inscription, and of the overhang that was explored.
pub const closed = 0
pub const origin = 1

// The origin has a move for every word that can lead to an ending, however far off. Other places
// keep only moves toward an ending that's within reach.
pub fn Index.explore(self, from: Overhang) -> List<Place> {
  var places: List<Place> = [Place { distance: 0 }, Place {}]
  var positions = Map<Overhang, Size>(), frontier: List<(Size, Overhang)> = [(origin, from)]
  for _ in 0..reach {
    for (at, hanging) in replace(edit frontier, []) {
      end = hanging.end.opposite()
      index = @ends[Int(end)]
      for word in index.fitting(hanging.letters) {
        var to: Size = closed
        if after(hanging, index.letters[word]) is some(next) {
          to = positions.get_or_insert(next, places.size)
          if to == places.size {
            places.push(Place {})
            frontier.push((to, next))
          }
        }

        places[at].moves.push(Move { word, end, to })
      }
    }
  }

  measure(edit places)
  var dead_ends = Set<Overhang>()
  places[origin].moves = places[origin].moves.filter(move => {
    places[move.to].distance <= reach
      or (after(from, @ends[Int(move.end)].letters[move.word]) is some(next)
        and @can_close(next, edit dead_ends))
  })

  places
}

fn measure(edit places: List<Place>) {
  var distances = places.map(place => place.distance)
  for _ in 0..reach {
    for at, place in places {
      for move in place.moves { distances[at] = min(distances[at], distances[move.to] + 1) }
    }
  }

  for at in origin..places.size {
    places[at].distance = distances[at]
    if at != origin { places[at].moves.retain(move => distances[move.to] < reach) }
  }
}
