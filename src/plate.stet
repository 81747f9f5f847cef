// The inscription, which grows outward from its middle, and the letters that hang off it.
//
// Letters on either side of the middle are kept in outward order, which on the left is backward.
// Two letters then mirror each other if they're at the same position.
import ./word { Word, is_lower, spell, spelled }

pub type End = left | right

pub fn End.opposite(self) -> End {
  if self == :left { :right } else { :left }
}

// Turns letters at this end from reading order to outward order, or back.
pub fn End.outward(self, letters: [u8]) -> List<u8> {
  if self == :left { letters.reversed() } else { copy letters }
}

// Whether two runs of letters are the same for as far as both go.
pub fn agree(a: [u8], b: [u8]) -> Bool {
  claim result == every i in 0..min(a.size, b.size) { a[i] == b[i] }

  shared = min(a.size, b.size)
  a[..shared] == b[..shared]
}

// The unmatched letters, in outward order, and the end where they hang.
pub data Overhang { end: End, letters: List<u8> }

pub type Plate {
  pub readonly words: List<Word>,
  left: List<u8>,
  middle: List<u8>,  // The letter that mirrors itself, if there is one.
  right: List<u8>,
}
  claim @middle.size <= 1
  claim spelled(@words) == @left.reversed() + @middle + @right
  claim every i in 0..min(@left.size, @right.size) { @left[i] == @right[i] }

// Whether the letters that face each other across this middle are all the same.
spec fn mirror_at(letters: [u8], half_letters: Int) -> Bool {
  every at in 0..letters.size {
    if 0 <= half_letters - 1 - at < letters.size { letters[half_letters - 1 - at] == letters[at] }
  }
}

// Starts an inscription, with its middle after `half_letters` halves of a letter. So an odd number
// puts it on a letter, and an even one between two. Returns none if the words don't mirror there.
pub fn Plate.begin(words: [Word], half_letters: Size) -> Plate? {
  claim (result is not none)
    == (half_letters <= 2 * spelled(words).size and mirror_at(spelled(words), half_letters))
  claim if result is some(plate) {
    plate.words == words and plate.half_letters() == half_letters
  }

  letters = spell(words)
  if half_letters > 2 * letters.size { return none }
  left = letters[..half_letters / 2].reversed()
  middle = letters[half_letters / 2..(half_letters + 1) / 2]
  right = letters[(half_letters + 1) / 2..]
  if not agree(left, right) { return none }
  Plate { words, left, middle, right }
}

// Where the middle is, in halves of a letter from the left end.
pub fn Plate.half_letters(self) -> Int { 2 * @left.size + @middle.size }

// The position of the letter that mirrors the one at `at`. It's off the plate if there's none yet.
spec fn Plate.mirror(self, at: Int) -> Int { 2 * @left.size + @middle.size - 1 - at }

// Returns none if the inscription is closed.
pub fn Plate.overhang(self) -> Overhang? {
  spec letters = spelled(@words)

  // The inscription is closed only if it reads the same backward.
  claim if result is none { letters.reversed() == letters }

  claim if result is some(hanging) { is_lower(hanging.letters) }

  // The hanging letters are the last ones at their end...
  claim if result is some(hanging) {
    0 < hanging.letters.size <= letters.size and match hanging.end {
      :left => hanging.letters == letters[..hanging.letters.size].reversed()
      :right => hanging.letters == letters[letters.size - hanging.letters.size..]
    }
  }

  // ...none of them has a partner across the middle, and every other letter has an equal one.
  claim every at in 0..letters.size {
    if hangs(result, at, letters.size) {
      not (0 <= @mirror(at) < letters.size)
    } else {
      0 <= @mirror(at) < letters.size and letters[@mirror(at)] == letters[at]
    }
  }

  if @left.size > @right.size {
    Overhang { end: :left, letters: @left[@right.size..] }
  } else if @right.size > @left.size {
    Overhang { end: :right, letters: @right[@left.size..] }
  } else {
    none
  }
}

// Whether an overhang covers the letter at this position, in an inscription of `size` letters.
spec fn hangs(overhang: Overhang?, at: Int, size: Int) -> Bool {
  hanging = overhang else return false
  if hanging.end == :left { at < hanging.letters.size } else { at >= size - hanging.letters.size }
}

pub fn Plate.is_closed(self) -> Bool { @overhang() is none }

// Whether a word's letters mirror the hanging ones, for as far as both go. A word on the right
// meets them with its first letter, and one on the left with its last.
pub spec fn Overhang.is_mirrored_by(self, letters: [u8]) -> Bool {
  every i in 0..min(letters.size, @letters.size) {
    @letters[i] == letters[if @end == :left { i } else { letters.size - 1 - i }]
  }
}

// Words fit unless they face hanging letters and don't mirror them.
pub spec fn Plate.fits(self, end: End, words: [Word]) -> Bool {
  hanging = @overhang() else return true
  hanging.end == end or hanging.is_mirrored_by(spelled(words))
}

// Whether this is `before` with just these words added at this end, and its middle where it was
// among the letters.
pub spec fn Plate.adds(self, before: Plate, end: End, words: [Word]) -> Bool {
  match end {
    :left => @words == words + before.words
      and @half_letters() == before.half_letters() + 2 * spelled(words).size
    :right => @words == before.words + words and @half_letters() == before.half_letters()
  }
}

// Whether all the letters of `before` are on this plate, unbroken and around the same middle.
pub spec fn Plate.keeps(self, before: Plate) -> Bool {
  shift = @half_letters() - before.half_letters()
  shift % 2 == 0 and appears_at(spelled(@words), spelled(before.words), shift / 2)
}

// The plate with these words, in reading order, added at one end. Returns none if they clash.
pub fn Plate.extended(self, end: End, words: [Word]) -> Plate? {
  claim (result is not none) == @fits(end, words)
  claim if result is some(plate) { plate.adds(self, end, words) }

  letters = end.outward(spell(words))
  if @overhang() is some(hanging) and hanging.end != end and not agree(hanging.letters, letters) {
    return none
  }

  match end {
    :left => Plate { ..self, words: words + @words, left: @left + letters }
    :right => Plate { ..self, words: @words + words, right: @right + letters }
  }
}

// The ways to start an inscription with these words, with the fewest letters hanging first.
pub fn openings(words: [Word], at_most: Size) -> List<Plate> {
  // Any words can start one, since the middle can be at either edge.
  claim never panics
  claim if at_most > 0 { result.size > 0 }
  claim every plate in result { plate.words == words }

  // A palindrome can close at once.
  claim if at_most > 0 and spelled(words).reversed() == spelled(words) { result[0].is_closed() }

  letters = spell(words)
  var plates = List<Plate>()
  for hanging in 0..=letters.size {
    invariant if hanging == 0 {
      plates.is_empty()
    } else if at_most > 0 and is_palindrome(letters) {
      plates.size > 0 and plates[0].is_closed()
    }

    matched = letters.size - hanging
    if plates.size < at_most and is_palindrome(letters[..matched]) {
      plates.push(Plate.begin(words, matched) else panic("a palindrome mirrors"))
    }

    if plates.size < at_most and hanging > 0 and is_palindrome(letters[hanging..]) {
      plates.push(Plate.begin(words, 2 * hanging + matched) else panic("a palindrome mirrors"))
    }
  }

  plates
}

fn is_palindrome(letters: [u8]) -> Bool {
  every i in 0..letters.size / 2 { letters[i] == letters[letters.size - 1 - i] }
}
