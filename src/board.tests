// A plain model of a plate, for tests. It's written from the spec, and shares no code with Plate.

pub type Side = left | right

pub fn Side.other(self) -> Side {
  if self == :left { :right } else { :left }
}

// The words are in lower case. `left` and `right` are the letters beside the middle, as they're
// read.
pub data Board { words: List<Text>, left: Text, right: Text }

pub fn only_letters(text: Str) -> Text {
  text.lower_ascii().bytes.filter(byte => byte is 'a'..='z').utf8_lossy()
}

pub fn backward(letters: Str) -> Text { letters.bytes.reversed().utf8_lossy() }

// The words of a printed line, without its capitals, marks and punctuation.
pub fn printed_words(line: Str) -> List<Text> {
  kept = line.lower_ascii().bytes.filter(byte => not "[](|),.?!".has(byte))
  kept.utf8_lossy().words().map(word => copy word)
}

// Reads a printed inscription. One that has no mark for its middle is divided in half.
pub fn Board.printed(line: Str) -> Board {
  words = printed_words(line)
  if line.cut('|') is (left, some(right)) {
    return Board { words, left: only_letters(left), right: only_letters(right) }
  }

  if line.cut('(') is (left, some(rest)) {
    expect rest.find(')') == 1
    return Board { words, left: only_letters(left), right: only_letters(rest[2..]) }
  }

  letters = only_letters(line)
  Board { words, left: letters[..letters.size / 2], right: letters[(letters.size + 1) / 2..] }
}

pub fn Board.with_words(self, side: Side, words: [Text]) -> Board {
  letters = only_letters(words.join(""))
  match side {
    :left => Board { words: words + @words, left: letters + @left, right: @right }
    :right => Board { words: @words + words, left: @left, right: @right + letters }
  }
}

pub fn Board.without_words(self, side: Side, count: Int) -> Board {
  kept = @words.size - count
  if side == :left {
    size = only_letters(@words[..count].join("")).size
    Board { words: @words[count..], left: @left[size..], right: @right }
  } else {
    size = only_letters(@words[kept..].join("")).size
    Board { words: @words[..kept], left: @left, right: @right[..@right.size - size] }
  }
}

pub fn Board.mirrors(self) -> Bool {
  backward(@left).starts_with(@right) or @right.starts_with(backward(@left))
}

// Where letters hang, or none if the two sides are level.
pub fn Board.long_side(self) -> Side? {
  if @left.size == @right.size { return none }
  if @left.size > @right.size { Side.left } else { Side.right }
}

// The hanging letters as they're shown: in capitals, and in reading order.
pub fn Board.unmatched(self) -> Text {
  paired = min(@left.size, @right.size)
  (@left[..@left.size - paired] + @right[paired..]).upper_ascii()
}

// Adds a word opposite the hanging letters.
pub fn Board.then(self, word: Text) -> Board {
  @with_words((@long_side() else panic("it's closed")).other(), [word])
}

// Whether it's closed, or one of these words could go on from it.
pub fn Board.is_safe(self, known: [Text]) -> Bool {
  @mirrors() and (@long_side() is none or known.any(word => @then(word).mirrors()))
}

pub fn Board.closes_within(self, known: [Text], count: Int) -> Bool {
  if not @mirrors() { return false }
  @long_side() is none
    or (count > 0 and known.any(word => @then(word).closes_within(known, count - 1)))
}

// Whether any number of these words can close it.
pub fn Board.can_close(self, known: [Text]) -> Bool {
  var seen = Set<(Side, Text)>(), waiting: List<Board> = [self]
  while waiting.pop() is some(board) {
    if not board.mirrors() { continue }
    side = board.long_side() else return true
    if seen.has((side, board.unmatched())) { continue }
    seen.add((side, board.unmatched()))
    waiting += known.map(word => board.then(word))
  }

  false
}

// The letters of a drawing, clockwise from the bottom around the plus sign at its center.
pub fn around_rim(rows: [Text]) -> Text {
  center_row = rows.find_where(row => row.has('+')) else panic("there's no center")
  center_column = rows[center_row].find('+') else panic("there's no center")
  var found = List<(F64, u8)>()
  for row, line in rows {
    for column, byte in line.bytes {
      from_top = F64(column - center_column).atan2(F64(center_row - row))
      if byte.is_letter() { found.push((from_top, byte)) }
    }
  }

  only_letters(found.sorted_by(letter => letter.0).map(letter => letter.1).utf8_lossy())
}
