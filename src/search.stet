// For each word that fits an overhang, finds an ending that reads well. It's a beam search over the
// lookahead's Chart. It follows only moves that can still close in time, so a narrow beam may miss
// the best ending, but never the only one.
part proposals

import fnv
import random
import ./grammar { Span, Stage, Step, neighbor_cost }
import ./lookahead { Chart, Index, Move, closed, origin, reach }
import ./plate { Plate }
import ./vocabulary { Vocabulary }
import ./word { Word }

const beam_width = 24

// Taught words multiply both the first words and the ways on from each. So once he has been taught
// any, he follows up the most promising first words, and stops after trying this many moves. His
// own words take at most about 2,400,000.
const max_effort_once_taught = 3_000_000

// These are on the scale of the grammar's costs.
const word_cost = 1
const whim_cost = 1
const repeat_cost = 4
const repeated_short_word_cost = 1
const unfinished_cost = 3  // The most that the beam holds against an end that's in mid-sentence.

// Words to cut one after another, each opposite the letters that then hang. Without a cost, it's
// one word whose ending is too far off to see.
pub data Line { words: List<Word>, cost: Int? } where words.size > 0

// Whether its ending is in sight.
pub fn Line.has_ending(self) -> Bool { @cost is not none }

// Lines with an ending in sight rank first, and the cheapest of those first of all.
pub fn Line.rank(self) -> Int { @cost else Int.max_value() }

pub type Searcher {
  pub readonly known: Vocabulary,
  index: Index,
  steps: List<List<Step>>,
  whims: List<Int>,
  max_effort: Int?,
}

// A seed gives him a slight distaste for some words, so that sittings differ.
pub fn Searcher.new(take known: Vocabulary, seed: Int? = none) -> Searcher {
  whims = seed.map(number => draw_whims(known, number)) else List.filled(known.entries.size, 0)
  steps = known.entries.map(entry => grammar.steps(entry.senses))
  has_taught_words = known.entries.any(entry => entry.is_taught())
  max_effort: Int? = if has_taught_words { max_effort_once_taught } else { none }
  Searcher { index: Index(known), steps, whims, max_effort, known }
}

// Each word has the same chance of a whim, and keeps it whatever else is taught or banned. His own
// words draw by their position, so moving one in vocabulary.txt changes seeded games.
fn draw_whims(known: Vocabulary, seed: Int) -> List<Int> {
  var rng = random.new(seed), draws = List<Int>()
  known.entries.map(entry => {
    draw = match entry.source {
      :listed(at) => {
        while draws.size <= at { draws.push(rng.below(3)) }
        draws[at]
      }
      :taught => {
        var words_rng = random.new(i128(seed) + fnv.hash_64(entry.word.key()))
        words_rng.below(3)
      }
    }

    if draw == 0 { whim_cost } else { 0 }
  })
}

// A line for each word that can lead to an ending, as far as his effort goes, cheapest first. An
// ending costs more for each letter by which it adds fewer than `desired_growth`.
pub fn Searcher.lines(self, plate: Plate, desired_growth: Int) -> List<Line> {
  claim every line in result {
    every word in line.words { @known.has(word) }
  }

  var chart = @index.explore(plate.overhang() else return [])
  firsts = copy chart.moves(origin)
  Search.of(self, plate, desired_growth).follow_up(firsts, edit chart)
}

type Search {
  searcher: read Searcher,
  starts: List<Path>,
  used: Set<List<u8>>,
  leftmost: [u8],
  rightmost: [u8],
  desired_growth: Int,
}

fn Search.of(searcher: Searcher, plate: Plate, desired_growth: Int) -> Search {
  spans = grammar.spans(plate.words.map(word => grammar.steps(searcher.known.senses(word))))
  Search {
    searcher,
    starts: spans.map(span => Path { span }),
    used: Set.of(plate.words.map(word => word.letters)),
    leftmost: plate.words[0].letters,
    rightmost: plate.words[plate.words.size - 1].letters,
    desired_growth,
  }
}

// A line for each of these first moves, as far as his effort goes, cheapest first.
fn Search.follow_up(self, firsts: [Move], edit chart: Chart) -> List<Line> {
  claim every line in result {
    every word in line.words { @searcher.known.has(word) }
  }

  claim every line in result {
    any first in firsts { line.words[0] == @word(first.word) }
  }

  promises = firsts.map(first => @first_promise(first))
  var found = List<(Line, Size)>(), endings = 0, effort = 0
  for at in List.filled_by(firsts.size, at => at).sorted_by(at => promises[at]) {
    // Whatever the effort, he finds enough endings to fill his proposals, if there are that many.
    is_spent = endings >= max_proposals and @searcher.max_effort is some(most) and effort > most
    if is_spent and firsts[at].to != closed { continue }
    line = @best_line(firsts[at], edit chart, edit effort)
    if line.has_ending() { endings += 1 }
    found.push((line, at))
  }

  found.sorted_by(((line, at)) => (line.rank(), at)).map(pair => pair.0)
}

// A line that's being searched. The outer words are none until it has added one at that end.
data Path {
  span: Span,
  place: Size = origin,
  words: [Size; reach] = [0; reach],
  size: Size = 0,
  letters: Size = 0,
  leftmost: Size? = none,
  rightmost: Size? = none,
}

data Ending { path: Path, cost: Int }

// A move from the path at position `from` in the beam. There may be thousands for each place in the
// next beam, so only those that get one are made into paths.
data Candidate { from: Size, move: Move, span: Span }

// Candidates with the same key can go on in the same ways.
fn Candidate.key(self) -> Int {
  (@move.to * Stage.all.size + Int(@span.left)) * Stage.all.size + Int(@span.right)
}

fn Search.word(self, word: Size) -> read Word { @searcher.known.entries[word].word }

// A guess at what the best line that begins with this move will cost.
fn Search.first_promise(self, first: Move) -> Int {
  var least = Int.max_value()
  for start in @starts {
    moved = Span { ..start.span, cost: start.span.cost + @move_cost(start, first) }
    for step in @searcher.steps[first.word] {
      least = min(least, promise(moved.extended(first.end, step), first))
    }
  }

  least + max(@desired_growth - @word(first.word).letters.size, 0)
}

// Adds to `effort` the number of later moves that it tries.
fn Search.best_line(self, first: Move, edit chart: Chart, edit effort: Int) -> Line {
  claim every word in result.words { @searcher.known.has(word) }
  claim result.words[0] == @word(first.word)

  var beam = copy @starts, best: Ending? = none, reached = Map<Int, Candidate>()
  for depth in 0..reach {
    reached.clear()
    for from, path in beam {
      if depth == 0 {
        @follow(beam, from, [first], edit reached, edit best)
      } else {
        moves = chart.moves(path.place)
        effort += moves.size
        @follow(beam, from, moves, edit reached, edit best)
      }
    }

    var candidates = reached.values()
    candidates.sort_by_int(next => promise(next.span, next.move))
    beam =
      candidates.first_items(beam_width).map(next => @moved(beam[next.from], next.move, next.span))
  }

  ending = best else return Line { words: [@word(first.word)], cost: none }
  words: List<Size> = [first.word] + ending.path.words[1..ending.path.size]
  Line { words: words.map(word => @word(word)), cost: ending.cost }
}

// Makes each move in each way that its word can be read, and keeps the cheapest.
fn Search.follow(
  self,
  beam: [Path],
  from: Size,
  moves: [Move],
  edit reached: Map<Int, Candidate>,
  edit best: Ending?,
) {
  path = beam[from]
  for move in moves {
    to_beat = best?.cost else Int.max_value()
    if path.span.cost + word_cost >= to_beat { return }
    if path.size + 1 + move.distance > reach { continue }
    moved = Span { ..path.span, cost: path.span.cost + @move_cost(path, move) }
    for step in @searcher.steps[move.word] {
      span = moved.extended(move.end, step)
      if span.cost >= to_beat { continue }
      if move.to != closed {
        next = Candidate { from, move, span }
        edit rival = reached.get_or_insert(next.key(), next)
        if span.cost < rival.span.cost { rival = next }
      } else {
        finished = @moved(path, move, span)
        cost = @final_cost(finished)
        if best is not some(found) or cost < found.cost { best = Ending { path: finished, cost } }
      }
    }
  }
}

// The costs of a move that don't depend on how its word is read.
fn Search.move_cost(self, path: Path, move: Move) -> Int {
  letters = @word(move.word).letters
  var cost = word_cost + @searcher.whims[move.word]
  if @used.has(letters) or path.words[..path.size].has(move.word) {
    cost += if letters.size <= 2 { repeated_short_word_cost } else { repeat_cost }
  }

  cost + match move.end {
    :left => neighbor_cost(letters, @letters_or(path.leftmost, @leftmost))
    :right => neighbor_cost(@letters_or(path.rightmost, @rightmost), letters)
  }
}

// The path after a move, which gives it this span.
fn Search.moved(self, path: Path, move: Move, span: Span) -> Path {
  var next = Path {
    ..path,
    span,
    place: move.to,
    size: path.size + 1,
    letters: path.letters + @word(move.word).letters.size,
  }

  next.words[path.size] = move.word
  if move.end == :left { next.leftmost = move.word } else { next.rightmost = move.word }
  next
}

fn Search.letters_or(self, word: Size?, otherwise: [u8]) -> [u8] {
  if word is some(added) { @word(added).letters } else { otherwise }
}

fn Search.final_cost(self, path: Path) -> Int {
  path.span.closed_cost() + max(@desired_growth - path.letters, 0)
}

// A guess at what a path will cost once it's closed, given its last move and its span after that.
fn promise(span: Span, move: Move) -> Int {
  span.cost
    + move.distance * word_cost
    + min(span.left.begin_cost, unfinished_cost)
    + min(span.right.end_cost, unfinished_cost)
}
