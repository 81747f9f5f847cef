// What the engraver proposes and how he answers. The search suggests words, and nothing that it
// suggests is used until it has been tried on the plate here.
import ./plate { End, Overhang, Plate, agree }
import ./search { Line, Searcher }
import ./vocabulary { Vocabulary }
import ./word { Word }

const max_proposals = 5

// A word, the end that it's for, and the plate once it's there.
pub data Cut { word: Word, end: End, plate: Plate }

// The first cut is the word that he proposes. The rest, if any, are the ending that he sees.
pub data Proposal { cuts: List<Cut> } where cuts.size > 0

pub fn Proposal.last_plate(self) -> read Plate { @cuts[@cuts.size - 1].plate }
pub fn Proposal.has_ending(self) -> Bool { @last_plate().is_closed() }

// Whether the plate is closed, or would accept one of his words opposite its hanging letters.
spec fn can_go_on(known: Vocabulary, plate: Plate) -> Bool {
  hanging = plate.overhang() else return true
  any entry in known.entries { mirrors(entry.word.letters, hanging) }
}

// A word on the right meets the hanging letters with its first letter, and one on the left with its
// last.
spec fn mirrors(letters: [u8], hanging: Overhang) -> Bool {
  every i in 0..min(letters.size, hanging.letters.size) {
    hanging.letters[i] == letters[if hanging.end == :left { i } else { letters.size - 1 - i }]
  }
}

fn continues(word: Word, hanging: Overhang) -> Bool {
  claim result == mirrors(word.letters, hanging)

  agree(hanging.letters, hanging.end.opposite().outward(word.letters))
}

// His best words for the end that wants letters. He offers words that have no ending in sight only
// if he has no others, and if any word would close the inscription, he offers one that does.
pub fn propose(searcher: Searcher, plate: Plate, wanted_letters: Int) -> List<Proposal> {
  claim every proposal in result {
    every cut in proposal.cuts { can_go_on(searcher.known, cut.plate) }
  }

  var lines = searcher.lines(plate, wanted_letters)
  if lines.find_where(closes_at_once) is some(at) and at >= max_proposals {
    lines.swap(at, max_proposals - 1)
  }

  sees_ending = lines.any(line => line.cost is not none)
  var proposals = List<Proposal>()
  for line in lines {
    if proposals.size == max_proposals or (sees_ending and line.cost is none) { break }
    if try_line(searcher.known, plate, line) is some(proposal) { proposals.push(proposal) }
  }

  proposals
}

fn closes_at_once(line: Line) -> Bool { line.cost is not none and line.words.size == 1 }

// Returns none if a word of the line leaves an overhang that he couldn't continue.
fn try_line(known: Vocabulary, from: Plate, line: Line) -> Proposal? {
  claim if result is some(proposal) {
    every cut in proposal.cuts { can_go_on(known, cut.plate) }
  }

  var cuts = List<Cut>()
  for word in line.words {
    before = if cuts.last() is some(cut) { cut.plate } else { from }
    end = (before.overhang() else panic("a line stops where it closes")).end.opposite()
    plate = before.extended(end, [word]) else panic("the search only uses words that fit")
    if plate.overhang() is some(hanging)
        and not known.entries.any(entry => continues(entry.word, hanging)) {
      return none
    }

    cuts.push(Cut { word, end, plate })
  }

  Proposal { cuts }
}

// The words that he cuts opposite the hanging letters, until he has absorbed them all. He cuts none
// unless he sees an ending.
pub fn answer(searcher: Searcher, plate: Plate, wanted_letters: Int) -> List<Cut> {
  claim every cut in result { can_go_on(searcher.known, cut.plate) }

  proposals = propose(searcher, plate, wanted_letters)
  best = proposals.first() else return []
  if not best.has_ending() { return [] }
  end = best.cuts[0].end
  copy best.cuts[..best.cuts.find_where(cut => cut.end != end) else best.cuts.size]
}

// Where the player's words could go in several ways, he takes one that closes, or else the one with
// the best ending, or else the first.
pub fn choose(searcher: Searcher, plates: [Plate], wanted_letters: Int) -> Plate {
  require not plates.is_empty()

  if plates.size == 1 or plates[0].is_closed() { return plates[0] }
  costs = plates.map(plate => searcher.lines(plate, wanted_letters).first()?.cost)
  plates[costs.find_min_by(cost => (cost is none, cost else 0)) else panic("there are some")]
}
