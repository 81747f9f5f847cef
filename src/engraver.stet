// What the engraver proposes and how he answers. The search suggests words, and nothing that it
// suggests is used until it has been tried on the plate here.
import ./plate { End, Overhang, Plate, agree }
import ./search { Line, Searcher }
import ./vocabulary { Vocabulary }
import ./word { Word, spelled }

// A word, the end that it's for, and the plate once it's there.
pub data Cut { word: Word, end: End, plate: Plate }

// The first cut is the word that he proposes. The rest, if any, are the ending that he sees.
pub data Proposal { cuts: List<Cut> } where cuts.size > 0

pub fn Proposal.last_plate(self) -> read Plate { @cuts[@cuts.size - 1].plate }

pub fn Proposal.has_ending(self) -> Bool {
  // An ending that he promises reads the same backward.
  claim if result {
    spelled(@last_plate().words).reversed() == spelled(@last_plate().words)
  }

  @last_plate().is_closed()
}

// Whether the plate is closed, or would accept one of his words opposite its hanging letters.
pub spec fn can_go_on(known: Vocabulary, plate: Plate) -> Bool {
  hanging = plate.overhang() else return true
  any entry in known.entries { hanging.is_mirrored_by(entry.word.letters) }
}

// Whether he may make this cut on `before`: it adds its word at its end, the word is one of his, it
// faces the hanging letters, and he could go on from it.
pub spec fn may_cut(known: Vocabulary, before: Plate, cut: Cut) -> Bool {
  cut.plate.adds(before, cut.end, [cut.word])
    and known.has(cut.word)
    and (before.overhang() is some(hanging) and hanging.end != cut.end)
    and can_go_on(known, cut.plate)
}

// Whether he may make these cuts one after another, starting on `from`.
pub spec fn may_cut_all(known: Vocabulary, from: Plate, cuts: [Cut]) -> Bool {
  every at, cut in cuts {
    may_cut(known, if at == 0 { from } else { cuts[at - 1].plate }, cut)
  }
}

fn continues(word: Word, hanging: Overhang) -> Bool {
  claim result == hanging.is_mirrored_by(word.letters)

  agree(hanging.letters, hanging.end.opposite().outward(word.letters))
}

// His best words for the end that wants letters, by the rules in proposals.stet.
pub fn propose(searcher: Searcher, plate: Plate, desired_growth: Int) -> List<Proposal> {
  claim every proposal in result { may_cut_all(searcher.known, plate, proposal.cuts) }
  claim every proposal in result { proposal.last_plate().keeps(plate) }
  claim result.size <= 5

  // No word of his own is above a taught one.
  claim every at, proposal in result {
    if searcher.known.is_taught(proposal.cuts[0].word) {
      every above in result[..at] { searcher.known.is_taught(above.cuts[0].word) }
    }
  }

  lines = searcher.lines_to_propose(plate, desired_growth)
  lines.map(line => try_line(searcher.known, plate, line))
}

// Tries each word of a line on the plate, and panics if the search was wrong about one.
fn try_line(known: Vocabulary, from: Plate, line: Line) -> Proposal {
  proved require every word in line.words { known.has(word) }
  claim may_cut_all(known, from, result.cuts)
  claim result.last_plate().keeps(from)
  claim result.cuts.map(cut => cut.word) == line.words

  var cuts = List<Cut>()
  for word in line.words {
    invariant if cuts.last() is some(cut) { cut.plate.keeps(from) }

    before = if cuts.last() is some(cut) { cut.plate } else { from }
    end = (before.overhang() else panic("a line stops where it closes")).end.opposite()
    plate = before.extended(end, [word]) else panic("the search only uses words that fit")
    if plate.overhang() is some(hanging)
        and not known.entries.any(entry => continues(entry.word, hanging)) {
      panic("the search only uses words that he can go on from")
    }

    cuts.push(Cut { word, end, plate })
  }

  Proposal { cuts }
}

// The words that he cuts opposite the hanging letters, until he has absorbed them all. He cuts none
// unless he sees an ending, and takes the one that reads best, whether its words are taught or not.
pub fn answer(searcher: Searcher, plate: Plate, desired_growth: Int) -> List<Cut> {
  claim may_cut_all(searcher.known, plate, result)
  claim every cut in result { plate.overhang() is some(hanging) and cut.end != hanging.end }

  // Together, the cuts add just the words that he announces.
  claim if result.last() is some(last) { last.plate.adds(plate, last.end, words_of(result)) }

  // He doesn't stop while letters still hang at the end that he's answering.
  claim if result.last() is some(last) { last.plate.overhang()?.end != plate.overhang()?.end }

  lines = searcher.lines(plate, desired_growth)
  best = try_line(searcher.known, plate, lines.first() else return [])
  if not best.has_ending() { return [] }
  end = best.cuts[0].end
  cuts = best.cuts[..best.cuts.find_where(cut => cut.end != end) else best.cuts.size]
  proof cuts_add_up(searcher.known, plate, cuts, end)
  copy cuts
}

// The words of cuts that are all at one end, in reading order.
pub fn words_of(cuts: [Cut]) -> List<Word> {
  words = cuts.map(cut => cut.word)
  if cuts.first()?.end == :left { words.reversed() } else { words }
}

proof fn cuts_add_up(known: Vocabulary, from: Plate, cuts: [Cut], end: End) {
  require may_cut_all(known, from, cuts), every cut in cuts { cut.end == end }

  spec words = cuts.map(cut => cut.word)
  claim if cuts.last() is some(last) {
    last.plate.adds(from, end, if end == :left { words.reversed() } else { words })
  }

  if cuts.size > 1 { cuts_add_up(known, from, cuts[..cuts.size - 1], end) }
}

// Where the player's words could go in several ways, he takes one that closes, or else the one with
// the best ending in sight, or else the first that has an ending at all, or else the first.
pub fn choose(searcher: Searcher, plates: [Plate], desired_growth: Int) -> Plate {
  require not plates.is_empty()
  claim plates.has(result)
  claim if plates[0].is_closed() { result == plates[0] }

  if plates.size == 1 or plates[0].is_closed() { return plates[0] }
  ranks = plates.map(plate => {
    lines = searcher.lines(plate, desired_growth)
    if lines.first() is some(best) { (0, best.rank()) } else { (1, 0) }
  })

  plates[ranks.find_min_by(rank => rank) else panic("there are some")]
}
