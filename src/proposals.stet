// The rules for which words he proposes, and in what order.
part of search

const max_proposals = 5

// The lines for his best words, with the taught ones first. He offers words of his own that have no
// ending in sight only if no word has one, and if any word would close the inscription, he offers
// one that does.
pub fn Searcher.lines_to_propose(self, plate: Plate, desired_growth: Int) -> List<Line> {
  claim every line in result {
    every word in line.words { @known.has(word) }
  }

  claim result.size <= max_proposals
  claim is_taught_first(@known, result)

  var lines = @lines_taught_first(plate, desired_growth)
  if lines.any(line => line.has_ending()) {
    lines.retain(line => line.has_ending() or @known.is_taught(line.words[0]))
  }

  if lines.find_where(closes_at_once) is some(at) and at >= max_proposals {
    lines.swap(at, max_proposals - 1)
  }

  lines.truncate(max_proposals)
  lines
}

fn closes_at_once(line: Line) -> Bool { line.has_ending() and line.words.size == 1 }

// Lines for the taught words, cheapest first, and then for his own. Each kind has its own effort,
// so that neither crowds the other out. If there are plenty of taught words, his own are left out,
// apart from those that close.
fn Searcher.lines_taught_first(self, plate: Plate, desired_growth: Int) -> List<Line> {
  claim every line in result {
    every word in line.words { @known.has(word) }
  }

  claim is_taught_first(@known, result)

  var chart = @index.explore(plate.overhang() else return [])
  search = Search.of(self, plate, desired_growth)
  firsts = copy chart.moves(origin)
  taught = firsts.filter(first => @known.is_taught(search.word(first.word)))
  var own = firsts.filter(first => not @known.is_taught(search.word(first.word)))
  if taught.size >= max_proposals { own.retain(first => first.to == closed) }
  taught_lines = search.follow_up(taught, edit chart)
  own_lines = search.follow_up(own, edit chart)

  // The first part has only taught words...
  prove every line in taught_lines { @known.is_taught(line.words[0]) }

  // ...and the second has none.
  prove every line in own_lines { not @known.is_taught(line.words[0]) }
  taught_lines + own_lines
}

// Whether no line for a word of his own comes before one for a taught word.
pub spec fn is_taught_first(known: Vocabulary, lines: [Line]) -> Bool {
  every at, line in lines {
    if known.is_taught(line.words[0]) {
      every above in lines[..at] { known.is_taught(above.words[0]) }
    }
  }
}
