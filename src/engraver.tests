import ./board { Board, backward }
import ./helpers { Tiny, plate_of, tiny_text }
import ./plate { openings }

fn searcher_of(words: Str) -> Searcher { Searcher(Vocabulary.parse("name: {words}")) }

// His own words and the taught ones are all names, if the taught ones have capitals.
fn searcher_taught(own: Str, taught: Str) -> Searcher {
  Searcher(Vocabulary.parse("name: {own}").revised(Set(), helpers.phrase(taught)))
}

fn proposed(words: Str, marked: Str, taught: Str = "") -> List<Text> {
  propose(searcher_taught(words, taught), plate_of(marked), 0)
    .map(proposal => proposal.cuts[0].word.spelling)
}

fn answered(words: Str, marked: Str) -> List<Text> {
  answer(searcher_of(words), plate_of(marked), 0).map(cut => cut.word.spelling)
}

// "Lodestar" would leave LODE, and nothing begins with EDOL or a part of it.
expect proposed("lodestar", "[]rats") == []

// "Ed" would go on from LODE, but only as far as LO.
expect proposed("lodestar Ed", "[]rats") == []
expect proposed("lodestar Ed ol", "[]rats") == ["lodestar"]
expect proposed("lodestar Ed star", "[]rats") == ["star"]

expect answered("lodestar Ed", "[]rats") == []
expect answered("a plan panama man", "[c]anal") == ["a", "plan"]

test "a word that closes is proposed, even if he would rather go on" {
  searcher = Searcher(
    Vocabulary.parse("name: star nostar pastar mastar hastar lastar\nadverb: on ap am ah al")
  )
  proposals = propose(searcher, plate_of("[]rats"), 99)
  expect proposals.size == 5
  expect proposals.last()?.cuts.size == 1
}

test "he puts the middle where he can see an ending" {
  chosen = choose(searcher_of("tac"), openings(helpers.phrase("cat"), 6), 0)
  expect chosen.overhang()?.letters.size == 3
}

test "he proposes the words with an ending in sight, or else those with one further off" (
  listed: [Tiny; 5],
  first: Tiny,
  end: End,
) {
  words = Set.of(listed.map(tiny_text)).keys()
  text = if end == :left { "{tiny_text(first)}|" } else { "|{tiny_text(first)}" }
  board = Board.printed(text)
  ending = words.filter(word => board.then(word).closes_within(words, 7))
  far = words.filter(word => board.then(word).can_close(words))

  proposals = propose(searcher_of(words.join(" ")), plate_of(text.replace("|", "[]")), 0)
  expect proposals.map(proposal => proposal.cuts[0].word.spelling).sorted()
    == (if ending.is_empty() { far } else { ending }).sorted()
  for proposal in proposals {
    expect proposal.has_ending() == not ending.is_empty()
    var built = board
    for cut in proposal.cuts {
      built = built.then(cut.word.spelling)
      expect built.is_safe(words)
      expect word.spell(cut.plate.words) == (built.left + built.right).bytes
    }
  }
}

test "among many words that fit, he proposes five, and one closes if any would" (
  listed: [Tiny; 14],
  first: Tiny,
  desired_growth: u8,
) {
  words = Set.of(listed.map(tiny_text)).keys()
  board = Board.printed("|{tiny_text(first)}")
  ending = words.filter(word => board.then(word).closes_within(words, 2))
  closes = words.any(word => board.then(word).closes_within(words, 0))

  plate = plate_of("[]{tiny_text(first)}")
  proposals = propose(searcher_of(words.join(" ")), plate, desired_growth)
  expect min(ending.size, 5) <= proposals.size <= 5
  expect proposals.any(proposal => proposal.cuts[0].plate.is_closed()) == closes
}

test "whoever takes a proposal closes the inscription, or is offered another" (
  listed: [Tiny; 5],
  first: [Tiny; 2],
  picks: [u8; 6],
) {
  searcher = searcher_of(listed.map(tiny_text).join(" "))
  var proposals = propose(searcher, plate_of("[]" + first.map(tiny_text).join(" ")), 0)
  if proposals.is_empty() { return }
  for pick in picks {
    plate = proposals[Int(pick) % proposals.size].cuts[0].plate
    if plate.is_closed() { return }
    proposals = propose(searcher, plate, 0)
    expect not proposals.is_empty()
  }
}

// The offer is a dozen of his words spelled backward, so some place for the middle has an ending.
test "he keeps to a way that has an ending, however far off it is" (
  listed: [Tiny; 4],
  picks: [u8; 12],
) {
  words = Set.of(listed.map(tiny_text)).keys()
  offer = picks.map(pick => backward(words[Int(pick) % words.size])).join(" ")
  searcher = searcher_of(words.join(" "))
  plate = choose(searcher, openings(helpers.phrase(offer), 99), 0)
  if plate.is_closed() { return }

  letters = offer.replace(" ", "")
  half = plate.half_letters()
  board = Board { words: [], left: letters[..half / 2], right: letters[(half + 1) / 2..] }
  proposals = propose(searcher, plate, 0)
  expect not proposals.is_empty()
  for proposal in proposals {
    expect board.then(proposal.cuts[0].word.spelling).can_close(words)
  }
}

test "he answers and chooses the middle as if the taught words were his own" (
  listed: [Tiny; 4],
  others: [Tiny; 4],
  offer: [Tiny; 2],
  desired_growth: u8,
) {
  own = Set.of(listed.map(tiny_text))
  taught = Set.of(others.map(tiny_text)).difference(own).keys().join(" ").upper_ascii()
  pupil = searcher_taught(own.keys().join(" "), taught)
  master = searcher_of("{own.keys().join(" ")} {taught}")
  plates = openings(helpers.phrase(offer.map(tiny_text).join(" ")), 6)
  expect choose(pupil, plates, desired_growth) == choose(master, plates, desired_growth)
  for plate in plates {
    expect answer(pupil, plate, desired_growth) == answer(master, plate, desired_growth)
  }
}

expect proposed("star on", "[]rats", taught: "Nostar") == ["Nostar", "star"]

// A taught word that leads nowhere is no more use than one of his own.
expect proposed("star Ed", "[]rats", taught: "Lodestar") == ["star"]

test "his own word that closes takes the fifth place from a taught one" {
  expect proposed("star on ap am ah al", "[]rats", taught: "Nostar Pastar Mastar Hastar Lastar")
    == ["Nostar", "Pastar", "Mastar", "Hastar", "star"]
}

// The taught words are those in capitals.
fn is_shouted(words: [Word]) -> Bool { words[0].spelling == words[0].spelling.upper_ascii() }

test "taught words go first, and every word keeps its order of taste and its ending" (
  listed: [Tiny; 8],
  others: [Tiny; 12],
  first: Tiny,
  desired_growth: u8,
) {
  own = Set.of(listed.map(tiny_text))
  taught = Set.of(others.map(tiny_text)).difference(own).keys().join(" ").upper_ascii()
  plate = plate_of("[]{tiny_text(first)}")

  // This is his taste if they're all his own.
  lines = searcher_of("{own.keys().join(" ")} {taught}").lines(plate, desired_growth)
  near = lines.filter(line => line.has_ending()).map(line => line.words)
  far = lines.filter(line => not line.has_ending()).map(line => line.words)
  offered = near + far.filter(words => near.is_empty() or is_shouted(words))
  ranked = offered.filter(is_shouted) + offered.filter(words => not is_shouted(words))
  var expected = copy ranked.first_items(5)
  if ranked.first_where(words => words.size == 1 and near.has(words)) is some(closer)
      and not expected.has(closer) {
    expected[4] = closer
  }

  proposals = propose(searcher_taught(own.keys().join(" "), taught), plate, desired_growth)
  expect proposals.map(proposal => proposal.cuts.map(cut => cut.word)) == expected
}
