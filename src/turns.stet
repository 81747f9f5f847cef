// What each kind of line that the player types has to do to the history. These are only for claims.
import ./engraver { Proposal, can_go_on }
import ./history { History }
import ./lists { Change, is_allowed }
import ./plate { End, Plate }
import ./vocabulary { Vocabulary }
import ./word { Word }

// Whether the player's words are for this end. It's the one that was asked for, or else one where
// no letters hang.
pub spec fn is_for(end: End, plate: Plate, chosen_end: End?) -> Bool {
  if chosen_end is some(chosen) { end == chosen } else { plate.overhang()?.end != end }
}

// A blank plate takes any words, and a started one takes those that fit.
pub spec fn accepts(current: read Plate?, words: [Word], chosen_end: End?) -> Bool {
  plate = current else return true
  any end: End { is_for(end, plate, chosen_end) and plate.fits(end, words) }
}

// Whether `placed` is the current plate with just the player's words added, at `players_end`. On a
// blank plate, the player's end is the one where they hang.
pub spec fn is_placing(
  current: read Plate?,
  words: [Word],
  chosen_end: End?,
  placed: Plate,
  players_end: End?,
) -> Bool {
  plate = current else return placed.words == words and players_end == placed.overhang()?.end
  end = players_end else return false
  is_for(end, plate, chosen_end) and placed.adds(plate, end, words)
}

// Whether `last` is `placed` as it stands, or with words of his at the end opposite the player's.
pub spec fn is_answered(known: Vocabulary, placed: Plate, players_end: End?, last: Plate) -> Bool {
  if last == placed { return true }
  added = last.words.size - placed.words.size
  if added <= 0 or players_end is none { return false }
  his_end = if players_end == :left { End.right } else { End.left }
  his_words = if his_end == :left { last.words[..added] } else { last.words[placed.words.size..] }
  last.adds(placed, his_end, his_words)
    and every word in his_words { known.has(word) }
    and can_go_on(known, last)
}

// Words that are accepted make one turn, with his answer. A refusal changes nothing.
pub spec fn after_offer(
  known: Vocabulary,
  before: History,
  words: [Word],
  chosen_end: End?,
  after: History,
) -> Bool {
  if not accepts(before.current(), words, chosen_end) { return after == before }
  last = after.current() else return false
  after.follows(before) and any placed: Plate {
    any players_end: End? {
      is_placing(before.current(), words, chosen_end, placed, players_end)
        and is_answered(known, placed, players_end, last)
    }
  }
}

// A proposal's number makes one turn of its word, with his answer. Any other changes nothing.
pub spec fn after_pick(
  known: Vocabulary,
  before: History,
  proposals: [Proposal],
  number: Int,
  after: History,
) -> Bool {
  if not (1 <= number <= proposals.size) { return after == before }
  cut = proposals[number - 1].cuts[0]
  last = after.current() else return false
  after.follows(before)
    and is_placing(before.current(), [cut.word], none, cut.plate, cut.end)
    and is_answered(known, cut.plate, cut.end, last)
}

// The first ending that he has in mind is cut, in one turn. If there's none, nothing changes.
pub spec fn after_finish(before: History, proposals: [Proposal], after: History) -> Bool {
  at = proposals.find_where(proposal => proposal.has_ending()) else return after == before
  last = after.current() else return false
  after.follows(before)
    and last == proposals[at].last_plate()
    and last.is_closed()
    and (before.current() is some(plate) and last.keeps(plate))
}

// A blank plate is a turn, unless the plate was blank already.
pub spec fn after_new(before: History, after: History) -> Bool {
  if before.current() is none { return after == before }
  after.follows(before) and after.current() is none
}

// A change is at most one turn, which leaves the plate alone. It's passed over only if it would
// make no difference to the words that he may use.
pub spec fn after_change(own: Vocabulary, before: History, change: Change, after: History) -> Bool {
  if after == before {
    return every key: Text {
      is_allowed(own, before.changes() + [change], key) == is_allowed(own, before.changes(), key)
    }
  }

  after.follows(before) and after.current() == before.current() and after.last().changes == [change]
}

// An undo takes back exactly one turn, if there is one.
pub spec fn after_undo(before: History, after: History) -> Bool {
  if before.turns.size > 1 { before.follows(after) } else { after == before }
}
