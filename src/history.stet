// What each turn did to the plate and to the lists, so that turns can be taken back.
import ./lists { Change }
import ./plate { Plate }

// The plate after a turn, which is none if it's blank, and what that turn did to the lists.
pub data Turn { plate: Plate?, changes: List<Change> = [] }

// The first is how the sitting began, and the last has the plate that's on the bench.
pub type History { pub readonly turns: List<Turn> } where turns.size > 0

pub fn History.new(changes: [Change]) -> History {
  History { turns: [Turn { plate: none, changes }] }
}

pub fn History.last(self) -> read Turn { @turns[@turns.size - 1] }

pub fn History.current(self) -> read Plate? { @last().plate }

// The changes that made the lists as they are now, in order.
pub spec fn History.changes(self) -> [Change] { @turns.flat_map(turn => turn.changes) }

pub fn History.list_changes(self) -> List<Change> {
  claim result == @changes()

  @turns.flat_map(turn => turn.changes)
}

// Whether this is `before` with exactly one more turn.
pub spec fn History.follows(self, before: History) -> Bool {
  @turns[..@turns.size - 1] == before.turns
}

pub fn History.record(edit self, take turn: Turn) {
  claim @turns == old @turns + [old turn]
  claim @changes() == (old self).changes() + (old turn).changes

  @turns.push(turn)
}

// Returns false if there's no turn to take back.
pub fn History.undo(edit self) -> Bool {
  claim result == ((old @turns).size > 1)
  claim @turns == if result { (old @turns)[..(old @turns).size - 1] } else { old @turns }
  claim if result {
    @changes() + (old self).last().changes == (old self).changes()
  }

  if @turns.size == 1 { return false }
  @turns.truncate(@turns.size - 1)
  true
}
