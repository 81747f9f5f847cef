// The plate as it was after each turn, so that turns can be taken back.
import ./plate { Plate }

// A blank plate is none. The last one is the one on the bench.
pub type History { pub readonly plates: List<Plate?> } where plates.size > 0

pub fn History.new() -> History { History { plates: [none] } }

pub fn History.current(self) -> read Plate? { @plates[@plates.size - 1] }

// Whether this is `before` with exactly one more turn.
pub spec fn History.follows(self, before: History) -> Bool {
  @plates[..@plates.size - 1] == before.plates
}

pub fn History.record(edit self, take plate: Plate?) {
  claim @plates == old @plates + [old plate]

  @plates.push(plate)
}

// Returns false if there's no turn to take back.
pub fn History.undo(edit self) -> Bool {
  claim result == ((old @plates).size > 1)
  claim @plates == if result { (old @plates)[..(old @plates).size - 1] } else { old @plates }

  if @plates.size == 1 { return false }
  @plates.truncate(@plates.size - 1)
  true
}
