// The old system's lines, and the moves that it has marked them with.
import json { Json }
import time
import uuid

// A line's number, or the name of a plan, a payer or an allowance. They're compared exactly.
pub type Id = Text where not it.is_empty(), "can't be empty"

pub type State = active | frozen | retired

pub data Line is Json {
  number: Id,
  state: State,
  plan: Id,
  payer: Id,
  allowance: Id? = none,  // the shared allowance that it draws on
  move: Text? = none,     // the name of the last move that froze or thawed it
}

// One attempt to move one group. Its name has its night, so that a later run can tell from the old
// system alone what has been done tonight.
pub data Move { night: time.Date, token: uuid.Uuid }

pub fn Move.name(self) -> Text { "{@night}_{@token}" }

// Returns none for a name that this program wouldn't have made.
pub fn Move.named(name: Str) -> Move? {
  (night, token) = name.cut('_')
  move = Move { night: try time.Date.read(night), token: try uuid.Uuid.read(try token) }
  if move.name() == name { move } else { none }
}

pub fn Line.last_move(self) -> Move? { Move.named(try @move) }

test "a move's name reads back" (move: Move) { expect Move.named(move.name()) == move }

expect Move.named("2027-03-01_by-hand") is none
