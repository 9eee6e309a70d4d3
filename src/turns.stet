// Lets one run at a time move groups, so that two can't both use the places that are left tonight.
//
// A run's turn is an empty import, and lasts until that's discarded. A run ends all other turns
// before it reads the lines, and it only activates a group if its own turn is still open once that
// group is frozen. So whatever an earlier run goes on to activate, a later one has seen and
// counted. A run that was killed can't be told from one that's slow, so nobody waits for a turn to
// end.
//
// A run also checks its turn whenever it has read the lines. Otherwise it might take a later run's
// move for one that was cut short, or freeze the group that the later run is about to.
import uuid
import ./calls { Trouble }
import ./new_system { NewSystem, Turn }

pub data TakenOver {}

pub TakenOver is Shown {
  fn text(self) -> LogLine { "another run has taken over" }
}

pub fn new() -> Turn { Turn { token: uuid.v4(Random.bytes(16)) } }

pub fn take_over(target: NewSystem, turn: Turn) {
  // The turns were listed once this one had begun, and all the others on that list have been ended.
  claim if succeeds {
    NewSystem.begin_turn(_, turn) returned _
      and after NewSystem.begin_turn(_, _) returned _ { NewSystem.open_turns returned _ }
  }

  claim if succeeds {
    last NewSystem.open_turns returned listed
      and every other in listed { other == turn or NewSystem.end_turn(_, other) returned _ }
  }

  for earlier in target.open_turns() { target.end_turn(earlier) }
  target.begin_turn(turn)

  // Any others began just now. The lowest name goes on, or each might end the other's turn.
  open = target.open_turns()
  if open.min() != turn { fail Trouble { reason: "another run has just started" } }
  for index, rival in open {
    invariant every other in open[..index] {
      other == turn or NewSystem.end_turn(_, other) returned _
    }

    if rival != turn { target.end_turn(rival) }
  }
}

pub fn is_open(target: NewSystem, turn: Turn) -> Bool {
  claim if succeeds {
    any NewSystem.open_turns(_) returned open { result == open.has(turn) }
  }

  target.open_turns().has(turn)
}
