// The system that the lines move to. API.md describes its calls.
import error
import json { Json }
import uuid
import web
import ./calls
import ./lines { Move }
import ./translation { Copies }

pub type NewSystem { api: web.Client }

pub fn connect() -> NewSystem {
  NewSystem { api: calls.with_retries(web.from_env(url: "NEW_URL", bearer: "NEW_TOKEN")) }
}

pub fn NewSystem.create_copies(self, move: Move, copies: Copies) {
  calls.describing("create the copies", () => {
    _ = @api.request("/imports/{move.name()}", calls.write("PUT", json.encode(copies)))
  })
}

pub fn NewSystem.copies(self, move: Move) -> Copies {
  calls.describing("read the copies back", () => {
    @api.request("/imports/{move.name()}", calls.get()).parse_json<Copies>()
  })
}

data Listing is Json { inactive: List<Text> }

fn NewSystem.inactive_imports(self) -> List<Text> {
  calls.describing("list the new system's imports", () => {
    @api.request("/imports", calls.get()).parse_json<Listing>().inactive
  })
}

// Returns this program's moves whose copies have been neither activated nor discarded.
pub fn NewSystem.undecided_moves(self) -> List<Move> {
  @inactive_imports().filter_map(name => Move.named(name))
}

// How a move's copies ended up. Once they have a fate, it never changes.
pub type Fate = active | discarded

data Decision is Json { state: Fate }

// Puts all of the copies in service at once.
pub fn NewSystem.activate(self, move: Move) {
  calls.describing("activate the copies", () => {
    response = @api.request("/imports/{move.name()}/activate", calls.write("POST"))
    if response.parse_json<Decision>().state is :discarded {
      fail error.other("they have been discarded")
    }
  })
}

// Discards the copies unless they're already active, and says which it was.
pub fn NewSystem.discard(self, move: Move) -> Fate {
  calls.describing("discard the copies", () => {
    @api.request("/imports/{move.name()}/discard", calls.write("POST")).parse_json<Decision>().state
  })
}

// The empty import that stands for a run's right to move groups. turns.stet says how it's used.
pub data Turn { token: uuid.Uuid }

pub Turn is Ordered

const turn_prefix = "turn_"

fn Turn.name(self) -> Text { "{turn_prefix}{@token}" }

// Returns none for a name that this program wouldn't have made.
fn Turn.named(name: Str) -> Turn? {
  turn = Turn { token: try uuid.Uuid.read(try name.strip_prefix(turn_prefix)) }
  if turn.name() == name { turn } else { none }
}

test "a turn's name reads back" (turn: Turn) { expect Turn.named(turn.name()) == turn }

pub fn NewSystem.begin_turn(self, turn: Turn) {
  calls.describing("begin this run's turn", () => {
    nothing = json.encode(Copies { lines: [] })
    _ = @api.request("/imports/{turn.name()}", calls.write("PUT", nothing))
  })
}

pub fn NewSystem.open_turns(self) -> List<Turn> {
  @inactive_imports().filter_map(name => Turn.named(name))
}

pub fn NewSystem.end_turn(self, turn: Turn) {
  calls.describing("end a run's turn", () => {
    _ = @api.request("/imports/{turn.name()}/discard", calls.write("POST"))
  })
}
