// The system that the lines move to. API.md describes its calls.
import error
import json { Json }
import web
import ./calls
import ./lines { Move }
import ./translation { Copies }

pub type NewSystem { api: web.Client }

pub fn connect() -> NewSystem {
  NewSystem { api: calls.with_retries(web.from_env(url: "NEW_URL", bearer: "NEW_TOKEN")) }
}

pub fn NewSystem.create_copies(self, move: Move, copies: Copies) {
  calls.describing("create the copies", () => {
    _ = @api.request("/imports/{move.name()}", calls.write("PUT", json.encode(copies)))
  })
}

pub fn NewSystem.copies(self, move: Move) -> Copies {
  calls.describing("read the copies back", () => {
    @api.request("/imports/{move.name()}", calls.get()).parse_json<Copies>()
  })
}

data Listing is Json { inactive: List<Text> }

// Returns this program's moves whose copies have been neither activated nor discarded.
pub fn NewSystem.undecided_moves(self) -> List<Move> {
  calls.describing("list the new system's imports", () => {
    names = @api.request("/imports", calls.get()).parse_json<Listing>().inactive
    names.filter_map(name => Move.named(name))
  })
}

// How a move's copies ended up. Once they have a fate, it never changes.
pub type Fate = active | discarded

data Decision is Json { state: Fate }

// Puts all of the copies in service at once.
pub fn NewSystem.activate(self, move: Move) {
  calls.describing("activate the copies", () => {
    response = @api.request("/imports/{move.name()}/activate", calls.write("POST"))
    if response.parse_json<Decision>().state is :discarded {
      fail error.other("they have been discarded")
    }
  })
}

// Discards the copies unless they're already active, and says which it was.
pub fn NewSystem.discard(self, move: Move) -> Fate {
  calls.describing("discard the copies", () => {
    @api.request("/imports/{move.name()}/discard", calls.write("POST")).parse_json<Decision>().state
  })
}
