// The two record systems, written from API.md. They share no types with the program.
import json { Json }
import server/scenarios { FakeResponse, PeerRequest, Peers }

pub data OldLine is Json {
  number: Text,
  payer: Text,
  plan: Text = "talk",
  allowance: Text? = none,
  state: Text = "active",
}

pub shared type Systems { pub lines: List<OldLine> }

// Has a family, 1 to 3, that's joined by a payer and an allowance, and two lines on their own.
pub fn small_company() -> Systems {
  Systems {
    lines: [
      OldLine { number: "+1", payer: "ann" },
      OldLine { number: "+2", payer: "ann", allowance: "family" },
      OldLine { number: "+3", payer: "bob", allowance: "family", plan: "surf" },
      OldLine { number: "+4", payer: "cy" },
      OldLine { number: "+5", payer: "di", plan: "surf" },
    ],
  }
}

pub Systems is Peers {
  fn respond(edit self, request: PeerRequest) -> FakeResponse {
    if request.header("authorization") != "Bearer {request.peer}-token" {
      return FakeResponse { status: 401 }
    }

    @respond_as_old(request)
  }
}

data Page is Json { lines: List<OldLine> }

const page_size = 3

fn Systems.respond_as_old(edit self, request: PeerRequest) -> FakeResponse {
  match request.route {
    ["GET", "lines"] => {
      last_seen = request.query.get("after") else ""
      rest = @lines.filter(line => line.number > last_seen).sorted_by(line => line.number[..])
      FakeResponse { body: json.encode(Page { lines: copy rest.first_items(page_size) }) }
    }
    else => FakeResponse { status: 404 }
  }
}
