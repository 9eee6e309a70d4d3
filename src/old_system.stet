// The system that's being retired. API.md describes its calls.
import error
import json { Json }
import web
import ./calls
import ./lines { Id, Line, Move }
import ./translation { OldBalance, OldLine }

pub type OldSystem { api: web.Client }

pub fn connect() -> OldSystem {
  OldSystem { api: calls.with_retries(web.from_env(url: "OLD_URL", bearer: "OLD_TOKEN")) }
}

data Page is Json { lines: List<Line> }

// Returns every line, in the order of their numbers.
pub fn OldSystem.lines(self) -> List<Line> {
  calls.describing("list the old system's lines", () => {
    var lines = List<Line>()
    loop {
      last_number = lines.last()?.number else ""
      page = @api.request("/lines?after={last_number}", calls.get()).parse_json<Page>()
      if page.lines.is_empty() { return lines }
      for line in take page.lines {
        // This also stops a server that ignores `after` from keeping the loop going.
        if lines.last() is some(previous) and line.number <= previous.number {
          fail error.other("they aren't in the order of their numbers")
        }

        lines.push(line)
      }
    }
  })
}

data Payer is Json { lines: List<Id> }

pub fn OldSystem.lines_paid_by(self, payer: Str) -> List<Id> {
  calls.describing("read the payer {payer}", () => {
    @api.request("/payer?id={payer}", calls.get()).parse_json<Payer>().lines
  })
}

pub data Allowance is Json { lines: List<Id>, remaining: OldBalance }

pub fn OldSystem.allowance(self, id: Str) -> Allowance {
  calls.describing("read the allowance {id}", () => {
    @api.request("/allowance?id={id}", calls.get()).parse_json<Allowance>()
  })
}

// Takes a line out of service, and returns its record, which can no longer change.
pub fn OldSystem.freeze(self, number: Str, move: Move) -> OldLine {
  claim if succeeds { result.number == number }

  calls.describing("freeze {number}", () => {
    response = @change("/freeze", number, move)
    line = response.parse_json<Line>()
    record = response.parse_json<OldLine>()
    if record.number != number or line.state is not :frozen or line.last_move() != move {
      fail error.other("the answer doesn't show that it's frozen")
    }

    record
  })
}

// Puts a line back in service if this move froze it, and stops this move from freezing it later.
pub fn OldSystem.thaw(self, number: Str, move: Move) {
  calls.describing("thaw {number}", () => { _ = @change("/thaw", number, move) })
}

pub fn OldSystem.retire(self, number: Str, move: Move) {
  calls.describing("retire {number}", () => { _ = @change("/retire", number, move) })
}

data Change is Json { number: Text, move: Text }

fn OldSystem.change(self, path: Url, number: Str, move: Move) -> web.Response {
  @api.request(path, calls.write("POST", json.encode(Change { number, move: move.name() })))
}
