// The system that's being retired. API.md describes its calls.
import error
import json { Json }
import web
import ./calls
import ./lines { Id, Line }

pub type OldSystem { api: web.Client }

pub fn connect() -> OldSystem {
  OldSystem { api: calls.with_retries(web.from_env(url: "OLD_URL", bearer: "OLD_TOKEN")) }
}

data Page is Json { lines: List<Line> }

// Returns every line, in the order of their numbers.
pub fn OldSystem.lines(self) -> List<Line> {
  var lines = List<Line>()
  loop {
    last_number = lines.last()?.number else ""
    page = @api.request("/lines?after={last_number}", calls.get()).parse_json<Page>()
    if page.lines.is_empty() { return lines }
    for line in take page.lines {
      // This also stops a server that ignores `after` from keeping the loop going.
      if lines.last() is some(previous) and line.number <= previous.number {
        fail error.new(502, "the lines aren't in the order of their numbers")
      }

      lines.push(line)
    }
  }
}
