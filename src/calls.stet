// How both systems are called.
import error
import system
import web

// Why something couldn't be done, in words for the operator.
pub data Trouble { reason: Text }

pub Trouble is Shown {
  fn text(self) -> LogLine { system.unquoted_line(@reason) }
}

// Every call in API.md is safe to repeat. There's no budget for retries, since the calls that put
// frozen lines back in service are made just when a system has been failing.
pub fn with_retries(take api: web.Client) -> web.Client {
  retry = web.Retry {
    max_attempts: 6,
    statuses: [408, 429, 500, 502, 503, 504],
    first_delay: 500ms,
    max_delay: 8s,
    budget: false,
  }

  web.Client { ..api, timeout: 30s, retry }
}

// This has room for millions of lines. With no limit, one bad answer could use up the memory, and
// end the program while a group is frozen.
const max_answer_bytes = 1 << 30

pub fn get() -> web.Request { web.Request { max_body: max_answer_bytes } }

pub fn write(method: Str, body: Str = "\{\}") -> web.Request {
  web.Request { method, body: :json(body), effect: :repeatable, max_body: max_answer_bytes }
}

// Says what a call was for, when it fails. Whatever the cause, the call may have been carried out.
pub fn describing<T>(purpose: Str, call: fn() -> T fails error.Error) -> T {
  call() catch e {
    fail Trouble { reason: "can't {purpose}: {e.operator_message()}" }
  }
}
