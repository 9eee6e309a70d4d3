import time
import uuid

fn some_move() -> Move {
  Move { night: time.date(Moment.epoch()), token: uuid.Uuid { high: 1, low: 2 } }
}

fn system() -> NewSystem {
  NewSystem { api: calls.with_retries(web.Client { site: web.site("https://new.example") }) }
}

test "only an answer that says so counts as an activation" {
  body = each(`{"state": "discarded"}`, `{"state": "inactive"}`, `{}`, "<html>")
  with Http = web.FakeHttp { replies: [web.reply(200, body)] } {
    expect system().activate(some_move()) fails calls.Trouble { .. }
  }
}

test "a discard is tried again, and may find that the copies are active" {
  with Http = web.FakeHttp { replies: [web.reply(500), web.reply(200, `{"state": "active"}`)] } {
    expect system().discard(some_move()) == :active
  }
}
