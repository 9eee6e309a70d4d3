const move_name = "2027-03-01_00000000-0000-4000-8000-000000000000"

// Freezes line 1, and gets this record in return.
fn freeze_with_answer(number: Str, state: Str, move: Str) -> OldLine {
  record = json.object()
    .put("number", number)
    .put("state", state)
    .put("move", move)
    .put("plan", "talk")
    .put("payer", "ann")
    .put("remaining", OldBalance { minutes: 7, kilobytes: 3 })
  source = OldSystem { api: web.Client { site: web.site("https://old.example") } }
  with Http = web.FakeHttp { replies: [web.reply(200, record.finish())] } {
    source.freeze("1", Move.named(move_name) else panic("that's a move's name"))
  }
}

test "a freeze counts only if the answer shows that this move has the line frozen" {
  expect freeze_with_answer("1", "frozen", move_name).remaining.minutes == 7
  expect freeze_with_answer("2", "frozen", move_name) fails calls.Trouble { .. }
  expect freeze_with_answer("1", "active", move_name) fails calls.Trouble { .. }
  expect freeze_with_answer("1", "frozen", "another") fails calls.Trouble { .. }
}
