fn known_plans() -> Plans { Plans { new_by_old: Map.of_pairs([("talk", "Basic")]) } }

fn line(
  number: Str,
  minutes: Minutes = 0,
  kilobytes: Kilobytes = 0,
  plan: Str = "talk",
) -> OldLine {
  OldLine { number, plan, payer: "ann", remaining: OldBalance { minutes, kilobytes } }
}

test "a line and its shared allowance are written in the new units" {
  member = OldLine { ..line("1", 2, -3), allowance: "family" }
  family = OldAllowance { id: "family", remaining: OldBalance { minutes: 100, kilobytes: 1 } }
  expect json.encode(translate([member], [family], known_plans()))
    == `{"lines":[{"number":"1","plan":"Basic","payer":"ann","allowance":"family",`
      + `"remaining":{"seconds":120,"bytes":-3072}}],`
      + `"allowances":[{"id":"family","remaining":{"seconds":6000,"bytes":1024}}]}`
}

test "the largest amounts are exact" {
  copies = translate([line("1", max_minutes, -max_kilobytes)], [], known_plans())
  expect copies.lines[0].remaining
    == NewBalance { seconds: 9_223_372_036_854_775_800, bytes: -9_223_372_036_854_774_784 }
}

test "an amount that couldn't be exact is refused as it's read" {
  minutes = each("1.5", "153722867280912931", "null")
  expect json.decode<OldBalance>("\{\"minutes\": {minutes}, \"kilobytes\": 0}") fails _
}

expect translate([line("1"), line("2", plan: "pager")], [], known_plans()) fails ObsoletePlan {
  plan: "pager",
}

test "copies are compared in any order, but in full" {
  copies = translate([line("1"), line("2", 5)], [], known_plans())
  expect copies.has_same_records(Copies { lines: copies.lines.reversed() })

  var other = copy copies
  match each(0..4) {
    0 => other.lines[1].remaining.bytes += 1
    1 => other.lines.truncate(1)
    2 => other.lines.push(copies.lines[0])
    else => other.allowances.push(NewAllowance { id: "x", remaining: copies.lines[0].remaining })
  }

  expect not copies.has_same_records(other)
}
