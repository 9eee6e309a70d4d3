fn line(number: Str, payer: Str, allowance: Text? = none) -> Line {
  Line { number, state: :active, plan: "talk", payer, allowance }
}

fn grouped(lines: [Line]) -> List<Text> {
  find(copy lines).map(group => group.lines.map(each_line => each_line.number).join(" "))
}

expect grouped([]).is_empty()

test "a chain of payers and allowances makes one group" {
  expect grouped([
    line("1", "ann"),
    line("2", "bob", "family"),
    line("3", "cy"),
    line("4", "bob"),
    line("5", "ann", "family"),
  ]) == ["1 2 4 5", "3"]
}

test "a payer and an allowance with the same name aren't a link" {
  expect grouped([line("1", "x"), line("2", "y", "x")]) == ["1", "2"]
}

type Few = Int where 0 <= it < 8

fn share_something(a: Line, b: Line) -> Bool {
  a.payer == b.payer or (a.allowance is not none and a.allowance == b.allowance)
}

// The numbers of everyone who can be reached from `start`, found the slow way.
fn reachable(lines: [Line], start: Line) -> Text {
  var found: List<Line> = [start]
  for _ in lines {
    found = lines.filter(other => found.any(member => share_something(member, other)))
  }

  found.map(member => member.number).join(" ")
}

test "the groups match a slow search" (links: List<(Few, Few?)>) {
  var lines = List<Line>()
  for index, (payer, allowance) in links.first_items(20) {
    lines.push(line("{index}", "{payer}", allowance.map(id => "{id}")))
  }

  var expected = List<Text>()
  for start in lines { expected.push_unique(reachable(lines, start)) }
  expect grouped(lines) == expected
}
