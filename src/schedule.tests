import ./lines { Line, State }

fn group(name: Str, size: Size, state: State = :active, tried: Str? = none) -> Group {
  move = tried.map(night => "{night}_00000000-0000-4000-8000-000000000000")
  Group { lines: List.filled(size, Line { number: name, state, plan: "talk", payer: name, move }) }
}

fn joined(a: Group, b: Group) -> Group { Group { lines: a.lines + b.lines } }

fn scheduled(groups: [Group]) -> Schedule {
  night = time.Date.read("2027-03-10") else panic("that's a date")
  make(groups, Rules { night, wave_size: 4, plans: plans.parse("old_plan,new_plan\ntalk,Basic") })
}

fn wave_names(groups: [Group]) -> List<Text> {
  scheduled(groups).waves.map(wave => wave.groups.map(member => member.lines[0].number).join(" "))
}

expect wave_names([]) == [""]

test "the largest groups go first, and ties keep their order" {
  expect wave_names([group("a", 1), group("b", 3), group("c", 1), group("d", 4)])
    == ["d", "b a", "c"]
}

test "only lines that left tonight use up tonight's wave" {
  waiting = [group("a", 2), group("b", 1)]
  expect wave_names([group("x", 3, :retired, "2027-03-09")] + waiting) == ["a b"]
  expect wave_names([group("x", 3, each(:retired, :frozen), "2027-03-10")] + waiting) == ["b", "a"]
  expect wave_names([group("x", 9, :retired, "2027-03-10")] + waiting) == ["", "a b"]

  partway = joined(group("x", 1, :retired, "2027-03-10"), group("y", 2))
  expect wave_names([partway] + waiting) == ["b", "a"]
}

test "a restored group keeps its place that night, and then waits for the others" {
  expect wave_names([
    group("yesterday", 4, tried: "2027-03-09"),
    group("last-week", 3, tried: "2027-03-03"),
    group("untried", 4),
    group("tonight", 3, tried: "2027-03-10"),
  ]) == ["tonight", "untried", "last-week", "yesterday"]
}

test "each group that can't move is held for its reason" {
  var obsolete = group("a", 2)
  obsolete.lines[1].plan = "pager"
  stray = joined(group("c", 1), group("d", 1, :retired, "2027-03-01"))
  schedule = scheduled([obsolete, group("b", 5), stray, group("e", 1, :retired)])
  expect schedule.held.map(held => held.obstacles)
    == [[:obsolete_plans(["pager"])], [:larger_than_wave], [:not_all_active]]
  expect schedule.waves.all(wave => wave.groups.is_empty())
}

test "a group has all of its reasons, but isn't held by the plan of a line that has moved" {
  var mixed = joined(group("a", 4), group("b", 1, :retired, "2027-03-01"))
  mixed.lines[0].plan = "pager"
  mixed.lines[4].plan = "wap"
  expect scheduled([mixed]).held[0].obstacles
    == [:not_all_active, :obsolete_plans(["pager"]), :larger_than_wave]
}
