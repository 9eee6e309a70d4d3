// The words of the report.
import printf
import ./groups { Group }
import ./lines { Id }
import ./moves { Outcome }
import ./schedule { Held, Obstacle, Schedule }
import ./waves { Wave }

pub fn waves(waves: [Wave]) -> List<Text> {
  var report = List<Text>()
  for index, wave in waves {
    tonight = if index == 0 { " (tonight)" } else { "" }
    report.push("wave {index + 1}{tonight}: {size_of(wave.groups.size, wave.line_count)}")
    for group in wave.groups { report.push("  {group.numbers().join(" ")}") }
  }

  report
}

pub fn outcome(numbers: [Id], outcome: Outcome) -> Text {
  group = numbers.join(" ")
  match outcome {
    :moved => "moved {group}"
    :restored(why) => "restored {group}: {why}"
    :left(why) => "left {group}: {why}"
    :unfinished(why) => "unfinished {group}: {why}"
  }
}

// `outcomes` are those of the groups in tonight's wave that were tried. One that was left to
// another run counts as waiting.
pub fn summary(outcomes: [Outcome], nights: Schedule) -> Text {
  moved = outcomes.count(tried => tried is :moved)
  restored = outcomes.count(tried => tried is :restored(_))
  unfinished = outcomes.count(tried => tried is :unfinished(_))
  waiting = nights.waves.sum(wave => wave.groups.size) - moved - restored - unfinished
  "groups: {moved} moved, {restored} restored, {unfinished} unfinished, "
    + "{waiting} waiting, {nights.held.size} held"
}

// Names each group that stays behind, and then each obsolete plan, with the worst first.
pub fn held(all_held: [Held]) -> List<Text> {
  var report = List<Text>(), blocked_sizes = Map<Id, List<Int>>()
  for held in all_held {
    reasons = held.obstacles.map(obstacle => reason(obstacle, held.group))
    report.push("held {held.group.numbers().join(" ")}: {reasons.join("; ")}")
    for obstacle in held.obstacles {
      :obsolete_plans(plans) = obstacle else continue
      for plan in plans {
        blocked_sizes.get_or_insert(plan, []).push(held.group.lines.size)
      }
    }
  }

  for entry in blocked_sizes.entry_list().sorted_by(entry => (-entry.value.sum(), entry.key[..])) {
    report.push("obsolete plan {entry.key} blocks {size_of(entry.value.size, entry.value.sum())}")
  }

  report
}

fn reason(obstacle: Obstacle, group: Group) -> Text {
  match obstacle {
    :not_all_active => "some of its lines are frozen or have already moved"
    :obsolete_plans(plans) => "no new plan for {plans.join(", ")}"
    :larger_than_wave => "its {group.lines.size} lines don't fit in a wave"
  }
}

fn size_of(groups: Int, lines: Int) -> Text {
  "{groups.with_noun("group", "groups")}, {lines.with_noun("line", "lines")}"
}

// Names come from other systems, so they mustn't be able to forge a line or control the terminal.
pub fn printable(report: [Text]) -> Text {
  report.map(line => "{printf.replace_control_chars(line)}\n").join("")
}

expect printable(["held 1\nmoved 2", "b"]) == "held 1\u{FFFD}moved 2\nb\n"
