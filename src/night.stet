// One run's work: tonight's wave, and the report of how it went.
import io
import uuid
import ./groups
import ./lines { Id, Move }
import ./moves { Outcome, Systems }
import ./report
import ./schedule { Rules }

// How a run went, from best to worst.
pub table Verdict | exit_code: u8 {
  complete        | 0
  incomplete      | 1
  unsettled       | 3
}

pub type Run {
  systems: Systems,
  pub readonly verdict: Verdict = :complete,
  is_report_lost: Bool = false,
}

pub fn Run.new(take systems: Systems) -> Run { Run { systems } }

pub fn Run.move_wave(edit self, rules: Rules) {
  all_groups = groups.find(@systems.source.lines())
  nights = schedule.make(all_groups, rules)

  var outcomes = List<Outcome>()
  for group in nights.waves[0].groups {
    // Nobody else is taken out of service while a system is failing, or with no record of it.
    if @verdict is :unsettled or @is_report_lost { break }

    numbers = group.numbers()
    move = Move { night: rules.night, token: uuid.v4(Random.bytes(16)) }
    outcome = @systems.move_group(numbers, move, rules.plans)
    @report_outcome(numbers, outcome)
    outcomes.push(outcome)
  }

  if outcomes.count(outcome => outcome is :moved) < nights.waves[0].groups.size {
    @worsen(:incomplete)
  }

  @print(report.held(nights.held) + [report.summary(outcomes, nights)])
}

fn Run.report_outcome(edit self, numbers: [Id], outcome: Outcome) {
  if outcome is :unfinished(_) { @worsen(:unsettled) }
  @print([report.outcome(numbers, outcome)])
}

// This writes at once, so that a closed pipe can't end the program in the middle of a later move.
fn Run.print(edit self, lines: [Text]) {
  if @is_report_lost { return }
  io.write_stdout(report.printable(lines)) catch e {
    Log.line("cutover: the report is incomplete: {e}")
    @is_report_lost = true
    @worsen(:incomplete)
  }
}

fn Run.worsen(edit self, verdict: Verdict) {
  if Int(verdict) > Int(@verdict) { @verdict = verdict }
}
