// One run's work: what earlier runs left unfinished, tonight's wave, and the report of both.
import io
import sockets
import unix
import uuid
import ./groups { Group }
import ./leftovers { Leftover }
import ./lines { Id, Line, Move }
import ./moves { Outcome, Systems }
import ./new_system { NewSystem, Turn }
import ./old_system { OldSystem }
import ./report
import ./schedule { Rules }
import ./turns { TakenOver }

// How a run went, from best to worst.
pub table Verdict | exit_code: u8 {
  complete        | 0
  incomplete      | 1
  not_started     | 2
  unsettled       | 3
}

pub type Run {
  systems: Systems,
  pub readonly verdict: Verdict = :complete,
  is_report_lost: Bool = false,
  was_signaled: Bool = false,  // whether recovery got a signal, which the wave then has to obey
}

// These wait for the group in hand, since stopping sooner would leave lines out of service.
const stop_signals: [unix.SignalKind] = [:int, :term, :hup]

pub fn Run.new(take systems: Systems) -> Run { Run { systems } }

spec fn was_settled(leftover: Leftover) -> Bool {
  any Systems.recover(_, tried) returned ending {
    tried == leftover and ending.1 is not :unfinished(_)
  }
}

// Whether both systems were read, and every move that they showed to be cut short was settled.
pub spec fn has_recovered() -> Bool {
  any leftovers.find(lines, undecided) returned found {
    (any OldSystem.lines(_) returned listed { listed == lines })
      and (any NewSystem.undecided_moves(_) returned listed { listed == undecided })
      and every leftover in found { was_settled(leftover) }
  }
}

pub fn Run.recover(edit self) {
  claim if @verdict is :complete | :incomplete { has_recovered() }

  _ = @settle_leftovers(none) catch trouble { @complain(:not_started, "{trouble}") }
}

// Settles every move that has left lines frozen or copies undecided. If there was none, it returns
// the lines that it read, since they're still up to date.
fn Run.settle_leftovers(edit self, turn: Turn?) -> List<Line>? {
  claim if succeeds { @verdict is :unsettled or has_recovered() }

  undecided = @systems.target.undecided_moves()
  lines = @read_lines(turn)
  cut_short = leftovers.find(lines, undecided)
  if cut_short.is_empty() { return lines }

  sockets.receive_signals(stop_signals, signals => @settle_each(cut_short, turn, signals))
  none
}

fn Run.settle_each(edit self, cut_short: [Leftover], turn: Turn?, signals: sockets.SignalQueue) {
  claim @verdict is :unsettled or every leftover in cut_short { was_settled(leftover) }

  for index, leftover in cut_short {
    invariant @verdict is :unsettled or every earlier in cut_short[..index] { was_settled(earlier) }

    if @was_signaled {
      @complain(:unsettled, "stopped by a signal, with moves still to settle")
      return
    }

    (numbers, outcome) = @systems.recover(leftover, turn)
    @report_outcome(
      if numbers.is_empty() { ["the copies of {leftover.move.name()}"] } else { numbers },
      outcome,
    )

    if signals.next(wait: 0s) is not none { @was_signaled = true }
  }
}

fn Run.read_lines(self, turn: Turn?) -> List<Line> {
  lines = @systems.source.lines()
  if turn is some(held) and not turns.is_open(@systems.target, held) { fail TakenOver {} }
  lines
}

pub fn Run.move_wave(edit self, rules: Rules) {
  turn = turns.new()
  @move_wave_in_turn(rules, turn) catch trouble { @complain(:not_started, "{trouble}") }

  // This only tidies up, since the next run would end the turn anyway.
  @systems.target.end_turn(turn) catch trouble { Log.line("cutover: {trouble}") }
}

spec fn kept_turn_while_listing(turn: Turn) -> Bool {
  after OldSystem.lines(_) returned _ { turns.is_open(_, turn) returned true }
}

fn Run.move_wave_in_turn(edit self, rules: Rules, turn: Turn) {
  // A failure is reported as a run that never started.
  claim if fails { Run.move_groups never called }

  // The lines are only read once all other runs have lost their turns.
  claim before OldSystem.lines(_) { turns.take_over(_, turn) returned _ }

  // A list is only acted on if no later run had taken over by its end, and so none of that run's
  // moves are on it.
  claim before Systems.recover(_, _) { kept_turn_while_listing(turn) }
  claim before Run.move_groups(_, _, _, _) { kept_turn_while_listing(turn) }

  // No group is called restored that a later run may have moved by the time that it was thawed.
  claim before report.outcome(_, outcome) {
    if outcome is :restored(_) {
      after OldSystem.thaw(_) returned _ { turns.is_open(_, turn) returned true }
    }
  }

  // One wave is moved. It has whole groups of those lines, and fits in what's left of the night.
  claim Run.move_groups.calls.size <= 1
  claim before Run.move_groups(_, wave, applied, held) {
    identical(applied, rules) and held == turn and any groups.find(lines) returned found {
      (any OldSystem.lines(_) returned listed { listed == lines })
        and (every group in wave { found.has(group) })
        and schedule.fits_tonight(wave, found, rules)
    }
  }

  turns.take_over(@systems.target, turn)
  lines = @settle_leftovers(turn) else @read_lines(turn)
  nights = schedule.make(groups.find(lines), rules)
  outcomes = @move_groups(nights.waves[0].groups, rules, turn)
  if outcomes.count(outcome => outcome is :moved) < nights.waves[0].groups.size {
    @worsen(:incomplete)
  }

  // A killed run's last freeze may have arrived after this run looked, and be why a group failed.
  // A run that has taken over sees to that itself.
  if @verdict is not :unsettled
      and outcomes.any(outcome => outcome is :restored(_))
      and not outcomes.any(outcome => outcome is :left(_)) {
    _ = @settle_leftovers(turn) catch trouble {
      if trouble is not TakenOver(_) {
        @complain(:unsettled, "lines may still be frozen: {trouble}")
      }
    }
  }

  @print(report.held(nights.held) + [report.summary(outcomes, nights)])
}

// Moves the groups one at a time, and returns the outcomes of those that it tried.
fn Run.move_groups(edit self, wave: [Group], rules: Rules, turn: Turn) -> List<Outcome> {
  // Each group is tried at most once, under tonight's date and by tonight's table of plans.
  claim before Systems.move_in_turn(_, numbers, move, plans, held) {
    wave.get(Systems.move_in_turn.calls.size) is some(group)
      and numbers == group.lines.map(line => line.number)
      and move.night == rules.night
      and identical(plans, rules.plans)
      and held == turn
  }

  sockets.receive_signals(stop_signals, signals => {
    var outcomes = List<Outcome>()
    for group in wave {
      // Nobody else is taken out of service while a system is failing, or with no record of it.
      if @verdict is :unsettled or @is_report_lost { break }
      if @was_signaled or signals.next(wait: 0s) is not none {
        @complain(:incomplete, "stopped by a signal")
        break
      }

      numbers = group.numbers()
      move = Move { night: rules.night, token: uuid.v4(Random.bytes(16)) }
      outcome = @systems.move_in_turn(numbers, move, rules.plans, turn)
      @report_outcome(numbers, outcome)
      outcomes.push(outcome)
      if outcome is :left(_) { break }
    }

    outcomes
  })
}

fn Run.report_outcome(edit self, numbers: [Id], outcome: Outcome) {
  claim if old @verdict is :unsettled or outcome is :unfinished(_) { @verdict is :unsettled }

  if outcome is :unfinished(_) { @worsen(:unsettled) }
  @print([report.outcome(numbers, outcome)])
}

// This writes at once, so that a closed pipe can't end the program in the middle of a later move.
fn Run.print(edit self, lines: [Text]) {
  if @is_report_lost { return }
  io.write_stdout(report.printable(lines)) catch e {
    @is_report_lost = true
    @complain(:incomplete, "the report is incomplete: {e}")
  }
}

fn Run.complain(edit self, verdict: Verdict, message: LogLine) {
  Log.line("cutover: {message}")
  @worsen(verdict)
}

fn Run.worsen(edit self, verdict: Verdict) {
  if Int(verdict) > Int(@verdict) { @verdict = verdict }
}
