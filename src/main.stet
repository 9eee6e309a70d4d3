// Moves phone subscribers from the old record system to the new one. README.md says how to run it.
import cli
import client
import io
import time
import ./calls { Trouble }
import ./groups
import ./moves { Systems }
import ./new_system
import ./night { Run }
import ./old_system
import ./plans
import ./report
import ./schedule { Rules }
import ./waves { WaveSize }

// Lines are only switched by the two functions whose claims say when they may be.
claim never uses new_system.NewSystem.activate except [Systems.move_group]
claim never uses old_system.OldSystem.thaw except [Systems.move_group, Systems.recover]
claim never uses old_system.OldSystem.retire except [Systems.move_group, Systems.recover]

// Groups only move as part of a wave, and so by way of the claims on the night's limit.
claim never uses old_system.OldSystem.freeze except [Systems.move_group]
claim never uses Systems.move_group except [Systems.move_in_turn]
claim never uses Systems.move_in_turn except [Run.move_groups]
claim never uses Run.move_groups except [Run.move_wave_in_turn]

// The report only gives an outcome that a move has returned, and with all of that move's lines.
claim before report.outcome(numbers, outcome) {
  (any Systems.move_in_turn(_, tried) returned ending { tried == numbers and ending == outcome })
    or any Systems.recover(_, _) returned ending {
      ending.1 == outcome and (ending.0 == numbers or ending.0.is_empty())
    }
}

// Moves groups of linked lines from the old record system to the new one, in nightly waves.
// OLD_URL, OLD_TOKEN, NEW_URL and NEW_TOKEN say how to reach the two systems.
data Options { command: Command }

type Command =
  | plan(WaveOptions)  // list the waves and the groups that are held back, and change nothing
  | run(WaveOptions)   // recover, and then move tonight's wave
  | recover            // finish or undo the moves that were cut short

data WaveOptions {
  night: time.Date,     // the date that tonight's wave goes by
  wave_size: WaveSize,  // the most lines to move in one night
  plans: cli.File,      // a CSV file with the columns old_plan and new_plan
}

Options is cli.Cli { command as "COMMAND" }

WaveOptions is cli.Cli {
  night as "--night DATE"
  wave_size as "--wave-size N"
  plans as "--plans FILE"
}

fn read_rules(options: WaveOptions) -> Rules {
  plan_table = plans.parse(io.read_text(options.plans.path())) catch e {
    fail Trouble { reason: "can't read the plans: {e}" }
  }

  Rules { night: options.night, wave_size: options.wave_size, plans: plan_table }
}

fn show_plan(rules: Rules) -> u8 {
  claim never uses calls.write

  lines = old_system.connect().lines()
  nights = schedule.make(groups.find(lines), rules)
  text = report.printable(report.waves(nights.waves) + report.held(nights.held))
  io.write_stdout(text) catch e {
    return io.report(1, "cutover: the report is incomplete: {e}")
  }

  0
}

fn start_run() -> Run {
  Run.new(Systems { source: old_system.connect(), target: new_system.connect() })
}

fn carry_out(command: Command) -> u8 {
  claim if succeeds and command is :recover and result == 0 { night.has_recovered() }

  match command {
    :plan(options) => show_plan(read_rules(options))
    :run(options) => {
      var run = start_run()
      run.move_wave(read_rules(options))
      run.verdict.exit_code
    }
    :recover => {
      var run = start_run()
      run.recover()
      run.verdict.exit_code
    }
  }
}

fn main() -> u8 {
  options = cli.read<Options>("cutover") catch e { return cli.report(e) }
  with Http = client.new_pool(quiet: true) {
    carry_out(options.command) catch e { io.report(2, "cutover: {e}") }
  }
}
