// These tests run the real main against fakes of both systems, on a simulated network and clock.
import server/scenarios {
  Behavior, CommandResult, Peers, peer_address, run_command, set_peer, set_peer_behavior,
  write_file,
}
import ./fakes { plan_table }

with scenarios, Peers = fakes.small_company()

fn with_systems(scene: fn()) {
  variables = fakes.variables()
  scenarios.run(
    main,
    autostart: false,
    settings: variables.map(variable => variable[..]),
    files: [("plans.csv", plan_table)],
    scene,
  )
}

fn arguments(command: Str, wave_size: Int = 4, night: Str = "2027-03-01") -> Text {
  "{command} --night {night} --wave-size {wave_size} --plans plans.csv"
}

// The result of a command that prints these lines.
fn printed(exit_code: Int, lines: [Str]) -> CommandResult {
  CommandResult { exit_code, stdout: lines.map(line => "{line}\n").join("") }
}

// ## Planning

test "the plan lists each wave" {
  with_systems(() => {
    expect run_command(arguments("plan")) == printed(0, [
      "wave 1 (tonight): 2 groups, 4 lines",
      "  +1 +2 +3",
      "  +4",
      "wave 2: 1 group, 1 line",
      "  +5",
    ])
  })
}

test "the plan names the groups that are held, and the plans that block them" {
  with_systems(() => {
    expect run_command(arguments("plan", wave_size: 2)).stdout
      .ends_with("held +1 +2 +3: its 3 lines don't fit in a wave\n")

    write_file("plans.csv", "old_plan,new_plan\n")
    expect run_command(arguments("plan")) == printed(0, [
      "wave 1 (tonight): 0 groups, 0 lines",
      "held +1 +2 +3: no new plan for surf, talk",
      "held +4: no new plan for talk",
      "held +5: no new plan for surf",
      "obsolete plan surf blocks 2 groups, 4 lines",
      "obsolete plan talk blocks 2 groups, 4 lines",
    ])
  })
}

test "a bad option or table of plans is refused" {
  with_systems(() => {
    expect run_command(arguments("plan", wave_size: 0)).exit_code == 2
    expect run_command(arguments("plan", night: "2027-02-30")).exit_code == 2

    write_file("plans.csv", plan_table + "talk,Plus\n")
    expect run_command(arguments("plan")) == CommandResult {
      exit_code: 2,
      stderr: "cutover: can't read the plans: the plan talk is listed twice\n",
    }
  })
}

test "a list of lines that never moves on is refused" {
  with_systems(() => {
    page = `{"lines": [{"number": "+1", "state": "active", "plan": "talk", "payer": "ann"}]}`
    set_peer_behavior("old", Behavior { body: page })
    result = run_command(arguments("plan"))
    expect result.exit_code == 2 and result.stderr.contains("aren't in the order")
  })
}

test "an old system that's down is reported" {
  with_systems(() => {
    set_peer("old", :down)
    result = run_command(arguments("plan"))
    expect result.exit_code == 2 and result.stdout == ""
  })
}
