// These tests run the real main against fakes of both systems, on a simulated network and clock.
import server/scenarios {
  Behavior, CommandResult, Peers, peer_address, run_command, set_peer, set_peer_behavior,
}
import ./fakes

with scenarios, Peers = fakes.small_company()

fn with_systems(scene: fn()) {
  variables: [Str] = ["OLD_URL={peer_address("old")}", "OLD_TOKEN=old-token"]
  scenarios.run(main, autostart: false, settings: variables, scene)
}

test "groups are found across pages" {
  with_systems(() => {
    expect run_command("") == CommandResult { stdout: "+1 +2 +3\n+4\n+5\n" }
  })
}

test "a list of lines that never moves on is refused" {
  with_systems(() => {
    page = `{"lines": [{"number": "+1", "state": "active", "plan": "talk", "payer": "ann"}]}`
    set_peer_behavior("old", Behavior { body: page })
    result = run_command("")
    expect result.exit_code == 2 and result.stderr.contains("aren't in the order")
  })
}

test "an old system that's down is reported" {
  with_systems(() => {
    set_peer("old", :down)
    result = run_command("")
    expect result.exit_code == 2 and result.stdout == ""
  })
}
