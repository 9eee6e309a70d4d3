// These tests move the family of +1 to +3, with a main of their own.
import io
import time
import uuid
import server/scenarios { Behavior, Peers, run_command, set_peer, set_peer_behavior }
import ./fakes { Units }

with scenarios, Peers = fakes.small_company()

const turn_token = uuid.Uuid { high: 1, low: 2 }

fn move_family() -> u8 {
  {
    systems = Systems { source: old_system.connect(), target: new_system.connect() }
    move = Move { night: time.date(Clock.now()), token: uuid.v4(Random.bytes(16)) }
    turn = Turn { token: turn_token }
    io.write_stdout(
      match systems.move_in_turn(["+1", "+2", "+3"], move, plans.parse(fakes.plan_table), turn) {
        :moved => "moved"
        :restored(reason) => "restored: {reason}"
        :left(reason) => "left: {reason}"
        :unfinished(reason) => "unfinished: {reason}"
      }
    )
  } catch e {
    return io.report(1, "{e}")
  }

  0
}

fn with_systems(scene: fn()) {
  Peers.add_empty_import("turn_{turn_token}")
  variables = fakes.variables()
  scenarios.run(
    move_family,
    autostart: false,
    settings: variables.map(each_one => each_one[..]),
    scene,
  )
}

fn outcome() -> Text { run_command("").stdout }

fn is_restored() -> Bool {
  Peers.whereabouts() == "OOOOO" and Peers.inactive_imports() == 0
}

test "a group is moved" {
  with_systems(() => {
    expect outcome() == "moved" and Peers.whereabouts() == "NNNOO"
  })
}

test "a refusal at any step restores the whole group" {
  with_systems(() => {
    Peers.refused = [
      each(
        "freeze +1",
        "freeze +3",
        "GET payer",
        "GET allowance",
        "create +1",
        "read copies",
        "activate",
      ),
    ]
    expect outcome().starts_with("restored: can't") and is_restored()
  })
}

test "copies that were stored wrongly are never activated" {
  with_systems(() => {
    Peers.loses_a_second = true
    expect outcome() == "restored: the new system's copies differ from those that were sent"
    expect is_restored()
  })
}

test "a plan that became obsolete after the group was found restores it" {
  with_systems(() => {
    Peers.lines[2].plan = "pager"
    expect outcome() == "restored: no new plan for pager" and is_restored()
  })
}

// Puts +1 on an allowance of its own, so that the family has two allowances as well as two payers.
fn add_second_allowance() {
  Peers.lines[0].allowance = "extra"
  Peers.pools["extra"] = Units { minutes: 30, kilobytes: -4 }
}

test "each of a group's allowances carries over, once" {
  with_systems(() => {
    add_second_allowance()
    expect outcome() == "moved" and Peers.live_pool_names() == ["extra", "family"]
  })
}

test "a shared balance that was stored wrongly is never activated" {
  with_systems(() => {
    Peers.loses_a_shared_byte = true
    expect outcome() == "restored: the new system's copies differ from those that were sent"
    expect is_restored()
  })
}

test "what's used while the group is being frozen isn't carried over" {
  with_systems(() => {
    Peers.is_in_use = true
    expect outcome() == "moved" and Peers.pools["family"].minutes < 500
  })
}

test "a line that joined any payer or allowance after the group was found restores it" {
  with_systems(() => {
    add_second_allowance()
    member = Peers.lines[each(0..3)]
    if each(true, false) {
      Peers.lines[4].payer = member.payer
    } else {
      Peers.lines[4].allowance = member.allowance
    }

    expect outcome() == "restored: +5 has joined the group" and is_restored()
  })
}

test "a balance that the new system can't hold restores the group" {
  with_systems(() => {
    Peers.lines[1].remaining.kilobytes = 1 << 53
    expect outcome().starts_with("restored: can't freeze +2") and is_restored()
  })
}

test "the lines go back in service even if the new system is down" {
  with_systems(() => {
    set_peer("new", each(:down, :stall))
    expect outcome().contains("the lines are back in service") and is_restored()
  })
}

test "the lines stay frozen while nobody knows whether the copies are active" {
  with_systems(() => {
    Peers.refused = ["activate", "discard"]
    expect outcome().starts_with("unfinished") and Peers.whereabouts() == "fffOO"
  })
}

test "the lines stay frozen if someone else has activated their copies" {
  with_systems(() => {
    Peers.activates_early = true
    Peers.refused = ["read copies"]
    expect outcome().contains("someone else activated") and Peers.whereabouts() == "nnnOO"
  })
}

test "a group is only called restored if this run still has its turn" {
  with_systems(() => {
    Peers.refused = ["GET imports"]
    expect outcome().contains("the attempt was undone, but can't list") and is_restored()

    Peers.refused = []
    Peers.end_turn("turn_{turn_token}")
    expect outcome() == "left: another run has taken over" and is_restored()
  })
}

test "one line that can't be thawed or retired doesn't hold up the others" {
  with_systems(() => {
    is_activated = each(true, false)
    Peers.refused = if is_activated { ["retire +1"] } else { ["activate", "thaw +1"] }
    expect outcome().starts_with("unfinished")
    expect Peers.whereabouts() == if is_activated { "nNNOO" } else { "fOOOO" }
  })
}

test "whatever fails, the outcome is true" {
  with_systems(() => {
    reported = simulate(outcome)
    if reported == "moved" { expect Peers.whereabouts() == "NNNOO" }
    if reported.starts_with("restored") { expect is_restored() }
  })
}
