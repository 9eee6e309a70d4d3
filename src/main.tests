// These tests run the real main against fakes of both systems, on a simulated network and clock.
import tasks
import server/scenarios {
  Behavior, CommandResult, Peers, peer_address, run_command, set_peer, set_peer_behavior,
  start_command, wait, write_file,
}
import ./fakes { OldRecord, Stage, Units, plan_table }

with scenarios, Peers = fakes.small_company()

fn with_systems(scene: fn()) {
  variables = fakes.variables()
  scenarios.run(
    main,
    autostart: false,
    settings: variables.map(variable => variable[..]),
    files: [("plans.csv", plan_table)],
    scene,
  )
}

fn arguments(
  command: Str,
  wave_size: Int = 4,
  night: Str = "2027-03-01",
  plans: Str = "plans.csv",
) -> Text {
  "{command} --night {night} --wave-size {wave_size} --plans {plans}"
}

// The result of a command that prints these lines.
fn printed(exit_code: Int, lines: [Str]) -> CommandResult {
  CommandResult { exit_code, stdout: lines.map(line => "{line}\n").join("") }
}

// ## Planning

test "the plan lists each wave" {
  with_systems(() => {
    expect run_command(arguments("plan")) == printed(0, [
      "wave 1 (tonight): 2 groups, 4 lines",
      "  +1 +2 +3",
      "  +4",
      "wave 2: 1 group, 1 line",
      "  +5",
    ])
  })
}

test "the plan names the groups that are held, and the plans that block them" {
  with_systems(() => {
    expect run_command(arguments("plan", wave_size: 2)).stdout
      .ends_with("held +1 +2 +3: its 3 lines don't fit in a wave\n")

    write_file("plans.csv", "old_plan,new_plan\n")
    expect run_command(arguments("plan")) == printed(0, [
      "wave 1 (tonight): 0 groups, 0 lines",
      "held +1 +2 +3: no new plan for surf, talk",
      "held +4: no new plan for talk",
      "held +5: no new plan for surf",
      "obsolete plan surf blocks 2 groups, 4 lines",
      "obsolete plan talk blocks 2 groups, 4 lines",
    ])
  })
}

test "an obsolete plan is named even if its group is held for another reason too" {
  with_systems(() => {
    Peers.lines[0].plan = "pager"
    Peers.lines[1].state = "frozen"
    expect run_command(arguments("plan")).stdout.lines().last_items(2) == [
      "held +1 +2 +3: some of its lines are frozen or have already moved; no new plan for pager",
      "obsolete plan pager blocks 1 group, 3 lines",
    ]
  })
}

test "a bad option or table of plans is refused" {
  with_systems(() => {
    expect run_command(arguments("plan", wave_size: 0)).exit_code == 2
    expect run_command(arguments("plan", night: "2027-02-30")).exit_code == 2

    write_file("plans.csv", plan_table + "talk,Plus\n")
    expect run_command(arguments("plan")) == CommandResult {
      exit_code: 2,
      stderr: "cutover: can't read the plans: the plan talk is listed twice\n",
    }
  })
}

test "a list of lines that never moves on is refused" {
  with_systems(() => {
    page = `{"lines": [{"number": "+1", "state": "active", "plan": "talk", "payer": "ann"}]}`
    set_peer_behavior("old", Behavior { body: page })
    result = run_command(arguments("plan"))
    expect result.exit_code == 2 and result.stderr.contains("aren't in the order")
  })
}

test "an old system that's down is reported" {
  with_systems(() => {
    set_peer("old", :down)
    result = run_command(arguments("plan"))
    expect result.exit_code == 2 and result.stdout == ""
  })
}

// ## Running a wave

test "each night moves one wave, however often it's run" {
  with_systems(() => {
    expect run_command(arguments("run")) == printed(0, [
      "moved +1 +2 +3",
      "moved +4",
      "groups: 2 moved, 0 restored, 0 unfinished, 1 waiting, 0 held",
    ])
    expect run_command(arguments("run"))
      == printed(0, ["groups: 0 moved, 0 restored, 0 unfinished, 1 waiting, 0 held"])
    expect Peers.whereabouts() == "NNNNO"

    expect run_command(arguments("run", night: "2027-03-02"))
      == printed(0, ["moved +5", "groups: 1 moved, 0 restored, 0 unfinished, 0 waiting, 0 held"])
    expect Peers.whereabouts() == "NNNNN"
  })
}

test "the report names what was moved, restored and blocked" {
  with_systems(() => {
    Peers.lines[0].plan = "pager"
    Peers.refused = ["create +4"]
    expect run_command(arguments("run")) == printed(1, [
      "restored +4: can't create the copies: the peer refused it: 422",
      "moved +5",
      "held +1 +2 +3: no new plan for pager",
      "obsolete plan pager blocks 1 group, 3 lines",
      "groups: 1 moved, 1 restored, 0 unfinished, 0 waiting, 1 held",
    ])
    expect Peers.whereabouts() == "OOOON"
    expect Peers.lines[..3].all(line => line.move is none)  // They were never even frozen.
  })
}

test "a group that always fails doesn't keep the others waiting" {
  with_systems(() => {
    Peers.wave_size = 3
    Peers.refused = [each("create +1", "freeze +1")]
    expect run_command(arguments("run", wave_size: 3)).exit_code == 1
    expect Peers.whereabouts() == "OOOOO"

    expect run_command(arguments("run", wave_size: 3, night: "2027-03-02")).exit_code == 0
    expect Peers.whereabouts() == "OOONN"
  })
}

test "the wave stops at a move that's unfinished" {
  with_systems(() => {
    Peers.refused = ["retire +2"]
    result = run_command(arguments("run"))
    expect result.exit_code == 3
      and result.stdout.starts_with("unfinished +1 +2 +3: can't retire +2")
    expect Peers.whereabouts() == "NnNOO"
  })
}

test "the wave stops between groups if nobody is reading the report" {
  with_systems(() => {
    process = start_command(arguments("run"))
    process.close_output()
    expect process.wait_for_exit(1m) == 1 and Peers.whereabouts() == "NNNOO"
  })
}

test "every command gives 1 if its report can't be written" {
  with_systems(() => {
    cut_short([:copied])
    process = start_command(each("recover", arguments("run")[..], arguments("plan")[..]))
    process.close_output()
    expect process.wait_for_exit(1m) == 1 and process.stderr().contains("report is incomplete")
  })
}

test "a signal stops the wave once the group in hand has moved" {
  with_systems(() => {
    set_peer_behavior("old", Behavior { path: "/freeze", response: :slow(2s) })
    process = start_command(arguments("run"))
    wait(3s)
    process.signal(each(:int, :term, :hup))
    expect process.wait_for_exit(1m) == 1 and Peers.whereabouts() == "NNNOO"
    expect process.stdout()
      == "moved +1 +2 +3\ngroups: 1 moved, 0 restored, 0 unfinished, 2 waiting, 0 held\n"
  })
}

// ## Recovering

test "a move that was activated is finished, and one that wasn't is undone" {
  with_systems(() => {
    Peers.refused = ["activate", "discard"]
    expect run_command(arguments("run")).exit_code == 3 and Peers.whereabouts() == "fffOO"
    expect run_command("recover").exit_code == 3 and Peers.whereabouts() == "fffOO"

    Peers.refused = ["retire +2"]
    expect run_command("recover")
      == printed(0, ["restored +1 +2 +3: an earlier move was cut short"])
    expect Peers.whereabouts() == "OOOOO" and Peers.inactive_imports() == 0

    expect run_command(arguments("run")).exit_code == 3 and Peers.whereabouts() == "NnNOO"
    expect run_command(arguments("run")).exit_code == 3 and Peers.whereabouts() == "NnNOO"

    Peers.refused = []
    expect run_command(arguments("run")) == printed(0, [
      "moved +1 +2 +3",
      "moved +4",
      "groups: 1 moved, 0 restored, 0 unfinished, 1 waiting, 0 held",
    ])
    expect run_command("recover") == printed(0, []) and Peers.whereabouts() == "NNNNO"
  })
}

test "copies that couldn't be discarded are discarded later" {
  with_systems(() => {
    Peers.loses_a_second = true
    Peers.refused = ["discard"]
    expect run_command(arguments("run")).exit_code == 3
    expect Peers.whereabouts() == "OOOOO" and Peers.inactive_imports() == 1

    Peers.refused = []
    expect run_command("recover").exit_code == 0 and Peers.inactive_imports() == 0
  })
}

// Cuts a move short for each of the three scattered groups.
fn cut_short(stages: [Stage]) {
  Peers.lines = fakes.scattered_lines()
  Peers.wave_size = 7
  for index, stage in stages {
    move = "2027-02-28_00000000-0000-4000-8000-00000000000{index}"
    Peers.cut_short(Peers.group_of("+{index + 1}"), move, stage)
  }
}

test "every move that was cut short is settled, at whatever stage" {
  with_systems(() => {
    stages = [each(Stage.all), each(Stage.all), each(Stage.copied, :activated)]
    cut_short(stages)
    result = run_command("recover")
    expect result.exit_code == 0 and result.stdout.lines().size == 3
    expect Peers.inactive_imports() == 0

    last_words = expect_a_true_report(result)
    for index, stage in stages {
      group = Peers.group_of("+{index + 1}")
      expect last_words.get(group) == if stage.was_activated() { "moved" } else { "restored" }
      expect Peers.are_all(group, if stage.was_activated() { "retired" } else { "active" })
    }
  })
}

test "a signal stops recovery once the group in hand is back in service" {
  with_systems(() => {
    cut_short([:copied, :copied])
    set_peer_behavior("old", Behavior { path: "/thaw", response: :slow(2s) })
    process = start_command(each("recover", arguments("run")[..]))
    wait(3s)
    process.signal(each(:int, :term, :hup))
    expect process.wait_for_exit(1m) == 3 and Peers.whereabouts() == "OfOOfOO"
    expect process.stdout().starts_with("restored +1 +4 +7")
  })
}

test "a move that can't be settled gives 3, and doesn't hold up the others" {
  with_systems(() => {
    cut_short([:copied, :activated, :partly_frozen])
    (refusal, whereabouts) =
      each(("thaw +1", "fNOONOO"), ("retire +5", "ONOOnOO"), ("thaw +3", "ONfONOO"))
    Peers.refused = [refusal]
    result = run_command(each("recover", arguments("run")[..]))
    expect result.exit_code == 3 and Peers.whereabouts() == whereabouts
    expect_a_true_report_of_a_lone_run(result)
  })
}

test "an activated move whose copies can't be read stays unfinished" {
  with_systems(() => {
    cut_short([:activated])
    Peers.refused = ["read copies"]
    expect run_command("recover").exit_code == 3 and Peers.whereabouts() == "nOOnOOn"
  })
}

test "copies whose lines were since tried again are reported without naming a group" {
  with_systems(() => {
    cut_short([:thawed])
    for edit line in Peers.lines {
      line.move = "2027-03-01_00000000-0000-4000-8000-000000000009"
    }

    expect run_command("recover") == printed(0, [
      "restored the copies of 2027-02-28_00000000-0000-4000-8000-000000000000: "
        + "an earlier move was cut short",
    ])
    expect Peers.inactive_imports() == 0
  })
}

test "a run gives 3 if it can't look for frozen lines after restoring a group" {
  with_systems(() => {
    Peers.refused = ["create +4"]
    set_peer_behavior("old", Behavior { path: "/thaw", response: :slow(10s) })
    process = start_command(arguments("run"))
    wait(1s)
    Peers.refused = ["GET lines"]
    expect process.wait_for_exit(1m) == 3 and process.stderr().contains("may still be frozen")
  })
}

test "a run settles every move before it begins its wave" {
  with_systems(() => {
    cut_short([:copied, :activated, :partly_frozen])
    expect run_command(arguments("run", wave_size: 5)).exit_code == 0
    expect Peers.whereabouts() == "NNNNNNN"
  })
}

test "a line that someone else froze is left alone, and holds its group" {
  with_systems(() => {
    Peers.lines[1].state = "frozen"
    Peers.lines[1].move = "fraud-desk"
    result = run_command(arguments("run"))
    expect result.stdout.contains("held +1 +2 +3: some of its lines are frozen")
    expect result.exit_code == 0 and Peers.whereabouts() == "OfONN"
  })
}

type Suffix = Text where not it.is_empty()

test "an import is left alone unless this command could have named it" (extra: Suffix) {
  with_systems(() => {
    token = "3f2b8c1e-5a47-4d09-9b6e-0c7d2a91e854"
    names = ["turn_", "2027-03-01_"].flat_map(prefix => [
      "{prefix}",
      "{prefix}{extra}",
      "{prefix}{token.upper_ascii()}",
      "{prefix}{token}{extra}",
      "{extra}{prefix}{token}",
    ])

    for name in names { Peers.add_empty_import(name) }
    expect run_command(each("recover", arguments("run")[..])).exit_code == 0
    for name in names { expect Peers.is_inactive(name) }
  })
}

test "someone else's import isn't taken for a run's turn" {
  with_systems(() => {
    Peers.add_empty_import("turn_of_year_offer")
    expect run_command(arguments("run")).exit_code == 0 and Peers.is_inactive("turn_of_year_offer")
  })
}

test "nothing is frozen if the new system is down from the start" {
  with_systems(() => {
    set_peer("new", each(:down, :status(401)))
    expect run_command(arguments("run")).exit_code == 2
    expect Peers.lines.all(line => line.move is none)
  })
}

test "nothing is frozen by a run that can't take its turn" {
  with_systems(() => {
    // This run can't end its turn, which does no harm by itself.
    Peers.refused = ["POST turn"]
    expect run_command(arguments("run", wave_size: 1)).exit_code == 0 and Peers.open_turns() == 1

    Peers.refused = [each("PUT turn", "POST turn", "GET imports")]
    expect run_command(arguments("run")).exit_code == 2
    expect Peers.lines[..3].all(line => line.move is none)
  })
}

test "a killed run's freeze that arrives during the next run is undone" {
  with_systems(() => {
    set_peer_behavior("old", Behavior { path: "/freeze", response: :slow(10s) })
    killed = start_command(arguments("run"))
    wait(1s)
    killed.signal(:kill)

    result = run_command(arguments("run"))
    expect result.stdout.contains("restored +1 +2 +3: an earlier move was cut short")
    expect result.exit_code == 1 and Peers.whereabouts() == "OOONO"
  })
}

test "a group that's activated while recovery reads the list is finished in full" {
  with_systems(() => {
    Peers.lines = fakes.scattered_lines()
    Peers.refused = ["retire +1", "retire +4", "retire +7"]

    // Recovery reads the page with +1 before the move begins, and the others once it has ended.
    Peers.page_delay = 10s
    recovery = start_command("recover")
    wait(1s)
    Peers.page_delay = 0s
    expect run_command(arguments("run")).exit_code == 3 and Peers.whereabouts() == "nOOnOOn"
    Peers.refused = []

    expect recovery.wait_for_exit(1m) == 0 and recovery.stdout() == "moved +1 +4 +7\n"
    expect Peers.whereabouts() == "NOONOON"
  })
}

test "a run that's been overtaken stops, and doesn't call a group restored that has moved" {
  with_systems(() => {
    // By the time this run's first freeze arrives, the next run has moved the family.
    set_peer_behavior("old", Behavior { path: "/freeze", response: :slow(10s) })
    overtaken = start_command(arguments("run"))
    wait(1s)
    set_peer("old", :ok)
    expect run_command(arguments("run", wave_size: 3)).exit_code == 0

    expect overtaken.wait_for_exit(1m) == 1 and Peers.whereabouts() == "NNNOO"
    expect overtaken.stdout().lines() == [
      "left +1 +2 +3: another run has taken over",
      "groups: 0 moved, 0 restored, 0 unfinished, 3 waiting, 0 held",
    ]
  })
}

test "a run that's overtaken while it reads the list doesn't spoil the later run's wave" {
  with_systems(() => {
    // The first run gets its list just before the second begins to freeze, or while it does.
    set_peer_behavior("old", Behavior { path: "/freeze", response: :slow(10s) })
    Peers.page_delay = each(2s, 15s)
    overtaken = start_command(arguments("run"))
    wait(1s)
    Peers.page_delay = 2s
    expect run_command(arguments("run")).exit_code == 0 and Peers.whereabouts() == "NNNNO"
    expect overtaken.wait_for_exit(1m) == 2 and overtaken.stdout() == ""
  })
}

test "a run that's overtaken while it recovers doesn't call a group restored that has moved" {
  with_systems(() => {
    cut_short([:copied])
    set_peer_behavior("old", Behavior { path: "/thaw", response: :slow(10s) })
    overtaken = start_command(arguments("run", wave_size: 7))
    wait(1s)
    set_peer("old", :ok)
    expect run_command(arguments("run", wave_size: 7)).exit_code == 0

    exit_code = overtaken.wait_for_exit(1m)
    expect overtaken.stdout() == "left +1 +4 +7: another run has taken over\n"
    expect exit_code == 2 and Peers.whereabouts() == "NNNNNNN"
  })
}

test "a run that's overtaken during its last recovery doesn't undo the later run's move" {
  with_systems(() => {
    Peers.refused = ["create +1"]
    set_peer_behavior("old", Behavior { path: "/thaw", response: :slow(1s) })
    overtaken = start_command(arguments("run", wave_size: 3))
    wait(1s)
    Peers.page_delay = 10s
    wait(4s)

    // The first run's next page has +4 frozen by the second, which can't move the family.
    Peers.page_delay = 0s
    set_peer_behavior("old", Behavior { path: "/payer", response: :slow(20s) })
    expect run_command(run_with(:talk_only)).exit_code == 0
    expect overtaken.wait_for_exit(1m) == 1 and Peers.whereabouts() == "OOONO"
  })
}

// ## Failures and races
// The fakes check at every call that nobody is active twice, left behind or given the wrong
// balance.

// Checks each line that calls a group moved or restored. Returns the last word on each group.
fn expect_a_true_report(result: CommandResult) -> Map<List<Text>, Text> {
  var last_words = Map<List<Text>, Text>()
  for line in result.stdout.lines() {
    (word, some(rest)) = line.cut(':').0.cut(' ') else continue
    if word is not "moved" | "restored" or rest.starts_with("the copies of") { continue }

    numbers = rest.words().map(number => Text(number))
    expect numbers == Peers.group_of(numbers[0])
    if word == "moved" { expect Peers.are_all(numbers, "retired") }
    if word == "restored" { expect Peers.was_restored(numbers) }
    last_words[numbers] = word
  }

  last_words
}

// With no other run at work, a group that was restored has to be still in service.
fn expect_a_true_report_of_a_lone_run(result: CommandResult) {
  for numbers, word in expect_a_true_report(result) {
    if word == "restored" { expect Peers.are_all(numbers, "active") }
  }
}

// Does what an operator would do once the trouble is over.
fn expect_the_wave_can_be_finished() {
  recovery = run_command("recover")
  expect recovery.exit_code == 0
  expect_a_true_report_of_a_lone_run(recovery)
  expect Peers.whereabouts() is "OOOOO" | "NNNOO" | "OOONO" | "NNNNO"
  expect Peers.inactive_imports() == 0

  expect run_command(arguments("run")).exit_code == 0 and Peers.whereabouts() == "NNNNO"
  expect Peers.open_turns() == 0
}

test "whatever fails, each group ends up wholly moved or wholly restored" {
  set_time_limit(120s)
  with_systems(() => {
    result = simulate(() => run_command(arguments("run")))
    expect_a_true_report_of_a_lone_run(result)
    if result.exit_code == 0 { expect Peers.whereabouts() == "NNNNO" }
    expect_the_wave_can_be_finished()
  })
}

test "whatever fails while a group is being restored or recovered, it can be settled" {
  set_time_limit(120s)
  with_systems(() => {
    Peers.refused = ["activate"]
    (run, recovery) = simulate(() => {
      (run_command(arguments("run", wave_size: 3)), run_command("recover"))
    })

    for result in [run, recovery] { expect_a_true_report_of_a_lone_run(result) }
    Peers.refused = []
    expect_the_wave_can_be_finished()
  })
}

test "runs that overlap on unreliable systems keep the rules" (head_start_ms: u8, is_flaky: Bool) {
  set_time_limit(120s)
  with_systems(() => {
    for peer in ["old", "new"] {
      set_peer(peer, if is_flaky { :flaky(40) } else { :slow(10ms) })
    }

    results = tasks.map_index(3, index => {
      wait(1ms * head_start_ms * index)
      run_command(if index == 2 { "recover" } else { arguments("run") })
    })

    for peer in ["old", "new"] { set_peer(peer, :ok) }
    wait(1m)  // Late calls arrive in this time.
    for result in results { _ = expect_a_true_report(result) }
    expect_the_wave_can_be_finished()
  })
}

test "whenever a signal comes, the group in hand is finished and reported, and no other is begun" {
  with_systems(() => {
    cut_short([:copied, :activated])
    for peer in ["old", "new"] { set_peer(peer, :slow(10ms), optional: true) }
    process = start_command(each("recover", arguments("run", wave_size: 7)[..]))
    wait(20ms * each(1..30))
    already_printed = process.stdout().lines().size
    process.signal(:term)
    exit_code = process.wait_for_exit(1m) else panic("it never ended")
    wait(1m)  // Late calls arrive in this time.

    outcomes = process.stdout().lines().filter(line => line.cut(' ').0 is not "held" | "groups:")
    expect outcomes.size <= already_printed + 1
    last_words = expect_a_true_report(CommandResult { exit_code, stdout: process.stdout() })
    for (number, at_first) in [("+1", "frozen"), ("+2", "frozen"), ("+3", "active")] {
      group = Peers.group_of(number)
      expect Peers.are_all(group, match last_words.get(group) {
        some(word) => if word == "moved" { "retired" } else { "active" }
        none => at_first
      })
    }

    if exit_code <= 1 { expect Peers.lines.all(line => line.state != "frozen") }
  })
}

// The whole table of plans, and two that have no plan in common.
table PlanTable | text: Str {
  whole         | plan_table
  talk_only     | "old_plan,new_plan\ntalk,Basic\n"
  surf_only     | "old_plan,new_plan\nsurf,Plus\n"
}

fn run_with(plans: PlanTable) -> Text {
  write_file("{plans.name}.csv", plans.text)
  arguments("run", wave_size: Peers.wave_size, plans: "{plans.name}.csv")
}

test "runs with different tables share the night's limit, however far apart they start" {
  with_systems(() => {
    // +4 can only move by the first table, and +5 by the second. There's room for one of them.
    Peers.wave_size = 1
    commands = [run_with(:talk_only), run_with(:surf_only)]
    for peer in ["old", "new"] { set_peer(peer, :slow(10ms)) }
    head_start = 5ms * each(0..40)
    results = tasks.map_index(2, index => {
      wait(head_start * index)
      run_command(commands[index])
    })

    for result in results { _ = expect_a_true_report(result) }
    expect Peers.whereabouts() is "OOONO" | "OOOON"
  })
}

// ## Generated companies

type Few = Int where 0 <= it < 6
type Plan = talk | surf | pager
data Subscriber { payer: Few, allowance: Few?, plan: Plan, minutes: i16 }
type Company = List<Subscriber> where it.size <= 8
type Limit = Int where 1 <= it <= 4

data Attempt { plans: PlanTable, start_ms: u8, lifetime_ms: u8? }
type Attempts = List<Attempt> where it.size <= 3

fn set_company(company: [Subscriber]) {
  Peers.lines = []
  for index, member in company {
    allowance = member.allowance.map(id => "pool {id}")
    if allowance is some(id) {
      Peers.pools[id] = Units { minutes: index, kilobytes: -index }
    }

    Peers.lines.push(OldRecord {
      number: "+{index + 1}",
      payer: "payer {member.payer}",
      plan: member.plan.name,
      allowance,
      remaining: Units { minutes: member.minutes, kilobytes: index },
    })
  }
}

// Starts a run, and kills it if it has a lifetime.
fn carry_out_attempt(attempt: Attempt) -> CommandResult {
  wait(1ms * attempt.start_ms)
  process = start_command(run_with(attempt.plans))
  if attempt.lifetime_ms is some(lifetime) {
    wait(1ms * lifetime)
    process.signal(:kill)
  }

  exit_code = process.wait_for_exit(24h) else panic("the run never ended")
  CommandResult { exit_code, stdout: process.stdout() }
}

fn can_move(number: Str) -> Bool {
  group = Peers.group_of(number)
  group.size <= Peers.wave_size
    and not Peers.lines.any(line => group.has(line.number) and line.plan == "pager")
}

test "after any first night, just the groups that can move end up moved" (
  company: Company,
  limit: Limit,
  attempts: Attempts,
  is_flaky: Bool,
) {
  set_time_limit(120s)
  with_systems(() => {
    set_company(company)
    Peers.wave_size = limit
    Peers.is_in_use = true
    for peer in ["old", "new"] {
      set_peer(peer, if is_flaky { :flaky(20) } else { :slow(5ms) }, optional: true)
    }

    results = tasks.map(attempts, attempt => carry_out_attempt(attempt))
    for peer in ["old", "new"] { set_peer(peer, :ok) }
    wait(1m)  // Late calls arrive in this time.

    recovery = run_command("recover")
    expect recovery.exit_code == 0 and Peers.inactive_imports() == 0
    expect Peers.lines.all(line => line.state != "frozen")
    expect_a_true_report_of_a_lone_run(recovery)
    for result in results { _ = expect_a_true_report(result) }

    // Each later night moves somebody, and names all whom it moved, until nobody else can move.
    for day in 10..20 {
      waiting = Peers.lines.filter(line => line.state == "active").map(line => line.number)
      result = run_command(arguments("run", wave_size: limit, night: "2027-03-{day}"))
      named = expect_a_true_report(result).keys().flat_map(numbers => numbers).sorted()
      expect result.exit_code == 0
      expect named == waiting.filter(number => Peers.are_all([number], "retired"))
      if named.is_empty() { break }
    }

    for line in Peers.lines { expect (line.state == "retired") == can_move(line.number) }
  })
}

test "the report counts all that each obsolete plan blocks" (
  company: Company,
  limit: Limit,
  frozen: List<Few>,
) {
  with_systems(() => {
    set_company(company)
    for index in frozen {
      if index < company.size { Peers.lines[index].state = "frozen" }
    }

    write_file("plans.csv", PlanTable.talk_only.text)
    var expected = List<Text>()
    for plan in ["pager", "surf"] {
      on_it = Peers.lines.filter(line => line.plan == plan)
      blocked = Set.of(on_it.map(line => Peers.group_of(line.number))).keys()
      if blocked.is_empty() { continue }
      groups_text = blocked.size.with_noun("group", "groups")
      lines_text = blocked.sum(group => group.size).with_noun("line", "lines")
      expected.push("obsolete plan {plan} blocks {groups_text}, {lines_text}")
    }

    said = run_command(arguments("plan", wave_size: limit)).stdout
    counts = said.lines().filter(line => line.starts_with("obsolete"))
    expect counts.sorted().join("\n") == expected.join("\n")
  })
}
