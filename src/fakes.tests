// The two record systems, written from API.md. They share no types with the program, and they check
// the rules of NOTES.md after every call.
import json { Json }
import server/scenarios { FakeResponse, PeerRequest, Peers, peer_address }

pub data Units is Json { minutes: Int, kilobytes: Int }

pub data OldRecord is Json {
  number: Text,
  payer: Text,
  plan: Text = "talk",
  allowance: Text? = none,
  remaining: Units = Units { minutes: 7, kilobytes: 3 },
  state: Text = "active",
  move: Text? = none,
}

data SmallUnits is Json { seconds: Int, bytes: Int }

data NewRecord is Json {
  number: Text,
  payer: Text,
  plan: Text,
  allowance: Text?,
  remaining: SmallUnits,
}

data NewPool is Json { id: Text, remaining: SmallUnits }

data Import is Json {
  lines: List<NewRecord> = [],
  allowances: List<NewPool> = [],
  state: Text = "inactive",
}

pub shared type Systems {
  pub lines: List<OldRecord>,
  pub pools: Map<Text, Units>,
  pub wave_size: Int = 4,                 // the most lines that may move in a night
  pub refused: List<Text> = [],           // the `summary` of each call to answer with 422
  pub loses_a_second: Bool = false,       // whether the new system stores a line wrongly
  pub loses_a_shared_byte: Bool = false,  // whether it stores an allowance wrongly
  pub activates_early: Bool = false,      // whether someone activates copies once they're made
  pub is_in_use: Bool = false,            // whether the active lines use minutes between calls
  pub page_delay: Duration = 0s,          // how long a page of the list takes to come back
  thawed: Set<(Text, Text)> = Set(),      // numbers and moves
  put_back: Set<(Text, Text)> = Set(),    // those of them whose line hadn't moved at the time
  imports: Map<Text, Import> = Map(),
}

// Has a family, +1 to +3, that's joined by a payer and an allowance, and two lines on their own.
pub fn small_company() -> Systems {
  Systems {
    lines: [
      OldRecord { number: "+1", payer: "ann" },
      OldRecord { number: "+2", payer: "ann", allowance: "family" },
      OldRecord { number: "+3", payer: "bob & co/..", allowance: "family", plan: "surf" },
      OldRecord { number: "+4", payer: "cy", remaining: Units { minutes: -2, kilobytes: 1 << 52 } },
      OldRecord { number: "+5", payer: "di", plan: "surf" },
    ],
    pools: Map.of_pairs([("family", Units { minutes: 500, kilobytes: 1_000_001 })]),
  }
}

// Has three groups whose lines alternate, so that each is spread over several pages of the list.
pub fn scattered_lines() -> List<OldRecord> {
  List.filled_by(7, i => OldRecord { number: "+{i + 1}", payer: ["ann", "bob", "cy"][i % 3] })
}

pub const plan_table = "old_plan,new_plan\ntalk,Basic\nsurf,Plus\n"

pub fn variables() -> List<Text> {
  [
    "OLD_URL={peer_address("old")}",
    "OLD_TOKEN=old-token",
    "NEW_URL={peer_address("new")}",
    "NEW_TOKEN=new-token",
  ]
}

pub Systems is Peers {
  fn respond(edit self, request: PeerRequest) -> FakeResponse {
    if request.header("authorization") != "Bearer {request.peer}-token" { return status(401) }

    if @refused.has(summary(request)) { return status(422) }

    if @is_in_use { @use_minutes() }

    response = if request.peer == "old" {
      @respond_as_old(request)
    } else {
      @respond_as_new(request)
    }

    @check_rules()
    response
  }
}

fn is_turn(name: Str) -> Bool { name.starts_with("turn_") }

fn summary(request: PeerRequest) -> Text {
  match request.route {
    [method, "imports", name, ..] if is_turn(name) => "{method} turn"
    ["POST", action] => "{action} {request.text_at("number")}"
    ["POST", "imports", _, action] => action
    ["PUT", "imports", _] => "create {sent_import(request).lines[0].number}"
    ["GET", "imports", _] => "read copies"
    else => request.route.first_items(2).join(" ")
  }
}

fn status(code: Int) -> FakeResponse { FakeResponse { status: code } }

// ## The old system

data Page is Json { lines: List<OldRecord> }
data Members is Json { lines: List<Text>, remaining: Units? = none }

const page_size = 3

fn Systems.respond_as_old(edit self, request: PeerRequest) -> FakeResponse {
  id = request.query.get("id") else ""
  body = match request.route {
    ["GET", "lines"] => {
      last_seen = request.query.get("after") else ""
      rest = @lines.filter(line => line.number > last_seen).sorted_by(line => line.number[..])
      page = Page { lines: copy rest.first_items(page_size) }
      return FakeResponse { body: json.encode(page), delay_ms: @page_delay.ms() }
    }
    ["GET", "payer"] => json.encode(Members { lines: @numbers(line => line.payer == id) })
    ["GET", "allowance"] => {
      json.encode(Members { lines: @numbers(line => line.allowance == id), remaining: @pools[id] })
    }
    ["POST", action] => return @change(action, request.text_at("number"), request.text_at("move"))
    else => return status(404)
  }

  FakeResponse { body }
}

fn Systems.use_minutes(edit self) {
  for edit line in @lines {
    if line.state != "active" { continue }
    line.remaining.minutes -= 1
    if line.allowance is some(id) { @pools[id].minutes -= 1 }
  }
}

fn Systems.numbers(self, is_wanted: fn(OldRecord) -> Bool) -> List<Text> {
  @lines.filter(is_wanted).map(line => line.number)
}

fn Systems.change(edit self, action: Str, number: Str, move: Str) -> FakeResponse {
  if action == "thaw" {
    @thawed.add((number, move))
    if @live_copies(number).is_empty() { @put_back.add((number, move)) }
  }

  edit line = @lines.first_where(each_line => each_line.number == number)
    else return status(if action == "thaw" { 200 } else { 409 })
  is_held = line.state == "frozen" and line.move == move
  match action {
    "freeze" if is_held or (line.state == "active" and not @thawed.has((number, move))) => {
      line.state = "frozen"
      line.move = move
    }
    "thaw" => if is_held or line.state == "active" {
      line.state = "active"
      line.move = move
    }
    "retire" if line.state != "active" and line.move == move => line.state = "retired"
    else => return status(409)
  }

  FakeResponse { body: json.encode(line) }
}

// ## The new system

fn Systems.respond_as_new(edit self, request: PeerRequest) -> FakeResponse {
  match request.route {
    ["GET", "imports"] => {
      inactive = @imports.keys().filter(move => @imports[move].state == "inactive")
      FakeResponse { body: json.object().put("inactive", inactive).finish() }
    }
    ["PUT", "imports", move] => {
      var sent = sent_import(request)
      if not is_turn(move) {
        if @loses_a_second { sent.lines[0].remaining.seconds -= 1 }
        if @loses_a_shared_byte { sent.allowances[0].remaining.bytes -= 1 }
        if @activates_early { sent.state = "active" }
      }

      status(if @imports.get_or_insert(move, sent).state == "discarded" { 409 } else { 201 })
    }
    ["GET", "imports", move] => {
      stored = @imports.get(move) else return status(404)
      FakeResponse { body: json.encode(Import { ..stored, lines: stored.lines.reversed() }) }
    }
    ["POST", "imports", move, "activate"] if @imports.has(move) => @decide(move, "active")
    ["POST", "imports", move, "discard"] => @decide(move, "discarded")
    else => status(404)
  }
}

fn sent_import(request: PeerRequest) -> Import {
  json.decode<Import>(request.body) catch e { panic("a bad import: {e}") }
}

fn Systems.decide(edit self, move: Str, state: Str) -> FakeResponse {
  edit stored = @imports.get_or_insert(move, Import {})
  if stored.state == "inactive" { stored.state = state }
  FakeResponse { body: json.object().put("state", stored.state).finish() }
}

// ## Moves that were cut short

pub type Stage = partly_frozen | copied | partly_thawed | thawed | activated | partly_retired

pub fn Stage.was_activated(self) -> Bool { self is :activated | :partly_retired }

// Leaves things as a run would that was killed at this stage of moving a group with no allowance.
pub fn Systems.cut_short(edit self, numbers: [Text], move: Str, stage: Stage) {
  for number in numbers.first_items(if stage is :partly_frozen { 1 } else { numbers.size }) {
    _ = @change("freeze", number, move)
  }

  if stage is :partly_frozen { return }
  @imports[move] = Import {
    lines: @lines.filter(line => numbers.has(line.number)).map(line => copy_of(line)),
    state: if stage.was_activated() { "active" } else { "inactive" },
  }

  match stage {
    :partly_thawed => _ = @change("thaw", numbers[0], move)
    :thawed => for number in numbers { _ = @change("thaw", number, move) }
    :partly_retired => _ = @change("retire", numbers[0], move)
    else => {}
  }
}

// ## The rules

fn Systems.imports_in(self, state: Str) -> List<Import> {
  @imports.values().filter(stored => stored.state == state)
}

fn Systems.live_copies(self, number: Str) -> List<NewRecord> {
  @imports_in("active").flat_map(stored => stored.lines.filter(line => line.number == number))
}

fn in_small_units(units: Units) -> SmallUnits {
  SmallUnits { seconds: units.minutes * 60, bytes: units.kilobytes * 1024 }
}

fn copy_of(line: OldRecord) -> NewRecord {
  NewRecord {
    number: line.number,
    payer: line.payer,
    plan: if line.plan == "talk" { "Basic" } else { "Plus" },
    allowance: line.allowance,
    remaining: in_small_units(line.remaining),
  }
}

fn are_linked(a: OldRecord, b: OldRecord) -> Bool {
  a.payer == b.payer or (a.allowance is not none and a.allowance == b.allowance)
}

// A move's name begins with its night.
fn Systems.lines_moved_by_night(self) -> Map<Text, Int> {
  var counts = Map<Text, Int>()
  for move, stored in @imports {
    if stored.state == "active" {
      counts.get_or_insert(move.cut('_').0, 0) += stored.lines.size
    }
  }

  counts
}

fn Systems.check_rules(self) {
  for _, count in @lines_moved_by_night() { expect count <= @wave_size }

  live_pools = @imports_in("active").flat_map(stored => stored.allowances)
  for pool in live_pools {
    // No allowance goes ahead of its lines.
    expect @lines.any(line => line.allowance == pool.id and line.state != "active")
  }

  for line in @lines {
    copies = @live_copies(line.number)
    if copies.is_empty() {
      expect line.state != "retired"  // Nobody is lost.
      continue
    }

    expect line.state != "active"  // Nobody is active in both.
    expect line.plan is "talk" | "surf"
    expect copies == [copy_of(line)]

    for other in @lines {
      if are_linked(line, other) {
        expect not @live_copies(other.number).is_empty()  // Nobody is left behind.
      }
    }

    if line.allowance is some(id) {
      expect live_pools.filter(pool => pool.id == id)
        == [NewPool { id, remaining: in_small_units(@pools[id]) }]
    }
  }
}

// ## What tests can ask

// The numbers of everyone who can be reached from this line, found the slow way.
pub fn Systems.group_of(self, number: Str) -> List<Text> {
  var found = @lines.filter(line => line.number == number)
  for _ in @lines {
    found = @lines.filter(other => found.any(member => are_linked(member, other)))
  }

  found.map(member => member.number)
}

pub fn Systems.are_all(self, numbers: [Text], state: Str) -> Bool {
  @lines.all(line => line.state == state or not numbers.has(line.number))
}

// Whether an attempt to move this group was undone in full, before the group had moved.
pub fn Systems.was_restored(self, numbers: [Text]) -> Bool {
  @put_back.any(((number, move)) => {
    numbers.has(number)
      and @imports.get(move)?.state == "discarded"
      and not @lines.any(line => line.state == "frozen" and line.move == move)
  })
}

// Has a letter for each line, for where it's in service: O for the old system and N for the new.
// A line that's still frozen in the old system has a small letter: n if it's active in the new one,
// and f if it's out of service.
pub fn Systems.whereabouts(self) -> Text {
  @lines
    .map(line => match line.state {
      "active" => "O"
      "retired" => "N"
      else => if @live_copies(line.number).is_empty() { "f" } else { "n" }
    })
    .join("")
}

pub fn Systems.live_pool_names(self) -> List<Text> {
  @imports_in("active").flat_map(stored => stored.allowances.map(pool => pool.id)).sorted()
}

// Counts the moves whose copies are neither active nor discarded.
pub fn Systems.inactive_imports(self) -> Int {
  @imports.count((name, stored) => stored.state == "inactive" and not is_turn(name))
}

pub fn Systems.add_empty_import(edit self, name: Str) { @imports[name] = Import {} }

pub fn Systems.is_inactive(self, name: Str) -> Bool { @imports[name].state == "inactive" }

pub fn Systems.end_turn(edit self, name: Str) { _ = @decide(name, "discarded") }

pub fn Systems.open_turns(self) -> Int {
  @imports.count((name, stored) => stored.state == "inactive" and is_turn(name))
}
