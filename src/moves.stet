// Moves one group, or puts it back.
//
// The new system's import decides a move: it's either activated or discarded, whichever is asked
// first, and that's final. The old lines stay frozen until the answer is known, and then follow it.
import ./calls { Trouble }
import ./leftovers { Leftover }
import ./lines { Id, Move }
import ./new_system { Fate, NewSystem, Turn }
import ./old_system { OldSystem }
import ./plans { Plans }
import ./translation { Copies, OldAllowance, OldLine }
import ./turns { TakenOver }

pub data Systems { source: OldSystem, target: NewSystem }

pub type Outcome =
  | moved
  | restored(reason: Text)
  | left(reason: Text)        // It was undone, but another run may have moved the group.
  | unfinished(reason: Text)  // A later run has to settle it.

// Moves a group, or else makes sure that it has stayed.
pub fn Systems.move_in_turn(self, numbers: [Id], move: Move, plans: Plans, turn: Turn) -> Outcome {
  claim Systems.move_group.calls.size == 1
  claim before Systems.move_group(_, tried, named, table_used, held) {
    tried == numbers and named == move and identical(table_used, plans) and held == turn
  }

  claim if result is :moved | :restored(_) { Systems.move_group returned result }
  claim if result is :restored(_) {
    after Systems.move_group(_) returned _ { turns.is_open(_, turn) returned true }
  }

  @confirm(@move_group(numbers, move, plans, turn), turn)
}

// An attempt can be undone even though a later run has moved the group already.
fn Systems.confirm(self, outcome: Outcome, turn: Turn) -> Outcome {
  :restored(reason) = outcome else return outcome
  is_open = turns.is_open(@target, turn) catch trouble {
    return :unfinished("{reason}; the attempt was undone, but {trouble.reason}")
  }

  if is_open { outcome } else { :left("{TakenOver {}}") }
}

fn Systems.move_group(self, numbers: [Id], move: Move, plans: Plans, turn: Turn) -> Outcome {
  // No line is active in both systems: the copies are activated only while every line is frozen,
  // and no line is thawed while they might be active. Only if they were never asked to activate,
  // and the new system can't say what became of them, are they taken to be inactive.
  claim before NewSystem.activate(_, activated) {
    activated == move
      and OldSystem.thaw never called
      and every number in numbers { OldSystem.freeze(_, number, move) returned _ }
  }

  claim before OldSystem.thaw(_, _, thawed) {
    thawed == move
      and NewSystem.discard(_, move) never returned :active
      and (NewSystem.discard(_, move) returned :discarded
        or (NewSystem.activate never called and NewSystem.discard(_, move) failed _))
  }

  // A run that takes over after this one's check will find the whole group frozen, and count it.
  claim before NewSystem.activate(_, _) { turns.is_open(_, turn) returned true }
  claim before turns.is_open(_, _) {
    every number in numbers { OldSystem.freeze(_, number, move) returned _ }
  }

  // Only this group's lines are frozen.
  claim before OldSystem.freeze(_, frozen, named) {
    numbers.any(number => number == frozen) and named == move
  }

  // Links and shared balances are only read once they can no longer change.
  claim before Systems.read_links(_, _) {
    OldSystem.thaw never called
      and every number in numbers { OldSystem.freeze(_, number, move) returned _ }
  }

  // Nobody is lost or left behind, and only copies that were checked go into service.
  claim before OldSystem.retire(_, _, retired) {
    NewSystem.activate(_, retired) returned _ or NewSystem.discard(_, retired) returned :active
  }

  claim before NewSystem.activate(_, _) {
    any Systems.prepare_copies(_, copied, prepared, _) returned _ {
      prepared == move
        and copied.size == numbers.size
        and (every i in 0..numbers.size { copied[i].number == numbers[i] })
        and (every record in copied {
          any OldSystem.freeze(_, _, _) returned frozen { frozen == record }
        })
        and is_whole_group(copied)
        and holds_exact_copies(move, copied, plans)
    }
  }

  // The outcome is true of the whole group.
  claim if result is :moved {
    every number in numbers { OldSystem.retire(_, number, move) returned _ }
  }

  claim if result is :restored(_) {
    NewSystem.discard(_, move) returned :discarded and every number in numbers {
      OldSystem.freeze(_, number, _) never called or OldSystem.thaw(_, number, move) returned _
    }
  }

  var records = List<OldLine>()
  for index, number in numbers {
    invariant every record in records {
      any OldSystem.freeze(_, _, _) returned frozen { frozen == record }
    }

    invariant every other in numbers {
      numbers[..index].has(other) or OldSystem.freeze(_, other, _) never called
    }

    record = @source.freeze(number, move) catch trouble {
      // A freeze that failed may still have been carried out.
      return @call_off(numbers[..index + 1], move, trouble.reason)
    }

    records.push(record)
  }

  {
    if not turns.is_open(@target, turn) { fail Trouble { reason: "{TakenOver {}}" } }
    @prepare_copies(records, move, plans)
  } catch trouble {
    return @call_off(numbers, move, trouble.reason)
  }

  @target.activate(move) catch trouble { return @settle(numbers, move, trouble.reason) }
  @follow(numbers, move, :active) catch trouble { return :unfinished(trouble.reason) }
  :moved
}

// Whether the new system has shown that it holds these lines and their allowances, and nothing
// else, with the plans that the table gives and with nothing gained or lost.
spec fn holds_exact_copies(move: Move, records: [OldLine], plans: Plans) -> Bool {
  any translation.translate(_, pools, _) returned sent {
    are_allowances_of(pools, records)
      and translation.is_faithful(sent, records, pools, plans)
      and any NewSystem.copies(_, checked) returned stored {
        checked == move
          and is_permutation(stored.lines, sent.lines)
          and is_permutation(stored.allowances, sent.allowances)
      }
  }
}

// Creates inactive copies of a group's frozen records, and checks what the new system has stored.
fn Systems.prepare_copies(self, records: [OldLine], move: Move, plans: Plans) {
  claim if succeeds { is_whole_group(records) }
  claim if succeeds { holds_exact_copies(move, records, plans) }

  allowances = @read_links(records)
  copies = translation.translate(records, allowances, plans) catch obsolete {
    fail Trouble { reason: "no new plan for {obsolete.plan}" }
  }

  @target.create_copies(move, copies)
  if not @target.copies(move).has_same_records(copies) {
    fail Trouble { reason: "the new system's copies differ from those that were sent" }
  }
}

spec fn are_among(numbers: [Id], records: [OldLine]) -> Bool {
  every number in numbers {
    any record in records { record.number == number }
  }
}

spec fn pays_only_for(payer: Id, records: [OldLine]) -> Bool {
  any OldSystem.lines_paid_by(_, asked) returned linked {
    asked == payer and are_among(linked, records)
  }
}

spec fn is_shared_only_by(id: Id, records: [OldLine]) -> Bool {
  any OldSystem.allowance(_, asked) returned answer {
    asked == id and are_among(answer.lines, records)
  }
}

// Whether the old system has said that nobody else has the payer or the allowance of any of these.
spec fn is_whole_group(records: [OldLine]) -> Bool {
  every record in records {
    pays_only_for(record.payer, records)
      and if record.allowance is some(id) { is_shared_only_by(id, records) }
  }
}

spec fn was_read(pool: OldAllowance) -> Bool {
  any OldSystem.allowance(_, asked) returned answer {
    asked == pool.id and answer.remaining == pool.remaining
  }
}

// Whether these are the allowances that the lines draw on, each once and with its true balance.
spec fn are_allowances_of(pools: [OldAllowance], records: [OldLine]) -> Bool {
  (every record in records {
    if record.allowance is some(id) { pools.count(pool => pool.id == id) == 1 }
  })
    and every pool in pools {
      was_read(pool) and any record in records { record.allowance == pool.id }
    }
}

// Returns the group's shared allowances. The group was found before it was frozen, so this also
// checks that nobody else has been linked to it since.
fn Systems.read_links(self, records: [OldLine]) -> List<OldAllowance> {
  claim if succeeds { is_whole_group(records) }
  claim if succeeds { are_allowances_of(result, records) }

  members = Set.of(records.map(record => record.number))
  payers = Set.of(records.map(record => record.payer))
  for payer in payers {
    invariant every done in payers { _rest.has(done) or pays_only_for(done, records) }

    check_members(@source.lines_paid_by(payer), members)
  }

  var allowances = List<OldAllowance>()
  ids = Set.of(records.filter_map(record => record.allowance))
  prove every record in records { pays_only_for(record.payer, records) }
  prove every record in records {
    if record.allowance is some(id) { ids.has(id) }
  }

  prove every id in ids {
    any record in records { record.allowance == id }
  }

  for id in ids {
    invariant every done in ids { _rest.has(done) or is_shared_only_by(done, records) }
    invariant every pool in allowances { was_read(pool) and ids.has(pool.id) }
    invariant every other in ids {
      allowances.count(pool => pool.id == other) == if _rest.has(other) { 0 } else { 1 }
    }

    allowance = @source.allowance(id)
    check_members(allowance.lines, members)
    prove are_among(allowance.lines, records)
    prove is_shared_only_by(id, records)
    allowances.push(OldAllowance { id, remaining: allowance.remaining })
  }

  prove every id in ids { is_shared_only_by(id, records) }
  prove every id in ids { allowances.count(pool => pool.id == id) == 1 }
  prove every record in records { pays_only_for(record.payer, records) }
  prove every record in records {
    if record.allowance is some(id) { is_shared_only_by(id, records) }
  }

  allowances
}

fn check_members(linked: [Id], members: Set<Id>) {
  claim succeeds == every number in linked { members.has(number) }

  if linked.first_where(number => not members.has(number)) is some(newcomer) {
    fail Trouble { reason: "{newcomer} has joined the group" }
  }
}

// Undoes a move that was never asked to activate. If the new system is down, the lines go back in
// service anyway.
fn Systems.call_off(self, numbers: [Id], move: Move, reason: Str) -> Outcome {
  claim if result is :restored(_) {
    every number in numbers { OldSystem.thaw(_, number, move) returned _ }
  }

  fate = @target.discard(move) catch no_answer {
    @follow(numbers, move, :discarded) catch trouble {
      return :unfinished("{reason}; {trouble.reason}")
    }

    return :unfinished("{reason}; the lines are back in service, but {no_answer.reason}")
  }

  match fate {
    :discarded => @conclude(numbers, move, fate, reason)
    :active => :unfinished("{reason}; someone else activated the copies, so check both systems now")
  }
}

// Ends a move whose activation failed, and so may have been carried out. `reason` is what to report
// if it wasn't.
fn Systems.settle(self, numbers: [Id], move: Move, reason: Str) -> Outcome {
  fate = @target.discard(move) catch trouble { return :unfinished("{reason}; {trouble.reason}") }
  @conclude(numbers, move, fate, reason)
}

// Ends a move that an earlier run began. Returns the lines that the outcome is about. The command
// `recover` has no turn.
pub fn Systems.recover(self, leftover: Leftover, turn: Turn?) -> (List<Id>, Outcome) {
  claim before OldSystem.thaw(_, _, thawed) { NewSystem.discard(_, thawed) returned :discarded }
  claim before OldSystem.retire(_, _, retired) { NewSystem.discard(_, retired) returned :active }
  claim if result.1 is :moved {
    (every number in result.0 { OldSystem.retire(_, number, leftover.move) returned _ })
      and any NewSystem.copies(_, read) returned stored {
        read == leftover.move and is_permutation(result.0, stored.lines.map(line => line.number))
      }
  }

  claim if result.1 is :restored(_) {
    result.0 == leftover.numbers
      and NewSystem.discard(_, leftover.move) returned :discarded
      and every number in result.0 { OldSystem.thaw(_, number, leftover.move) returned _ }
  }

  reason = "an earlier move was cut short"
  {
    fate = @target.discard(leftover.move)

    // The list of lines is read a page at a time, so it may show only part of a move that was made
    // meanwhile. The copies have all of it.
    numbers = match fate {
      :active => @target.copies(leftover.move).lines.map(line => line.number).sorted()
      :discarded => leftover.numbers
    }

    outcome = @conclude(numbers, leftover.move, fate, reason)
    (numbers, if turn is some(held) { @confirm(outcome, held) } else { outcome })
  } catch trouble {
    (leftover.numbers, :unfinished("{reason}; {trouble.reason}"))
  }
}

fn Systems.conclude(self, numbers: [Id], move: Move, fate: Fate, reason: Str) -> Outcome {
  claim if result is :moved {
    fate is :active and every number in numbers { OldSystem.retire(_, number, move) returned _ }
  }

  claim if result is :restored(_) {
    fate is :discarded and every number in numbers { OldSystem.thaw(_, number, move) returned _ }
  }

  @follow(numbers, move, fate) catch trouble { return :unfinished("{reason}; {trouble.reason}") }
  match fate {
    :active => :moved
    :discarded => :restored(reason)
  }
}

// After this many lines in a row have failed, the old system is taken to be down.
const max_failures_in_a_row = 3

// Retires the old lines if their copies are active, and otherwise thaws them. One line that fails
// doesn't keep the rest of its group out of service.
fn Systems.follow(self, numbers: [Id], move: Move, fate: Fate) {
  var first_trouble: Trouble? = none, failures_in_a_row = 0
  for number in numbers {
    {
      match fate {
        :active => @source.retire(number, move)
        :discarded => @source.thaw(number, move)
      }
    } catch trouble {
      if first_trouble is none { first_trouble = trouble }
      failures_in_a_row += 1
      if failures_in_a_row == max_failures_in_a_row { break }
      continue
    }

    failures_in_a_row = 0
  }

  if first_trouble is some(trouble) { fail trouble }
}
