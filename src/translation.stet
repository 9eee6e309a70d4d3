// Turns a group's frozen records into the copies that the new system keeps.
import json { Json }
import ./lines { Id }
import ./plans { Plans }

// ## The old system's records

// These are all the amounts that fit in the new system's units. One below zero is an overdraft.
const max_minutes = Int.max_value() / 60
const max_kilobytes = Int.max_value() / 1024
pub type Minutes = Int where -max_minutes <= it <= max_minutes
pub type Kilobytes = Int where -max_kilobytes <= it <= max_kilobytes

pub data OldBalance is Json { minutes: Minutes, kilobytes: Kilobytes }
pub data OldAllowance is Json { id: Id, remaining: OldBalance }

pub data OldLine is Json {
  number: Id,
  plan: Id,
  payer: Id,
  allowance: Id? = none,
  remaining: OldBalance,  // its own, apart from any shared allowance
}

// ## The new system's records

pub data NewBalance is Json { seconds: Int, bytes: Int }
pub data NewAllowance is Json { id: Id, remaining: NewBalance }

pub data NewLine is Json {
  number: Id,
  plan: Id,
  payer: Id,
  allowance: Id? = none,
  remaining: NewBalance,
}

pub data Copies is Json { lines: List<NewLine>, allowances: List<NewAllowance> = [] }

// ## Translating

pub data ObsoletePlan { plan: Id }

spec fn is_worth_the_same(before: OldBalance, now: NewBalance) -> Bool {
  now.seconds == 60 * before.minutes and now.bytes == 1024 * before.kilobytes
}

// Whether the copies have each line and each shared allowance, with nothing gained or lost.
pub spec fn is_faithful(
  copies: Copies,
  lines: [OldLine],
  allowances: [OldAllowance],
  plans: Plans,
) -> Bool {
  copies.lines.size == lines.size
    and copies.allowances.size == allowances.size
    and (every i in 0..lines.size { is_same_line(lines[i], copies.lines[i], plans) })
    and (every i in 0..allowances.size {
      copies.allowances[i].id == allowances[i].id
        and is_worth_the_same(allowances[i].remaining, copies.allowances[i].remaining)
    })
}

spec fn is_same_line(before: OldLine, now: NewLine, plans: Plans) -> Bool {
  now.number == before.number
    and plans.new_by_old.get(before.plan) == now.plan
    and now.payer == before.payer
    and now.allowance == before.allowance
    and is_worth_the_same(before.remaining, now.remaining)
}

pub fn translate(lines: [OldLine], allowances: [OldAllowance], plans: Plans) -> Copies {
  claim succeeds == every line in lines { plans.new_by_old.has(line.plan) }
  claim if succeeds { is_faithful(result, lines, allowances, plans) }

  Copies {
    lines: lines.map(line => NewLine {
      number: line.number,
      plan: plans.new_by_old.get(line.plan) else fail ObsoletePlan { plan: line.plan },
      payer: line.payer,
      allowance: line.allowance,
      remaining: convert(line.remaining),
    }),
    allowances: allowances.map(pool => NewAllowance {
      id: pool.id,
      remaining: convert(pool.remaining),
    }),
  }
}

fn convert(balance: OldBalance) -> NewBalance {
  NewBalance { seconds: balance.minutes * 60, bytes: balance.kilobytes * 1024 }
}

// Whether two sets of copies have the same records, in whatever order.
pub fn Copies.has_same_records(self, other: Copies) -> Bool {
  claim if result {
    is_permutation(@lines, other.lines) and is_permutation(@allowances, other.allowances)
  }

  @lines.sorted_by(line => line.number[..]) == other.lines.sorted_by(line => line.number[..])
    and @allowances.sorted_by(pool => pool.id[..])
      == other.allowances.sorted_by(pool => pool.id[..])
}
