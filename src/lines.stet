// The old system's lines.
import json { Json }

// A line's number, or the name of a plan, a payer or an allowance. They're compared exactly.
pub type Id = Text where not it.is_empty(), "can't be empty"

pub type State = active | frozen | retired

pub data Line is Json {
  number: Id,
  state: State,
  plan: Id,
  payer: Id,
  allowance: Id? = none,  // the shared allowance that it draws on
}
