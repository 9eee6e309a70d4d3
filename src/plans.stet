// The operator's table of which new plan replaces each old one.
import csv
import error
import ./lines { Id, Line }

pub data Plans { new_by_old: Map<Id, Id> }

data Row is csv.Csv { old_plan: Id, new_plan: Id }

pub fn parse(text: Str) -> Plans {
  var new_by_old = Map<Id, Id>()
  for row in csv.decode<Row>(text, ',') {
    if new_by_old.has(row.old_plan) { fail error.other("the plan {row.old_plan} is listed twice") }
    new_by_old[row.old_plan] = row.new_plan
  }

  Plans { new_by_old }
}

// Returns the plans of these lines that have no replacement, each once and in order.
pub fn Plans.obsolete_among(self, lines: [Line]) -> List<Id> {
  claim result.is_empty() == every line in lines { @new_by_old.has(line.plan) }

  var obsolete = lines.map(line => line.plan).filter(plan => not @new_by_old.has(plan)).sorted()
  obsolete.dedup()
  obsolete
}
