// The operator's table of which new plan replaces each old one.
import csv
import error
import ./lines { Id, Line }

pub data Plans { new_by_old: Map<Id, Id> }

data Row is csv.Csv { old_plan: Id, new_plan: Id }

pub fn parse(text: Str) -> Plans {
  var new_by_old = Map<Id, Id>()
  for row in csv.decode<Row>(text, ',') {
    if new_by_old.has(row.old_plan) { fail error.other("the plan {row.old_plan} is listed twice") }
    new_by_old[row.old_plan] = row.new_plan
  }

  Plans { new_by_old }
}

// Returns the plans of these lines that have no replacement, each once and in order. A retired line
// doesn't need one.
pub fn Plans.obsolete_among(self, lines: [Line]) -> List<Id> {
  claim result.is_empty()
    == every line in lines { line.state is :retired or @new_by_old.has(line.plan) }

  blocked = lines.filter(line => line.state is not :retired and not @new_by_old.has(line.plan))
  var obsolete = blocked.map(line => line.plan).sorted()
  obsolete.dedup()
  obsolete
}
