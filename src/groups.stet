// Finds the lines that have to move together.
import graph
import ./lines { Id, Line }

pub data Group { lines: List<Line> }

pub fn Group.numbers(self) -> List<Id> { @lines.map(line => line.number) }

spec fn are_linked(a: Line, b: Line) -> Bool {
  a.payer == b.payer or (a.allowance is not none and a.allowance == b.allowance)
}

// Puts lines in one group if a chain of common payers and shared allowances joins them. Groups are
// in the order of their first lines, and each keeps its lines in the order given.
pub fn find(lines: [Line]) -> List<Group> {
  // Each line is in a group, and no group has a line to spare.
  claim result.sum(group => group.lines.size) == lines.size
  claim every line in lines {
    any group in result { group.lines.has(line) }
  }

  // Nobody is parted from anyone they're linked to.
  claim every group in result {
    every member in group.lines {
      every line in lines {
        if are_linked(member, line) { group.lines.has(line) }
      }
    }
  }

  labels = group_labels(lines)
  var groups = List.filled(lines.size, Group { lines: [] })
  for index, line in lines {
    invariant groups.size == lines.size and groups.sum(group => group.lines.size) == index
    invariant every i in 0..index { groups[labels[i]].lines.has(lines[i]) }
    invariant every label in 0..groups.size {
      every member in groups[label].lines {
        any i in 0..index { lines[i] == member and labels[i] == label }
      }
    }

    groups[labels[index]].lines.push(line)
  }

  groups.retain(group => not group.lines.is_empty())
  groups
}

// Labels each line with the position of the first line in its group.
fn group_labels(lines: [Line]) -> List<Size> {
  claim result.size == lines.size
  claim every label in result { label < lines.size }
  claim every i in 0..lines.size {
    every j in 0..lines.size {
      if are_linked(lines[i], lines[j]) { result[i] == result[j] }
    }
  }

  var sets = graph.UnionFind.new()
  var first_by_payer = Map<Id, Size>(), first_by_allowance = Map<Id, Size>()
  for index, line in lines {
    invariant every i in 0..index {
      first_by_payer.get(lines[i].payer) is some(first)
        and sets.smallest_in_set(first) == sets.smallest_in_set(i)
    }

    invariant every i in 0..index {
      if lines[i].allowance is some(id) {
        first_by_allowance.get(id) is some(first)
          and sets.smallest_in_set(first) == sets.smallest_in_set(i)
      }
    }

    _ = sets.union(first_by_payer.get_or_insert(line.payer, index), index)
    if line.allowance is some(id) {
      _ = sets.union(first_by_allowance.get_or_insert(id, index), index)
    }
  }

  sets.labels(lines.size)
}
