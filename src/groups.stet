// Finds the lines that have to move together.
import graph
import ./lines { Line, Link }

pub data Group { lines: List<Line> }

// Puts lines in one group if a chain of common payers and shared allowances joins them. Groups are
// in the order of their first lines, and each keeps its lines in the order given.
pub fn find(take lines: List<Line>) -> List<Group> {
  labels = group_labels(lines)
  var by_label = Map<Size, List<Line>>()
  for index, line in take lines { by_label.get_or_insert(labels[index], []).push(line) }
  by_label.map((_, members) => Group { lines: members })
}

// Labels each line with the position of the first line in its group.
fn group_labels(lines: [Line]) -> List<Size> {
  var sets = graph.UnionFind.new(), first_with = Map<Link, Size>()
  for index, line in lines {
    for link in line.links() {
      first = first_with.get_or_insert(link, index)
      _ = sets.union(first, index)
    }
  }

  sets.labels(lines.size)
}
