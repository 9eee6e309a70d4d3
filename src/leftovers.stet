// Finds the moves that were cut short.
import ./groups { Group }
import ./lines { Id, Line, Move }

// `numbers` are the lines to put back in service if the move turns out not to have been activated.
pub data Leftover { move: Move, numbers: List<Id> }

// Returns each move that has left a line frozen, or whose copies are undecided.
pub fn find(lines: [Line], undecided: [Move]) -> List<Leftover> {
  claim every move in undecided {
    any leftover in result { leftover.move == move }
  }

  claim every line in lines {
    if line.state is :frozen and line.last_move() is some(move) {
      any leftover in result { leftover.move == move and leftover.numbers.has(line.number) }
    }
  }

  frozen_by = lines.filter(line => line.state is :frozen).filter_map(line => line.last_move())
  moves = Set.of(undecided + frozen_by)
  if moves.is_empty() { return [] }
  all_groups = groups.find(lines)
  touched = all_groups.filter(group => {
    group.lines.any(line => line.last_move() is some(move) and moves.has(move))
  })

  prove every line in lines {
    if line.state is :frozen and line.last_move() is some(move) {
      moves.has(move) and any group in touched { group.lines.has(line) }
    }
  }

  found = moves.keys().map(move => Leftover { move, numbers: numbers_to_thaw(touched, move) })
  proof covers_frozen_lines(lines, moves, found)
  found
}

proof fn covers_frozen_lines(lines: [Line], moves: Set<Move>, found: [Leftover]) {
  require every line in lines {
    if line.state is :frozen and line.last_move() is some(move) { moves.has(move) }
  }

  require every move in moves {
    any leftover in found { leftover.move == move }
  }

  require every leftover in found {
    every line in lines {
      if line.state is :frozen and line.last_move() == leftover.move {
        leftover.numbers.has(line.number)
      }
    }
  }

  claim every line in lines {
    if line.state is :frozen and line.last_move() is some(move) {
      any leftover in found { leftover.move == move and leftover.numbers.has(line.number) }
    }
  }
}

spec fn has_lines_of(move: Move, touched: [Group], numbers: [Id]) -> Bool {
  every group in touched {
    every line in group.lines {
      if line.last_move() == move { numbers.has(line.number) }
    }
  }
}

// This takes in the rest of the group, since the move may still have a freeze on its way. It leaves
// out a line that anyone else has frozen or retired.
fn numbers_to_thaw(touched: [Group], move: Move) -> List<Id> {
  claim has_lines_of(move, touched, result)

  var numbers = List<Id>()
  for group in touched {
    if not group.lines.any(line => line.last_move() == move) { continue }
    for line in group.lines {
      if line.state is :active or line.last_move() == move { numbers.push(line.number) }
    }
  }

  numbers
}
