// Finds the moves that were cut short.
import ./groups { Group }
import ./lines { Id, Line, Move }

// `numbers` are the lines to put back in service if the move turns out not to have been activated.
pub data Leftover { move: Move, numbers: List<Id> }

// Returns each move that has left a line frozen, or whose copies are undecided.
pub fn find(lines: [Line], undecided: [Move]) -> List<Leftover> {
  var moves = Set.of(undecided)
  for line in lines {
    if line.state is :frozen and line.last_move() is some(move) { moves.add(move) }
  }

  if moves.is_empty() { return [] }
  touched = groups.find(lines).filter(group => {
    group.lines.any(line => line.last_move() is some(move) and moves.has(move))
  })

  moves.map(move => Leftover { move, numbers: numbers_to_thaw(touched, move) })
}

// This takes in the rest of the group, since the move may still have a freeze on its way. It leaves
// out a line that anyone else has frozen or retired.
fn numbers_to_thaw(touched: [Group], move: Move) -> List<Id> {
  touched
    .filter(group => group.lines.any(line => line.last_move() == move))
    .flat_map(
      group => group.lines.filter(line => line.state is :active or line.last_move() == move)
    )
    .map(line => line.number)
}
