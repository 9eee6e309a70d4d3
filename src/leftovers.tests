import ./lines { State }

fn move_name(digit: Int) -> Text { "2027-03-01_00000000-0000-4000-8000-00000000000{digit}" }

fn line(number: Str, payer: Str, state: State = :active, move: Int? = none) -> Line {
  Line { number, state, plan: "talk", payer, move: move.map(digit => move_name(digit)) }
}

// Has the last digit of each move's name, and its lines.
fn found(lines: [Line], undecided: [Int] = []) -> List<Text> {
  moves = undecided.filter_map(digit => Move.named(move_name(digit)))
  find(lines, moves).map(left => "{left.move.name().last_bytes(1)}: {left.numbers.join(" ")}")
}

test "a move that has ended isn't a leftover, and nor is someone else's freeze" {
  by_hand = Line { ..line("c", "cy", :frozen), move: "fraud-desk" }
  expect found([line("a", "ann", :active, 1), line("b", "bob", :retired, 2), by_hand]).is_empty()
}

test "each leftover has its whole group" {
  lines = [
    line("a", "ann", :frozen, 1),
    line("b", "bob", :active, 2),
    line("c", "ann"),
    line("d", "bob", :active, 9),
    line("e", "cy"),
  ]
  expect found(lines, undecided: [2, 3]) == ["2: b d", "3: ", "1: a c"]
}

test "a line that another move has is left to that move" {
  lines = [
    line("a", "ann", :frozen, 1),
    line("b", "ann", :frozen, 2),
    line("c", "ann", :retired, 3),
  ]
  expect found(lines) == ["1: a", "2: b"]
}
