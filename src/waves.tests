import ./lines { Line }

fn packed(sizes: [Int], room_tonight: Int, wave_size: WaveSize) -> List<List<Int>> {
  line = Line { number: "1", state: :active, plan: "talk", payer: "ann" }
  groups = sizes.map(size => Group { lines: List.filled(size, line) })
  pack(groups, room_tonight, wave_size).map(wave => wave.groups.map(group => Int(group.lines.size)))
}

expect packed([], 5, 5) == [[]]
expect packed([4, 3, 2, 1, 1], 5, 5) == [[4, 1], [3, 2], [1]]
expect packed([4, 1], 0, 5) == [[], [4, 1]]
expect packed([4, 1], 2, 5) == [[1], [4]]

type Small = Int where 1 <= it <= 6

test "it matches a search from the first wave each time" (sizes: List<Small>, room: Small) {
  var expected: List<List<Int>> = [[]]
  for size in sizes {
    expected.push([])
    for at in 0..expected.size {
      if expected[at].sum() + size <= if at == 0 { room } else { 6 } {
        expected[at].push(size)
        break
      }
    }
  }

  while expected.size > 1 and expected[expected.size - 1].is_empty() { _ = expected.pop() }
  expect packed(sizes.map(size => Int(size)), room, 6) == expected
}
