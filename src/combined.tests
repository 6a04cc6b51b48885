fn offsets(ranges: [Range]) -> List<Int> {
  ranges.flat_map(range => List.filled_by(range.size(), index => range.from + index))
}

fn kept(ends: [(Size, Size)]) -> List<Int> {
  offsets(without_repeats(ends.map(((from, to)) => Range { from, to })))
}

expect kept([]) == []
expect kept([(4, 6), (0, 2)]) == [4, 5, 0, 1]
expect kept([(3, 6), (1, 4), (5, 8)]) == [3, 4, 5, 1, 2, 6, 7]
expect kept([(2, 3), (2, 3), (7, 7), (1, 5)]) == [2, 1, 3, 4]

test "each byte is kept the first time that it comes up" (drawn: List<(u8, u8)>) {
  ranges = drawn.map(((from, size)) => Range { from: from % 32, to: from % 32 + size % 8 })
  var expected = List<Int>()
  for offset in offsets(ranges) { expected.push_unique(offset) }
  expect offsets(without_repeats(ranges)) == expected
}
