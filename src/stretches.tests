fn spanning(pairs: [(Position, Position)]) -> List<Stretch> {
  pairs.map(((start_ms, end_ms)) => Stretch { start_ms, end_ms })
}

expect uncovered(10, []) == spanning([(0, 10)])
expect uncovered(10, spanning([(5, 10), (0, 5)])) == []
expect uncovered(10, spanning([(5, 10), (0, 4)])) == spanning([(4, 5)])
expect uncovered(10, spanning([(1, 8), (2, 3), (1, 8)])) == spanning([(0, 1), (8, 10)])
expect uncovered(10, spanning([(12, 15)])) == spanning([(0, 10)])
expect merged(10, spanning([(7, 8), (2, 4), (1, 3), (4, 5)])) == spanning([(1, 5), (7, 8)])

expect with_pauses(10, spanning([(4, 5)])) == spanning([(0, 10)])
expect with_pauses(10, spanning([(2, 4), (2, 4)])) == spanning([(0, 10), (2, 4)])
expect with_pauses(10, spanning([(4, 6), (0, 4), (8, 10)])) == spanning([(4, 8), (0, 4), (8, 10)])
expect with_pauses(10, spanning([(2, 3), (1, 8), (9, 10)])) == spanning([(2, 3), (0, 9), (9, 10)])

test "holes are in order, and none touches the next" (length: Length, covered: List<Stretch>) {
  holes = uncovered(length, covered)
  for i in 1..holes.size { expect holes[i - 1].end_ms < holes[i].start_ms }
}
