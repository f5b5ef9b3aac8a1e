fn stretches(pairs: [(Position, Position)]) -> List<Stretch> {
  pairs.map(((start_ms, end_ms)) => Stretch { start_ms, end_ms })
}

expect uncovered(10, []) == stretches([(0, 10)])
expect uncovered(10, stretches([(5, 10), (0, 5)])) == []
expect uncovered(10, stretches([(5, 10), (0, 4)])) == stretches([(4, 5)])
expect uncovered(10, stretches([(1, 8), (2, 3), (1, 8)])) == stretches([(0, 1), (8, 10)])
expect uncovered(10, stretches([(12, 15)])) == stretches([(0, 10)])

test "holes are in order, and none touches the next" (length: Length, covered: List<Stretch>) {
  holes = uncovered(length, covered)
  for i in 1..holes.size { expect holes[i - 1].end_ms < holes[i].start_ms }
}
