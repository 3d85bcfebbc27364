fn positions_in(words: [Str], ring_size: Size) -> List<Int> {
  BoltList(words, "").positions(ring_size)
}

test "a range of up to half the ring may cross the point where numbering starts" {
  expect positions_in(["23-2"], 24) == [22, 23, 0, 1]
  expect positions_in(["19-6"], 24) == [18, 19, 20, 21, 22, 23, 0, 1, 2, 3, 4, 5]
  expect positions_in(["18-6"], 24) fails BadLine { .. }
  expect positions_in(["5-2"], 6) fails BadLine { .. }
  expect positions_in(["2-1"], 3) fails BadLine { .. }
  expect positions_in(["3-3,", "1", "5,6"], 6) == [2, 0, 4, 5]
}
