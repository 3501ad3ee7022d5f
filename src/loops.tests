// The library's groups pass the checks in pedigree.tests. These are wrong ones.

test "groups that split a loop are refused, whatever their ranks" {
  ranks = [each(0..3), each(0..3), each(0..3)]
  expect not keeps_loops_whole([[1], [2], [0]], [0, 0, 2], ranks)
}

test "a group is refused unless all its lots descend from each other" {
  head = LotId(each(0..3))
  expect is_tied_to_heads([[1], [2], [0]], [head; 3])
  expect not is_tied_to_heads([[1], [0, 2], []], [head; 3])
  expect not is_tied_to_heads([[1], [0], [1]], [head; 3])
  expect not is_tied_to_heads([[], []], [1, 0])
}
