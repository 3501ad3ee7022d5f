test "the way back is the shortest, to the nearest start" {
  trails =
    search([[1, 3], [2], [3, 5], [], [5], [], [0]], [true, false, false, false, true, false, false])
  expect trails.way_back(0) == [0]
  expect trails.way_back(2) == [2, 1, 0]
  expect trails.way_back(3) == [3, 0]
  expect trails.way_back(5) == [5, 4]
  expect not trails.reaches(6)
  expect trails.nearest_first() == [0, 4, 1, 3, 5, 2]
}

test "a loop is followed once, and isn't reached by itself" {
  trails = search([[1], [2, 1], [1, 0], [3]], [true, false, false, false])
  expect trails.way_back(2) == [2, 1, 0]
  expect not trails.reaches(3)
}
