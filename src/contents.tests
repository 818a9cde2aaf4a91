test "the paths may be unsorted or repeated, and imply their parents" {
  contents = Contents([[3], [1, 2], [1, 1], [3], [2, 1, 1]], 3)
  expect contents.has([2]) and contents.has([2, 1]) and not contents.has([2, 2])
  expect contents.has_ending(1, [2])
    and contents.has_ending(1, [1, 1])
    and not contents.has_ending(2, [2])
  expect "{contents.between([1], [3])}" == "[[1], [2], [3]]"
  expect "{contents.between([1, 2], [3])}" == "[[1, 2], [2, 1], [3]]"
}

test "a part that skips a level has its parent above the skip" {
  contents = Contents([[7, skipped, 1, 2]], 4)
  expect contents.has([7]) and contents.has([7, skipped, 1]) and not contents.has([7, skipped])
}
