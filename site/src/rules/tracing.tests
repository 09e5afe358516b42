test "a tap adds a field, takes one back, goes back to one or starts again" {
  expect after_tap([], 28) == [28]
  expect after_tap([28, 29], 30) == [28, 29, 30]
  expect after_tap([28, 29, 30], 30) == [28, 29]
  expect after_tap([28, 29, 30], 28) == [28]
  expect after_tap([28, 29, 30], 0) == [0]
}
