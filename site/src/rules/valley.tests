test "a plot has six neighbors, or four on an edge, or three in a corner" {
  expect neighbors(middle) == [21, 22, 29, 31, 38, 39]
  expect neighbors(2) == [1, 3, 7, 8]
  expect neighbors(west_end) == [18, 27, 35]
  expect neighbors(60) == [54, 55, 59]
}

test "the end of one row doesn't touch the start of the next" {
  expect not touches(4, 5) and not touches(34, 35)
}

test "the directions go clockwise, and stop at the edge" {
  expect Direction.all.filter_map(direction => step(middle, direction)) == [31, 39, 38, 29, 21, 22]
  expect step(east_end, :east) is none
}

test "the shadow is a flower of seven plots" {
  expect plots.filter(plot => is_shaded(plot, 14)) == [7, 8, 13, 14, 15, 21, 22]
}

test "plots are one step apart just when they touch" {
  expect plots.all(a => plots.all(b => (distance(a, b) == 1) == touches(a, b)))
  expect distance(west_end, east_end) == 8 and distance(2, 58) == 8 and distance(0, 31) == 5
}
