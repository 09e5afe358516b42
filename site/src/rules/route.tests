test "the kingdom moves one plot each turn, and always shades seven fields" (seed: u32) {
  var rng = random.new(seed)
  route = plan(edit rng)
  for turn, kingdom in route {
    expect turn == 0 or valley.touches(route[turn - 1], kingdom)
    expect valley.plots.count(plot => is_field(plot) and valley.is_shaded(plot, kingdom)) == 7
  }
}

test "the kingdom never doubles back, and on average it's over the middle" (seed: u32) {
  var rng = random.new(seed)
  route = plan(edit rng)
  for turn in 2..turn_count { expect not valley.is_shaded(route[turn], route[turn - 2]) }
  expect -4 <= route.sum(plot => valley.spot(plot).column) <= 4
}
