fn land_of(letter: Char) -> Land { Land(List.filled(plot_count, letter)) }

test "each family starts with a farmhouse and three fields" {
  expect land_of('a').held_by(:player) == [18, 26, 27, 35]
  expect land_of('a').held_by(:rival) == [25, 33, 34, 42]
}

test "a chain can't jump, cross itself or go through a farmhouse" {
  expect is_chain([27, 28, 20, 19])
  expect not is_chain([27, 28, 30])
  expect not is_chain([27, 28, 19, 27])
  expect not is_chain([18, 26, 35])
}

test "fields connect if any one of them touches the family's land" {
  land = land_of('a')
  expect land.connects([28, 29, 30], :player) and land.connects([30, 29, 28], :player)
  expect not land.connects([29, 30, 31], :player)
  expect not land.connects([28, 29, 30], :rival)
}

test "a granted field changes hands" {
  var land = land_of('a')
  land.grant([32, 33], :player)
  expect land.held_by(:player) == [18, 26, 27, 32, 33, 35]
  expect land.held_by(:rival) == [25, 34, 42]
}

test "only fields that are both shaded and held are taxed and replanted" {
  var land = land_of('a')
  land.grant([28, 29, 30], :player)
  land.grant([31, 32], :rival)
  expect land.tax_due(:player, 30) == 2 and land.tax_due(:rival, 30) == 1
  var rng = random.new(1)
  land.replant(30, edit rng)
  expect plots.filter(plot => land.letters[plot] != 'a') == [29, 30, 31]
}
