import ./game { Game }

test "a tap adds a field, takes one back, goes back to one or starts again" {
  expect after_tap([], 28) == [28]
  expect after_tap([28, 29], 30) == [28, 29, 30]
  expect after_tap([28, 29, 30], 30) == [28, 29]
  expect after_tap([28, 29, 30], 28) == [28]
  expect after_tap([28, 29, 30], 0) == [0]
}

// helpers.tests has a map of this valley.
test "typing takes the chain with the largest swing, unless its start was picked by hand" {
  outlook = Game(16).outlook()
  expect after_typing(outlook, [], "wed") == [12, 19, 27]
  expect after_typing(outlook, [], "ten") == [13, 7, 8]
  expect after_typing(outlook, [], "wet")[1] == 20
  expect after_typing(outlook, [12, 19], "t") == [12, 19, 28]
  expect after_typing(outlook, [], "weqt").size == 2
}

test "of two ways that gain as much, typing takes the one that costs the other family" {
  var letters = List.filled(valley.plot_count, Char('q'))
  for i, field in [27, 28, 20, 37] { letters[field] = Char("oakk"[i]) }
  var outlook = Outlook {
    land: land.Land(letters),
    mover: :player,
    forecast: [31, 30, 29],
    played: [],
  }

  expect after_typing(outlook, [], "oak") == [27, 28, 20]
  outlook.land.grant([37], :rival)
  expect after_typing(outlook, [], "oak") == [27, 28, 37]
}
