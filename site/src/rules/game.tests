// The middle row reads SHAREST from plot 27 to plot 33. The kingdom goes 30, 31, 32 and then stays
// at 14, where nobody holds anything.
fn sharest() -> Game {
  var letters = List.filled(plot_count, Char('x'))
  for i, letter in "sharest".bytes { letters[27 + i] = Char(letter) }
  var planned: List<Plot> = [30, 31, 32]
  planned.grow_by(turn_count - 3, 14)
  Game { land: Land(letters), route: planned, rng: random.new(1) }
}

fn pass_until_harvest(edit game: Game) {
  while not game.is_over() { game.play([]) }
}

test "a word is paid for on the turn that it's claimed, and on the other family's turn too" {
  var game = sharest()
  game.play([28, 29, 30, 31])
  expect game.turns
    == [Turn { family: :player, fields: [28, 29, 30, 31], word: "hare", tax: Coins { player: 3 } }]
  game.play([])
  expect game.purses == Coins { player: 5, rival: 0 }
}

test "a word takes the other family's fields, and their tax" {
  var game = sharest()
  game.route[..2].fill(14)
  game.play([28, 29, 30, 31])
  game.play([30, 31, 32, 33])
  game.play([])
  expect game.purses == Coins { player: 0, rival: 3 }
  expect game.land.owners[29] == Family.player and game.land.owners[30] == Family.rival
}

test "a field in the shadow can't be taken, though its owner may use it again" {
  var game = sharest()
  game.land.grant([31], :rival)
  expect game.play([28, 29, 30, 31]) fails Refusal.guarded
  game.land.grant([31], :player)
  expect game.play([28, 29, 30, 31]) succeeds
}

test "each kind of bad word is refused for its own reason" {
  var game = sharest()
  expect game.play([28, 29]) fails Refusal.too_short
  expect game.play([28, 29, 33]) fails Refusal.not_a_chain
  expect game.play([27, 28, 29]) fails Refusal.unknown_word
  expect game.play([29, 30, 31]) fails Refusal.not_connected
  expect game.play([30, 31, 32, 33]) fails Refusal.not_connected
}

test "a word can't be taken back by playing it again" {
  var game = sharest()
  game.route[..2].fill(14)
  game.play([28, 29, 30, 31, 32])
  expect game.play([28, 29, 30, 31, 32]) fails Refusal.already_played
}

test "the forecast shrinks as the harvest nears, and then nothing can be played" {
  var game = sharest()
  expect game.outlook().forecast == [30, 31, 32, 14, 14]
  for _ in 0..22 { game.play([]) }
  expect game.outlook().forecast == [14, 14] and game.outcome() is none
  pass_until_harvest(edit game)
  expect game.outlook().forecast.is_empty()
  expect game.play([]) fails Refusal.harvest_is_in
}

test "equal purses are a tie" {
  var game = sharest()
  game.route.fill(14)
  pass_until_harvest(edit game)
  expect game.outcome() == Outcome.tied
}

test "the larger purse wins" {
  var game = sharest()
  game.play([])
  game.play([30, 31, 32, 33])
  pass_until_harvest(edit game)
  expect game.purses == Coins { player: 0, rival: 6 }
  expect game.outcome() == Outcome.won(:rival)
}

test "a word gains the forecast coins on the fields that its family doesn't hold yet" {
  var game = sharest()
  expect [28, 29, 30, 31, 32, 33].map(field => game.outlook().coins_due(field))
    == [0, 1, 2, 3, 2, 1]
  game.land.grant([29], :player)
  game.land.grant([31], :rival)
  expect game.outlook().effect([28, 29, 30, 31]) == outlook.Effect { gained: 5, taken: 3 }
}
