import ../helpers { moves_of, muse, only_passes, teeth, won_record }
import ./game { Game }
import ./land { Family, Land, is_field }
import ./record { ValleyNumber }
import ./rival { Rival }

fn past(record: Record, turn: Size) -> PastTurn {
  look_back(record, turn) else panic("that turn hasn't been played")
}

test "a past turn has the letters and owners from before its word, and an unplayed one is none" {
  record = Record { moves: [teeth, muse] }
  first = past(record, 0)
  expect record.replay().land.spell([13, 14]) == "um" and first.outlook.land.spell([13, 14]) == "th"
  expect first.outlook.land.owners[13] is none and first.outlook.land.owners[14] is none
  expect first.outlook.forecast == [14, 13, 20, 28, 37] and first.purses == Coins {}
  expect first.played.effect == Effect { gained: 13, taken: 0 } and first.tax == Coins { player: 2 }
  expect past(record, 1).played.word == "muse" and past(record, 1).purses == Coins { player: 2 }
  expect look_back(record, 2) is none
}

test "a word's seized fields are those that the other family held" {
  toss = past(won_record(), 19)
  fields: List<Plot> = [45, 37, 38, 39]
  expect toss.played
    == Choice { fields, word: "toss", effect: Effect { gained: 9, taken: 9 }, seized: fields }
  expect toss.purses == Coins { player: 63, rival: 44 }
    and toss.tax == Coins { player: 4, rival: 3 }
  expect past(won_record(), 23).outlook.forecast.size == 1
}

test "there's no looking back at a saved move that's illegal, or at those after it" {
  record = Record { moves: [[], [0, 60, 30], []] }
  expect look_back(record, 0) is not none and look_back(record, each(1, 2, 3)) is none
}

// All the tax that the forecast would bring a family, if the land stayed as it is.
fn forecast_tax(land: Land, family: Family, forecast: [Plot]) -> Int {
  forecast.sum(kingdom => land.tax_due(family, kingdom))
}

// What a word does, worked out by giving the mover its fields and counting the tax again.
fn slow_choice(outlook: Outlook, fields: [Plot]) -> Choice {
  (before, mover, forecast) = (outlook.land, outlook.mover, outlook.forecast)
  var after = copy before
  after.grant(fields, mover)
  gained = forecast_tax(after, mover, forecast) - forecast_tax(before, mover, forecast)
  taken =
    forecast_tax(before, mover.other(), forecast) - forecast_tax(after, mover.other(), forecast)
  seized = fields.filter(field => before.held_by(mover.other()).has(field))
  Choice { fields, word: before.spell(fields), effect: Effect { gained, taken }, seized }
}

// Gives a whole game's record, and the game as each of its turns began.
fn play_out(valley_number: ValleyNumber, passes: [u8]) -> (Record, List<Game>) {
  var game = Game(valley_number), history = List<Game>()
  while not game.is_over() {
    history.push(game)
    is_pass = passes.any(turn => turn % 24 == game.turns.size)
    game.play(if is_pass { [] } else { Rival.maud.choose(game.outlook()) })
  }

  (Record { valley_number, moves: moves_of(game) }, history)
}

test "every turn looks as it did when it was played" (valley_number: ValleyNumber, passes: [u8]) {
  set_time_limit(120s)
  (record, history) = play_out(valley_number, passes)
  for turn, then in history {
    shown = past(record, turn)
    expect shown.outlook == then.outlook() and shown.purses == then.purses
    expect shown.played == slow_choice(then.outlook(), record.moves[turn])
    expect shown.tax == record.replay().turns[turn].tax
  }
}

test "the route goes on for five turns after a past forecast, or until the harvest" {
  (turn, further, due): (Size, List<Plot>, Int) = each(
    (2, [46, 53, 54, 48, 40], 0),
    (3, [53, 54, 48, 40, 32], 3),
    (8, [24, 16, 9, 8, 7], 0),
    (12, [7, 13, 21, 30, 38], 10),
    (16, [38, 46, 53], 0),
    (18, [53], 1),
    (19, [], 0),
    (23, [], 0),
  )
  shown = past(won_record(), turn)
  expect shown.further == further and shown.due_further(shown.played.fields) == due
}

test "during a game, the further route stops where the present forecast does" {
  record = won_record().before_turn(12)
  expect record.replay().outlook().forecast == [32, 24, 16, 9, 8]
  expect past(record, 7).further == [32, 24, 16, 9, 8] and past(record, 8).further == [24, 16, 9, 8]
  expect past(record, 11).further == [8]
}

// What a family would be paid over these turns, if it held just these fields.
fn slow_due(land: Land, fields: [Plot], route: [Plot]) -> Int {
  var held = copy land
  held.grant(valley.plots.filter(is_field), :rival)
  held.grant(fields, :player)
  forecast_tax(held, :player, route)
}

test "the further route is where the kingdom went, as far as a forecast has shown" (
  valley_number: ValleyNumber,
  passes: [u8],
  stop: u8,
) {
  set_time_limit(120s)
  (record, history) = play_out(valley_number, passes)
  played = stop % 25
  for turn in 0..played {
    var went = List<Plot>()
    for later in turn + 5..turn + 10 {
      if later < 24 and later < played + 5 { went.push(history[later].outlook().forecast[0]) }
    }

    (shown, fields) = (past(record.before_turn(played), turn), record.moves[turn])
    expect shown.further == went
    expect shown.due_further(fields) == slow_due(history[turn].land, fields, went)
  }
}

test "after the harvest, the player's turns have a hint, and a miss if it would have swung more" {
  fires = Choice {
    fields: [40, 32, 41, 49, 55],
    word: "fires",
    effect: Effect { gained: 11, taken: 8 },
    seized: [32, 41, 49, 55],
  }

  (first, third, ninth) = (past(won_record(), 0), past(won_record(), 2), past(won_record(), 8))
  expect ninth.hint == fires and ninth.miss() == 19 and biggest_miss(won_record()) == ninth
  expect first.hint?.word == "regained" and first.miss() == 1
  expect third.hint?.word == "argue" and third.hint?.effect.swing() == 8
  expect third.played.effect.swing() == 10 and third.miss() == 0
  expect past(won_record(), 19).hint is none
}

test "there's no hint or miss until the harvest" {
  record = won_record().before_turn(23)
  expect past(record, each(0..23)).hint is none and biggest_miss(record) is none
}

test "a turn with no word to claim has no hint" {
  expect past(only_passes(24, valley_number: 23292), 0).hint is none
}

// The turn and the size of each miss, worked out from the games as they were played.
fn slow_misses(record: Record, history: [Game]) -> List<(Int, Int)> {
  var misses = List<(Int, Int)>()
  for turn in 0..24 by 2 {
    outlook = history[turn].outlook()
    best = slow_choice(outlook, rival.hint(outlook)).effect
    own = slow_choice(outlook, record.moves[turn]).effect
    miss = best.gained + best.taken - own.gained - own.taken
    if miss > 0 { misses.push((turn, miss)) }
  }

  misses
}

test "the biggest miss is the earliest of the largest" (valley_number: ValleyNumber, passes: [u8]) {
  set_time_limit(120s)
  (record, history) = play_out(valley_number, passes)
  expected = slow_misses(record, history).sorted_by(((turn, miss)) => (-miss, turn)).first()
  expect biggest_miss(record).map(past => (Int(past.turn), past.miss())) == expected
}
