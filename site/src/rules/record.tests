import fnv
import ../helpers { finished_game }
import ./land { is_field }

// helpers.tests has a map of the first valley.
const teeth: List<Plot> = [28, 19, 20, 13, 14]

test "a move is saved after the earlier ones, and the rest of the record is kept" {
  var record = Record { rival: :maud, moves: [[], []], hinted_turns: [0] }
  expect record.add_move(teeth, copy record)
  expect record == Record { rival: :maud, moves: [[], [], teeth], hinted_turns: [0] }
  expect json.decode<Record>(json.encode(record)) == record
}

test "a move takes the place of a saved one that's illegal, and of those after it" {
  var record = Record { moves: [[], [], [0, 60, 30], []] }
  expect record.add_move(teeth, copy record)
  expect record.moves == [[], [], teeth]
}

// People have games saved, and friends swap valley numbers. The answers in the tests below are
// from the first release, so a change that alters one would spoil those. Don't just update the
// answer. Give Record a field that says which way it was drawn, and keep the old way for old games.

fn letters(game: Game) -> Text { game.land.spell(valley.plots.filter(is_field)) }

test "a game that the first release saved has the same words, purses and last letters" {
  record = json.decode<Record>(finished_game)
  game = record.replay()
  expect record.rival == :silas and record.hints_left() == 1
  expect game.turns.map(turn => turn.word).join(",")
    == "denies,trip,puce,rub,benefit,fin,cumin,reset,,self,script,opt,matzot,towed,delta,turtle,"
      + "rums,rams,goth,toss,sloth,other,oilfield,hire"
  expect (game.purses.player, game.purses.rival) == (84, 58)
  expect letters(game) == "esnenttophbdaleugouloefrftasdosedellobfenetpnsiahrdasleeful"
}

// All that's drawn in a game of passes: the first letters, the route and the last letters.
fn draws(valley_number: Int) -> Text {
  var game = Game(valley_number)
  var drawn = letters(game)
  while not game.is_over() {
    drawn.add(" {game.outlook().forecast[0]}")
    game.play([])
  }

  "{drawn} {letters(game)}"
}

test "a thousand valleys are sown, crossed and replanted as in the first release" {
  set_time_limit(120s)
  var drawn = ""
  for number in 1..=valley_count by 100 { drawn.add(draws(number)) }
  expect fnv.hash_32(drawn) == 3692958281
}
