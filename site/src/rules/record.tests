import fnv
import ../helpers { only_passes, teeth, won_record }
import ./land { is_field }

test "a move is saved after the earlier ones, and the rest of the record is kept" {
  var record = Record { rival: :maud, moves: [[], []], hinted_turns: [0] }
  expect record.add_move(teeth, copy record)
  expect record == Record { rival: :maud, moves: [[], [], teeth], hinted_turns: [0] }
  expect json.decode<Record>(json.encode(record)) == record
}

test "a move takes the place of a saved one that's illegal, and of those after it" {
  var record = Record { moves: [[], [], [0, 60, 30], []] }
  expect record.add_move(teeth, copy record)
  expect record.moves == [[], [], teeth]
}

fn make_moves(edit record: Record, moves: [List<Plot>]) {
  for fields in moves { expect record.add_move(fields, copy record) }
}

test "trying again drops the later turns and their hints, and remembers the first try" {
  (turn, hints_left): (Size, Int) = each((0, 3), (2, 2), (8, 2), (22, 2))
  var record = won_record()
  expect record.try_again(turn, won_record())
  expect record.moves == won_record().moves[..turn] and record.hints_left() == hints_left
  expect record.valley_number == 99999 and record.rival == :silas
  expect record.first_try == Coins { player: 84, rival: 58 }
  expect json.decode<Record>(json.encode(record)) == record
}

test "trying again is refused before the harvest, on the rival's turn, or after another's change" {
  (saved, turn, seen): (Record, Size, Record) = each(
    (won_record().before_turn(23), 8, won_record().before_turn(23)),
    (won_record(), 9, won_record()),
    (won_record(), 24, won_record()),
    (only_passes(24), 8, won_record()),
  )
  var record = copy saved
  expect not record.try_again(turn, seen) and record == saved
}

test "the same moves win a second try as they did the first, but only the first earns a badge" {
  var record = won_record()
  expect record.first_try is none and record.badge() == Rival.silas
  expect record.try_again(8, won_record())
  make_moves(edit record, won_record().moves[8..])
  expect record.replay().turns == won_record().replay().turns and record.badge() is none
}

test "the first try's result outlasts any number of tries, but not a new game" {
  var record = won_record()
  for turn in [8, 0, 4] {
    expect record.try_again(turn, copy record)
    make_moves(edit record, List.filled(24 - turn, []))
    expect record.first_try == Coins { player: 84, rival: 58 }
  }

  expect record.start_over(:silas, 99999, copy record) and record.first_try is none
}

// People have games saved, and friends swap valley numbers. The answers in the tests below are
// from the first release, so a change that alters one would spoil those. Don't just update the
// answer. Give Record a field that says which way it was drawn, and keep the old way for old games.

fn letters(game: Game) -> Text { game.land.spell(valley.plots.filter(is_field)) }

test "a game that the first release saved has the same words, purses and last letters" {
  record = won_record()
  game = record.replay()
  expect record.rival == :silas and record.hints_left() == 1
  expect game.turns.map(turn => turn.word).join(",")
    == "denies,trip,puce,rub,benefit,fin,cumin,reset,,self,script,opt,matzot,towed,delta,turtle,"
      + "rums,rams,goth,toss,sloth,other,oilfield,hire"
  expect (game.purses.player, game.purses.rival) == (84, 58)
  expect letters(game) == "esnenttophbdaleugouloefrftasdosedellobfenetpnsiahrdasleeful"
}

// All that's drawn in a game of passes: the first letters, the route and the last letters.
fn draws(valley_number: Int) -> Text {
  var game = Game(valley_number)
  var drawn = letters(game)
  while not game.is_over() {
    drawn.add(" {game.outlook().forecast[0]}")
    game.play([])
  }

  "{drawn} {letters(game)}"
}

test "a thousand valleys are sown, crossed and replanted as in the first release" {
  set_time_limit(120s)
  var drawn = ""
  for number in 1..=valley_count by 100 { drawn.add(draws(number)) }
  expect fnv.hash_32(drawn) == 3692958281
}
