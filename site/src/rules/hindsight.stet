// What's shown of a turn that has been played, and what the player missed.
import ./game { Coins }
import ./outlook { Effect, Outlook, forecast_turns }
import ./record { Record }
import ./rival
import ./route { turn_count }
import ./valley { Plot }

// How many turns of the route are shown after a past turn's forecast.
const further_turns = 5

// A word, as it looked before it was claimed. `seized` has those of its fields that were the other
// family's. A pass has no fields.
pub data Choice { fields: List<Plot>, word: Text, effect: Effect, seized: List<Plot> }

fn choice(outlook: Outlook, fields: [Plot]) -> Choice {
  Choice {
    fields,
    word: outlook.land.spell(fields),
    effect: outlook.effect(fields),
    seized: fields.filter(field => outlook.land.owners[field] == outlook.mover.other()),
  }
}

// The outlook and the purses are as they stood when the word was chosen. The first turn is 0. Only
// the player's turns have a hint, and only after the harvest.
pub data PastTurn {
  turn: Size,
  outlook: Outlook,
  // Where the kingdom goes after that forecast. It stops at the end of the present one.
  further: List<Plot>,
  purses: Coins,
  played: Choice,
  tax: Coins,
  hint: Choice?,
}

// This is none for a turn that hasn't been played.
pub fn look_back(record: Record, turn: Size) -> PastTurn? {
  spec now = record.replay()
  claim (result is none) == (turn >= now.turns.size)

  // It's the game that stood then, with the word and the tax that the ledger has.
  claim if result is some(past) {
    record.game_at(turn) is some(then)
      and identical(past.outlook, then.outlook())
      and past.purses == then.purses
  }

  claim if result is some(past) {
    past.turn == turn
      and past.played.fields == now.turns[turn].fields
      and past.played.word == now.turns[turn].word
      and past.tax == now.turns[turn].tax
  }

  // Just the player's turns have a hint, and not until the harvest.
  claim if result is some(past) {
    (past.hint?.fields else [])
      == if now.turns.size == 24 and turn % 2 == 0 { rival.hint(past.outlook) } else { [] }
  }

  // The further route has the five turns after the forecast, unless the harvest or the end of the
  // present forecast comes first.
  claim if result is some(past) {
    past.further.size == max(0, min(5, min(24, now.turns.size + 5) - (turn + 5)))
  }

  claim if result is some(past) {
    every ahead, kingdom in past.further { kingdom == now.known_route()[turn + 5 + ahead] }
  }

  // Nothing is given away: no word that nobody has played, and none of the route that's still
  // hidden.
  claim if now.turns.size < 24 { result?.hint is none }
  claim if result is some(past) { now.known_route()[turn..].starts_with(past.outlook.forecast) }

  game = record.replay()
  entry = try game.turns.get(turn)
  cut = record.before_turn(turn)
  then = cut.replay()
  prove cut.moves == record.moves[..turn]
  prove record.game_at(turn) is not none
  prove identical(cut.game_at(turn), record.game_at(turn))
  prove cut.moves[..turn] == cut.moves
  prove then.turns.size == turn
  prove identical(record.game_at(turn), some(then))
  outlook = then.outlook()
  prove game.known_route().starts_with(then.known_route())
  prove outlook.forecast == then.known_route()[turn..]
  hinted = if game.is_over() and entry.family == :player { rival.hint(outlook) } else { [] }
  PastTurn {
    turn,
    outlook,
    further: game.route_from(turn + forecast_turns).first_items(further_turns),
    purses: then.purses,
    played: choice(outlook, entry.fields),
    tax: entry.tax,
    hint: if hinted.is_empty() { none } else { choice(outlook, hinted) },
  }
}

// Whether the player saw the kingdom over this plot on that turn, or sees it in the forecast now.
spec fn has_been_shown(record: Record, turn: Int, kingdom: Plot) -> Bool {
  now = record.replay()
  if turn >= now.turns.size {
    return now.outlook().forecast.get(turn - now.turns.size) == kingdom
  }

  record.game_at(turn) is some(then) and then.outlook().forecast.first() == kingdom
}

proof fn known_route_has_been_shown(record: Record, turn: Int) {
  claim if record.replay() returns now and 0 <= turn < now.known_route().size {
    has_been_shown(record, turn, now.known_route()[turn])
  }
}

// A further arrow never tells the player anything new about the route.
pub proof fn further_route_gives_nothing_away(record: Record, turn: Size, ahead: Size) {
  claim if look_back(record, turn) is some(past) and past.further.get(ahead) is some(kingdom) {
    has_been_shown(record, turn + 5 + ahead, kingdom)
  }

  known_route_has_been_shown(record, turn + 5 + ahead)
}

// The coins that these fields were due over the further turns, whoever held them.
pub fn PastTurn.due_further(self, fields: [Plot]) -> Int {
  // Each field is due one coin for each of those turns that shades it.
  claim result == fields.sum(field => @further.count(kingdom => valley.is_shaded(field, kingdom)))

  @further.sum(kingdom => fields.count(field => valley.is_shaded(field, kingdom)))
}

// How much more the hint's word would have swung. It's 0 if the player did as well or better.
pub fn PastTurn.miss(self) -> Int {
  claim if @hint?.effect is some(hinted) {
    result == max(0, hinted.gained + hinted.taken - @played.effect.gained - @played.effect.taken)
  } else {
    result == 0
  }

  hint = @hint else return 0
  max(0, hint.effect.swing() - @played.effect.swing())
}

// This is the earliest of those that tie, and none if the player missed nothing.
pub fn biggest_miss(record: Record) -> PastTurn? {
  claim if result is some(biggest) {
    biggest.miss() > 0 and identical(result, look_back(record, biggest.turn))
  }

  claim every turn in 0..24 {
    if look_back(record, turn) is some(past) and past.miss() > 0 {
      result is some(biggest)
        and (past.miss() < biggest.miss()
          or (past.miss() == biggest.miss() and biggest.turn <= turn))
    }
  }

  var biggest: PastTurn? = none
  for turn in 0..turn_count {
    invariant if biggest is some(best) { best.turn < turn and best.miss() > 0 }
    invariant every earlier in 0..turn {
      if look_back(record, earlier) is some(past) and past.miss() > 0 {
        biggest is some(best)
          and (past.miss() < best.miss() or (past.miss() == best.miss() and best.turn <= earlier))
      }
    }

    past = look_back(record, turn) else continue
    if past.miss() > (biggest?.miss() else 0) { biggest = past }
  }

  biggest
}
