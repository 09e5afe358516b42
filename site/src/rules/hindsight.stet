// What's shown of a turn that has been played, and what the player missed.
import ./game { Coins }
import ./outlook { Outlook, Worth }
import ./record { Record }
import ./rival
import ./route { turn_count }
import ./valley { Plot }

// A word, as it looked before it was claimed. `seized` has those of its fields that were the other
// family's. A pass has no fields.
pub data Choice { fields: List<Plot>, word: Text, worth: Worth, seized: List<Plot> }

fn choice(outlook: Outlook, fields: [Plot]) -> Choice {
  Choice {
    fields,
    word: outlook.land.spell(fields),
    worth: outlook.worth(fields),
    seized: fields.filter(field => outlook.land.owners[field] == outlook.mover.other()),
  }
}

fn Choice.swing(self) -> Int { @worth.gained + @worth.taken }

// The outlook and the purses are as they stood when the word was chosen. The first turn is 0. Only
// the player's turns have a hint, and only after the harvest.
pub data PastTurn {
  turn: Size,
  outlook: Outlook,
  purses: Coins,
  played: Choice,
  tax: Coins,
  hint: Choice?,
}

// This is none for a turn that hasn't been played.
pub fn look_back(record: Record, turn: Size) -> PastTurn? {
  game = record.replay()
  entry = try game.turns.get(turn)
  then = record.before_turn(turn).replay()
  outlook = then.outlook()
  hinted = if game.is_over() and entry.family == :player { rival.hint(outlook) } else { [] }
  PastTurn {
    turn,
    outlook,
    purses: then.purses,
    played: choice(outlook, entry.fields),
    tax: entry.tax,
    hint: if hinted.is_empty() { none } else { choice(outlook, hinted) },
  }
}

// How much more the hint's word would have swung. It's 0 if the player did as well or better.
pub fn PastTurn.miss(self) -> Int {
  hint = @hint else return 0
  max(0, hint.swing() - @played.swing())
}

// This is the earliest of those that tie, and none if the player missed nothing.
pub fn biggest_miss(record: Record) -> PastTurn? {
  var biggest: PastTurn? = none
  for turn in 0..turn_count {
    past = look_back(record, turn) else continue
    if past.miss() > (biggest?.miss() else 0) { biggest = past }
  }

  biggest
}
