// What's shown of a turn that has been played.
import ./game { Coins }
import ./outlook { Outlook, Worth }
import ./record { Record }
import ./valley { Plot }

// A word, as it looked before it was claimed. `seized` has those of its fields that were the other
// family's. A pass has no fields.
pub data Choice { fields: List<Plot>, word: Text, worth: Worth, seized: List<Plot> }

fn choice(outlook: Outlook, fields: [Plot]) -> Choice {
  Choice {
    fields,
    word: outlook.land.spell(fields),
    worth: outlook.worth(fields),
    seized: fields.filter(field => outlook.land.owners[field] == outlook.mover.other()),
  }
}

// The outlook and the purses are as they stood when the word was chosen. The first turn is 0.
pub data PastTurn { turn: Size, outlook: Outlook, purses: Coins, played: Choice, tax: Coins }

// This is none for a turn that hasn't been played.
pub fn look_back(record: Record, turn: Size) -> PastTurn? {
  entry = try record.replay().turns.get(turn)
  then = record.before_turn(turn).replay()
  outlook = then.outlook()
  PastTurn {
    turn,
    outlook,
    purses: then.purses,
    played: choice(outlook, entry.fields),
    tax: entry.tax,
  }
}
