// What's saved of a game. It has only the moves, so a game that's loaded goes through the same
// rules as one that's played.
import json { Json }
import ./game { Game }
import ./rival { Rival }
import ./valley { Plot }

pub const valley_count = 99_999
const hints_per_game = 3

pub type ValleyNumber = Int where 1 <= it <= valley_count, "Choose a valley from 1 to 99999."

// This valley has plenty of easy words for a first turn.
const first_valley = 16

pub data Record {
  valley_number: ValleyNumber = first_valley,
  rival: Rival = :pip,
  moves: List<List<Plot>> = [],
  hinted_turns: List<Int> = [],
}

pub Record is Json

// This stops at an illegal move, which a record has only if it was edited, or if one of its words
// has since left the list.
pub fn Record.replay(self) -> Game {
  var game = Game(@valley_number)
  for fields in @moves {
    game.play(fields) catch _ { break }
  }

  game
}

// Adds a move that was chosen while looking at `seen`. Returns false if it's illegal, or if another
// tab has changed the game since.
pub fn Record.add_move(edit self, fields: [Plot], seen: Record) -> Bool {
  claim if result { old self == seen } else { identical(self, old self) }

  if self != seen { return false }
  var game = @replay()
  game.play(fields) catch _ { return false }
  @moves = game.turns.map(turn => turn.fields)
  true
}

pub fn Record.hints_left(self) -> Int { max(0, hints_per_game - @hinted_turns.size) }

// It costs nothing to see the same turn's hint again.
pub fn Record.allows_hint(self, turn: Int) -> Bool { @hints_left() > 0 or @hinted_turns.has(turn) }

pub fn Record.spend_hint(edit self, turn: Int) {
  if not @hinted_turns.has(turn) { @hinted_turns.push(turn) }
}
