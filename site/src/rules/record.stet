// What's saved of a game. It has only the moves, so a game that's loaded goes through the same
// rules as one that's played.
import json { Json }
import ./game { Coins, Game, Outcome }
import ./rival { Rival }
import ./valley { Plot }

pub const valley_count = 99_999
const hints_per_game = 3

pub type ValleyNumber = Int where 1 <= it <= valley_count, "Choose a valley from 1 to 99999."

// This valley has plenty of easy words for a first turn.
const first_valley = 16

pub data Record {
  valley_number: ValleyNumber = first_valley,
  rival: Rival = :pip,
  moves: List<List<Plot>> = [],
  hinted_turns: List<Int> = [],
  // Only a second try has this. It's the purses at the first try's harvest.
  first_try: Coins? = none,
}

pub Record is Json

// The game after one more move, or none if that's illegal. It's for claims, which can't call
// `play`.
fn after_move(game: Game, fields: [Plot]) -> Game? {
  var next = copy game
  next.play(fields) catch _ { return none }
  next
}

// The game that comes of making all these moves, or none if one is illegal.
spec fn after_moves(start: Game, moves: [List<Plot>]) -> Game? {
  last = moves.last() else return start
  after_move(try after_moves(start, moves[..moves.size - 1]), last)
}

proof fn illegal_move_spoils_the_rest(start: Game, moves: [List<Plot>], at: Int) {
  require 0 <= at < moves.size
  claim if after_moves(start, moves[..at + 1]) is none { after_moves(start, moves) is none }

  if at < moves.size - 1 {
    illegal_move_spoils_the_rest(start, moves[..moves.size - 1], at)
  }
}

// This stops at an illegal move, which a record has only if it was edited, or if one of its words
// has since left the list.
pub fn Record.replay(self) -> Game {
  spec played = result.turns.size
  claim played <= @moves.size and result.turns.map(turn => turn.fields) == @moves[..played]
  claim identical(after_moves(Game(@valley_number), @moves[..played]), some(result))
  claim played == @moves.size or after_move(result, @moves[played]) is none
  claim if after_moves(Game(@valley_number), @moves) is some(whole) { identical(result, whole) }

  var game = Game(@valley_number)
  for at, fields in @moves {
    invariant game.turns.map(turn => turn.fields) == @moves[..at]
    invariant identical(after_moves(Game(@valley_number), @moves[..at]), some(game))

    proof illegal_move_spoils_the_rest(Game(@valley_number), @moves, at)
    game.play(fields) catch _ { break }
  }

  game
}

// The record as it was when a turn began. The first turn is 0.
pub fn Record.before_turn(self, turn: Size) -> Record {
  Record {
    ..self,
    moves: @moves.first_items(turn),
    hinted_turns: @hinted_turns.filter(hinted => hinted < turn),
  }
}

// Adds a move that was chosen while looking at `seen`. Returns false if it's illegal, or if another
// tab has changed the game since.
pub fn Record.add_move(edit self, fields: [Plot], seen: Record) -> Bool {
  spec before = old self
  spec shown = before.replay()
  claim result == (before == seen and after_move(shown, fields) is not none)
  claim if not result { identical(self, before) }

  // The move goes after those that could be replayed, and nothing else changes.
  claim if result { @moves == before.moves[..shown.turns.size] + [fields] }
  claim identical(self, Record { ..before, moves: @moves })

  // Loading the record gives just the game that the move led to.
  claim if result { identical(some(@replay()), after_move(shown, fields)) }

  if self != seen { return false }
  var game = @replay()
  game.play(fields) catch _ { return false }
  @moves = game.turns.map(turn => turn.fields)

  spec start = Game(@valley_number)
  prove @moves == before.moves[..shown.turns.size] + [fields]
  prove identical(after_moves(start, @moves), some(game))
  true
}

// Starts a game that was asked for while looking at `seen`. Returns false if another tab has
// changed the game since, so that nobody ends a game that they haven't seen.
pub fn Record.start_over(
  edit self,
  rival: Rival,
  valley_number: ValleyNumber,
  seen: Record,
) -> Bool {
  claim result == (old self == seen)
  claim if not result { identical(self, old self) }
  claim if result { @rival == rival and @valley_number == valley_number }
  claim if result {
    @moves.is_empty() and @hinted_turns.is_empty() and @first_try is none
  }

  if self != seen { return false }
  self = Record { valley_number, rival }
  true
}

// Goes back to one of the player's turns in the finished game `seen`. Returns false if it isn't
// such a turn, or if another tab has changed the game since.
pub fn Record.try_again(edit self, turn: Size, seen: Record) -> Bool {
  game = @replay()
  if self != seen or not game.can_try_again(turn) { return false }
  self = Record { ..@before_turn(turn), first_try: @first_try else game.purses }
  true
}

// The rival whose Beaten badge this game has earned. A second try earns none, since the player has
// seen its route.
pub fn Record.badge(self) -> Rival? {
  if @first_try is none and @replay().outcome() == Outcome.won(:player) { @rival } else { none }
}

pub fn Record.hints_left(self) -> Int { max(0, hints_per_game - @hinted_turns.size) }

// It costs nothing to see the same turn's hint again.
pub fn Record.allows_hint(self, turn: Int) -> Bool { @hints_left() > 0 or @hinted_turns.has(turn) }

// Pays for a hint that was asked for while looking at `seen`. Returns false if there's none left,
// or if another tab has changed the game since.
pub fn Record.spend_hint(edit self, turn: Int, seen: Record) -> Bool {
  spec before = old self
  spec is_repeat = before.hinted_turns.has(turn)
  claim result == (before == seen and (is_repeat or before.hinted_turns.size < 3))
  claim @hinted_turns == before.hinted_turns + if result and not is_repeat { [turn] } else { [] }
  claim identical(self, Record { ..before, hinted_turns: @hinted_turns })

  // Nobody gets a fourth hint.
  claim @hinted_turns.size <= max(3, before.hinted_turns.size)

  if self != seen or not @allows_hint(turn) { return false }
  if not @hinted_turns.has(turn) { @hinted_turns.push(turn) }
  true
}
