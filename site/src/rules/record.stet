// What's saved of a game. It has only the moves, so a game that's loaded goes through the same
// rules as one that's played.
import json { Json }
import ./game { Coins, Game, Outcome }
import ./rival { Rival }
import ./valley { Plot }

pub const valley_count = 99_999
const hints_per_game = 3

pub type ValleyNumber = Int where 1 <= it <= valley_count, "Choose a valley from 1 to 99999."

// This valley has plenty of easy words for a first turn.
const first_valley = 16

pub data Record {
  valley_number: ValleyNumber = first_valley,
  rival: Rival = :pip,
  moves: List<List<Plot>> = [],
  hinted_turns: List<Int> = [],
  // Only a second try has this. It's the purses at the first try's harvest.
  first_try: Coins? = none,
}

pub Record is Json

// The game after one more move, or none if that's illegal. It's for claims, which can't call
// `play`.
fn after_move(game: Game, fields: [Plot]) -> Game? {
  var next = copy game
  next.play(fields) catch _ { return none }
  next
}

// The game that comes of making all these moves, or none if one is illegal.
spec fn after_moves(start: Game, moves: [List<Plot>]) -> Game? {
  last = moves.last() else return start
  after_move(try after_moves(start, moves[..moves.size - 1]), last)
}

proof fn illegal_move_spoils_the_rest(start: Game, moves: [List<Plot>], at: Int) {
  require 0 <= at < moves.size
  claim if after_moves(start, moves[..at + 1]) is none { after_moves(start, moves) is none }

  if at < moves.size - 1 {
    illegal_move_spoils_the_rest(start, moves[..moves.size - 1], at)
  }
}

// A game's earlier self has the start of its ledger and the letters of the next word in it, and
// knows no more of the route.
spec fn leads_to(then: Game, turn: Size, now: Game) -> Bool {
  turn <= now.turns.size
    and then.turns == now.turns[..turn]
    and (turn == now.turns.size
      or now.turns[turn].word == then.land.letters_on(now.turns[turn].fields))
    and now.known_route().starts_with(then.known_route())
}

proof fn earlier_moves_lead_to_it(start: Game, moves: [List<Plot>], turn: Size) {
  require start.turns.is_empty() and turn <= moves.size
  claim if after_moves(start, moves) is some(whole) {
    whole.turns.size == moves.size
      and after_moves(start, moves[..turn]) is some(then)
      and leads_to(then, turn, whole)
  }

  if not moves.is_empty() {
    earlier_moves_lead_to_it(start, moves[..moves.size - 1], min(turn, moves.size - 1))
  }
}

// This stops at an illegal move, which a record has only if it was edited, or if one of its words
// has since left the list.
pub fn Record.replay(self) -> Game {
  spec played = result.turns.size
  claim played <= @moves.size and result.turns.map(turn => turn.fields) == @moves[..played]
  claim identical(after_moves(Game(@valley_number), @moves[..played]), some(result))
  claim played == @moves.size or after_move(result, @moves[played]) is none
  claim if after_moves(Game(@valley_number), @moves) is some(whole) { identical(result, whole) }
  claim played == @moves.size or @game_at(@moves.size) is none

  // The moves before any of its turns give the game that it passed through then.
  claim every turn in 0..=played {
    @game_at(turn) is some(then) and leads_to(then, turn, result)
  }

  var game = Game(@valley_number)
  for at, fields in @moves {
    invariant game.turns.map(turn => turn.fields) == @moves[..at]
    invariant identical(after_moves(Game(@valley_number), @moves[..at]), some(game))

    proof illegal_move_spoils_the_rest(Game(@valley_number), @moves, at)
    game.play(fields) catch _ { break }
  }

  spec legal = @moves[..game.turns.size]
  prove every turn in 0..=legal.size {
    @game_at(turn) is some(then) and leads_to(then, turn, game)
  } by {
    earlier_moves_lead_to_it(Game(@valley_number), legal, turn)
    prove legal[..turn] == @moves[..turn]
  }

  game
}

// The game that stood when a turn began, if the moves before it are all there and all legal.
pub spec fn Record.game_at(self, turn: Size) -> Game? {
  if turn > @moves.size { return none }
  after_moves(Game(@valley_number), @moves[..turn])
}

// The record as it was when a turn began. The first turn is 0.
pub fn Record.before_turn(self, turn: Size) -> Record {
  claim identical(result, Record { ..self, moves: result.moves, hinted_turns: result.hinted_turns })
  claim result.moves == @moves[..min(turn, @moves.size)]
  claim result.hinted_turns == @hinted_turns.filter(hinted => hinted < turn)

  Record {
    ..self,
    moves: @moves.first_items(turn),
    hinted_turns: @hinted_turns.filter(hinted => hinted < turn),
  }
}

// Adds a move that was chosen while looking at `seen`. Returns false if it's illegal, or if another
// tab has changed the game since.
pub fn Record.add_move(edit self, fields: [Plot], seen: Record) -> Bool {
  spec before = old self
  spec shown = before.replay()
  claim result == (before == seen and after_move(shown, fields) is not none)
  claim if not result { identical(self, before) }

  // The move goes after those that could be replayed, and nothing else changes.
  claim if result { @moves == before.moves[..shown.turns.size] + [fields] }
  claim identical(self, Record { ..before, moves: @moves })

  // Loading the record gives just the game that the move led to.
  claim if result { identical(some(@replay()), after_move(shown, fields)) }

  // From now on, this turn is remembered as it was shown, and the earlier ones as they were.
  claim if result { identical(@game_at(shown.turns.size), some(shown)) }
  claim every turn in 0..shown.turns.size { identical(@game_at(turn), before.game_at(turn)) }

  if self != seen { return false }
  var game = @replay()
  game.play(fields) catch _ { return false }
  @moves = game.turns.map(turn => turn.fields)

  spec start = Game(@valley_number)
  prove @moves == before.moves[..shown.turns.size] + [fields]
  prove identical(after_moves(start, @moves), some(game))
  true
}

// Starts a game that was asked for while looking at `seen`. Returns false if another tab has
// changed the game since, so that nobody ends a game that they haven't seen.
pub fn Record.start_over(
  edit self,
  rival: Rival,
  valley_number: ValleyNumber,
  seen: Record,
) -> Bool {
  claim result == (old self == seen)
  claim if not result { identical(self, old self) }
  claim if result { @rival == rival and @valley_number == valley_number }
  claim if result {
    @moves.is_empty() and @hinted_turns.is_empty() and @first_try is none
  }

  if self != seen { return false }
  self = Record { valley_number, rival }
  true
}

// Goes back to one of the player's turns in the finished game `seen`. Returns false if it isn't
// such a turn, or if another tab has changed the game since.
pub fn Record.try_again(edit self, turn: Size, seen: Record) -> Bool {
  spec before = old self
  spec finished = before.replay()
  claim result == (before == seen and finished.turns.size == 24 and turn < 24 and turn % 2 == 0)
  claim if not result { identical(self, before) }
  claim @valley_number == before.valley_number and @rival == before.rival

  // It's the very game that stood at that turn, with the hints that had been spent by then.
  claim if result {
    before.game_at(turn) is some(then) and if @replay() returns loaded { identical(loaded, then) }
  }

  claim if result {
    @moves == before.moves[..turn] and @replay().turns == finished.turns[..turn]
  }

  claim if result {
    @hinted_turns == before.hinted_turns.filter(hinted => hinted < turn)
  }

  // It's a second try, which remembers the first however many came between.
  claim if result and before.first_try is none { @first_try == finished.purses }
  claim if before.first_try is not none { @first_try == before.first_try }

  game = @replay()
  if self != seen or not game.can_try_again(turn) { return false }
  self = Record { ..@before_turn(turn), first_try: @first_try else game.purses }
  prove @moves == before.moves[..turn] and @moves[..turn] == @moves
  true
}

// The rival whose Beaten badge this game has earned. A second try earns none, since the player has
// seen its route.
pub fn Record.badge(self) -> Rival? {
  spec game = @replay()
  claim (result is not none)
    == (@first_try is none and game.turns.size == 24 and game.purses.player > game.purses.rival)
  claim result is none or result == @rival

  if @first_try is none and @replay().outcome() == Outcome.won(:player) { @rival } else { none }
}

pub fn Record.hints_left(self) -> Int { max(0, hints_per_game - @hinted_turns.size) }

// It costs nothing to see the same turn's hint again.
pub fn Record.allows_hint(self, turn: Int) -> Bool { @hints_left() > 0 or @hinted_turns.has(turn) }

// Pays for a hint that was asked for while looking at `seen`. Returns false if there's none left,
// or if another tab has changed the game since.
pub fn Record.spend_hint(edit self, turn: Int, seen: Record) -> Bool {
  spec before = old self
  spec is_repeat = before.hinted_turns.has(turn)
  claim result == (before == seen and (is_repeat or before.hinted_turns.size < 3))
  claim @hinted_turns == before.hinted_turns + if result and not is_repeat { [turn] } else { [] }
  claim identical(self, Record { ..before, hinted_turns: @hinted_turns })

  // Nobody gets a fourth hint.
  claim @hinted_turns.size <= max(3, before.hinted_turns.size)

  if self != seen or not @allows_hint(turn) { return false }
  if not @hinted_turns.has(turn) { @hinted_turns.push(turn) }
  true
}
