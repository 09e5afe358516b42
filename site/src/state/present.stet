// The game as far as the page has played it out, and the pacing of its turns. It goes on while the
// player looks back.
import ../rules/game { Game, Turn }
import ../rules/valley { Plot }
import ./draft
import ./saved

// A turn is saved at once, but it's shown in stages. The fields change hands, the coins fall, and
// only then does the page catch up with the new letters, the purses and the kingdom.
pub data Playback { before: Game, turn: Turn, is_paying: Bool = false }

pub var playback: Playback? = none

// As much of the rival's word as it has spelled out so far.
pub var rival_fields: List<Plot> = []

// The game up to the last turn whose coins have fallen. During a playback, `saved.game` is a turn
// ahead of it.
pub live settled_game = @playback?.before else saved.game

// The turn that's under way. The first is 0, and this is 24 at the harvest.
pub live turn = @settled_game.turns.size

// A word's fields change hands here as soon as it's claimed.
pub live outlook = {
  var staged = @settled_game.outlook()
  if @playback is some(playback) {
    staged.land.grant(playback.turn.fields, playback.turn.family)
  }

  staged
}

live awaits_move = @playback is none and not @settled_game.is_over()
pub live is_rivals_turn = @awaits_move and @settled_game.mover() == :rival
pub live is_players_turn = @awaits_move and @settled_game.mover() == :player

// The player passes if there are no fields.
pub fn play(fields: [Plot]) {
  if @is_players_turn { take_turn(fields) }
}

fn take_turn(fields: [Plot]) {
  before = saved.game
  is_played = saved.add_move(fields)
  interrupt()
  if is_played and saved.game.turns.last() is some(turn) { play_back(Playback { before, turn }) }
}

action play_back(first_stage: Playback) {
  restart if running

  @playback = first_stage
  await sleep(350ms)
  @playback = Playback { ..first_stage, is_paying: true }
  await sleep(1100ms)
  @playback = none
}

// Drops whatever was under way, since the game has changed.
pub fn interrupt() {
  play_back.stop()
  @playback = none
  @rival_fields = []
  draft.clear()
}

task play_for_rival {
  run while @is_rivals_turn
  restart on saved.record

  // The kingdom takes this long to drift to its next place.
  await sleep(1s)
  choice = saved.rival.choose(@outlook)
  for field in choice {
    @rival_fields.push(field)
    await sleep(180ms)
  }

  await sleep(450ms)
  take_turn(choice)
}
