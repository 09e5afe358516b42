// The game that's being played, and the pacing of its turns.
import ../rules/game { Game, Turn }
import ../rules/valley { Plot }
import ./draft
import ./looking_back
import ./saved

// A turn is saved at once, but it's shown in stages. The fields change hands, the coins fall, and
// only then does the page catch up with the new letters, the purses and the kingdom.
pub data Playback { before: Game, turn: Turn, is_paying: Bool = false }

pub var playback: Playback? = none

// As much of the rival's word as it has spelled out so far.
pub var rival_fields: List<Plot> = []

// The game as it's shown, which is a turn behind the saved one during a playback.
pub live game = @playback?.before else saved.game

pub live outlook = {
  var shown = @game.outlook()
  if @playback is some(playback) { shown.land.grant(playback.turn.fields, playback.turn.family) }
  shown
}

live awaits_move = @playback is none and not @game.is_over()
pub live is_rivals_turn = @awaits_move and @game.mover() == :rival

// The player's turn waits while they look back, but the rival's doesn't.
pub live is_players_turn = @awaits_move and @game.mover() == :player and not looking_back.is_open
pub live allows_hint = @is_players_turn and saved.record.allows_hint(@game.turns.size)

// The player passes if there are no fields.
pub fn play(fields: [Plot]) {
  if @is_players_turn { take_turn(fields) }
}

fn take_turn(fields: [Plot]) {
  before = saved.game
  is_played = saved.add_move(fields)
  interrupt()
  if is_played and saved.game.turns.last() is some(turn) { play_back(Playback { before, turn }) }
}

action play_back(first_stage: Playback) {
  restart if running

  @playback = first_stage
  await sleep(350ms)
  @playback = Playback { ..first_stage, is_paying: true }
  await sleep(1100ms)
  @playback = none
}

// Drops whatever was under way, since the game has changed.
pub fn interrupt() {
  play_back.stop()
  @playback = none
  @rival_fields = []
  draft.clear()
}

task play_for_rival {
  run while @is_rivals_turn
  restart on saved.record

  // The kingdom takes this long to drift to its next place.
  await sleep(1s)
  choice = saved.rival.choose(@outlook)
  for field in choice {
    @rival_fields.push(field)
    await sleep(180ms)
  }

  await sleep(450ms)
  take_turn(choice)
}
