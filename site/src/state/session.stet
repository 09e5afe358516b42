// The game that's being played, and the pacing of its turns.
import ../rules/game { Game }
import ../rules/rival { Rival }
import ../rules/valley { Plot }

pub var game = Game(16)
pub var rival = Rival.pip

// As much of the rival's word as it has spelled out so far.
pub var rival_fields: List<Plot> = []

pub live outlook = @game.outlook()
pub live is_players_turn = not @game.is_over() and @game.mover() == :player
pub live is_rivals_turn = not @game.is_over() and @game.mover() == :rival

// The player passes if there are no fields.
pub fn play(fields: [Plot]) {
  if @is_players_turn { @game.play(fields) }
}

task play_for_rival {
  run while @is_rivals_turn

  await sleep(1s)
  choice = @rival.choose(@game.outlook())
  for field in choice {
    @rival_fields.push(field)
    await sleep(200ms)
  }

  await sleep(500ms)
  @rival_fields = []
  @game.play(choice)
}
