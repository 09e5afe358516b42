// The game that's being played, and the pacing of its turns.
import storage
import ../rules/record { Record }
import ../rules/valley { Plot }
import ./draft

live saved = storage.slot("shadow-tax", Record {}, on.outside_change: drop_unfinished_turn())

// As much of the rival's word as it has spelled out so far.
pub var rival_fields: List<Plot> = []

pub live record = @saved.value
pub live rival = @record.rival
pub live game = @record.replay()
pub live outlook = @game.outlook()
pub live is_players_turn = not @game.is_over() and @game.mover() == :player
pub live is_rivals_turn = not @game.is_over() and @game.mover() == :rival

// The player passes if there are no fields.
pub fn play(fields: [Plot]) {
  if @is_players_turn { take_turn(fields) }
}

fn take_turn(fields: [Plot]) {
  seen = @record
  _ = @saved.change(it => it.add_move(fields, seen))
  drop_unfinished_turn()
}

fn drop_unfinished_turn() {
  @rival_fields = []
  draft.clear()
}

task play_for_rival {
  run while @is_rivals_turn
  restart on @record

  await sleep(1s)
  choice = @rival.choose(@game.outlook())
  for field in choice {
    @rival_fields.push(field)
    await sleep(200ms)
  }

  await sleep(500ms)
  take_turn(choice)
}
