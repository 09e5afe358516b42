// Which valleys the game may pick for the player.
import ./game { Game }
import ./record { ValleyNumber }
import ./search { is_playable }
import ./valley { Plot }

// Whether the player can claim an everyday word on turn 1.
pub spec fn opens_well(number: ValleyNumber) -> Bool {
  any fields: List<Plot> { is_playable(Game(number).outlook(), :everyday, fields) }
}
