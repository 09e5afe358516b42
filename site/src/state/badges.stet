// The rivals that the player has beaten, which are kept from one game to the next.
import storage
import ../rules/rival { Rival }
import ./saved

// These are kept as the game is, and saved.stet says why there are two slots.
live old_slot = storage.slot("shadow-tax-beaten", List<Rival>())
live slot = storage.slot("shadow-tax-beaten", @old_slot.value, area: :unsent)

pub fn has_beaten(other: Rival) -> Bool { @slot.value.has(other) }

live earned = saved.record.badge()

task remember_win {
  restart on @earned

  loser = @earned else return
  @slot.change(it => if not it.has(loser) { it.push(loser) })
}
