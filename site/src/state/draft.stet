// The word that the player is spelling.
import ../rules/tracing
import ../rules/valley { Plot }
import ./session

pub var fields: List<Plot> = []

pub live refusal = session.outlook.refusal(@fields)
pub live can_claim = session.is_players_turn and @refusal is none

pub live land_if_claimed = {
  var land = session.outlook.land
  if @can_claim { land.grant(@fields, :player) }
  land
}

pub fn tap(field: Plot) {
  if session.is_players_turn { @fields = tracing.after_tap(@fields, field) }
}

// A drag carries on from the last letter, and begins a new word from anywhere else.
pub fn drag_from(field: Plot) {
  if session.is_players_turn and @fields.last() != field { @fields = [field] }
}

pub fn drag_to(field: Plot) {
  if session.is_players_turn { @fields = tracing.ending_at(@fields, field) }
}

pub fn clear() { @fields = [] }

pub fn claim_fields() {
  if @can_claim { session.play(@fields) }
}
