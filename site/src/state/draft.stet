// The word that the player is spelling.
import widgets/toasts
import ../rules/rival
import ../rules/tracing
import ../rules/valley { Plot }
import ../rules/words
import ./saved
import ./session

// A word is the fields that were picked by hand, and then any letters that were typed. The fields
// for those are chosen afresh at each key, since a later letter can settle which were meant.
var picked: List<Plot> = []
var typed = ""

pub live fields = tracing.after_typing(session.outlook, @picked, @typed)
pub live letters = session.outlook.land.spell(@picked) + @typed
pub live is_on_the_land = @fields.size == @letters.size

pub live refusal = session.outlook.refusal(@fields)
pub live can_claim = session.is_players_turn and @is_on_the_land and @refusal is none

pub live land_if_claimed = {
  var land = session.outlook.land
  if @can_claim { land.grant(@fields, :player) }
  land
}

fn pick(take chain: List<Plot>) {
  if not session.is_players_turn or chain.size > words.longest { return }
  @picked = chain
  @typed = ""
}

pub fn tap(field: Plot) { pick(tracing.after_tap(@fields, field)) }

// A drag carries on from the last letter, and begins a new word from anywhere else.
pub fn drag_from(field: Plot) {
  if @fields.last() != field { pick([field]) }
}

pub fn drag_to(field: Plot) { pick(tracing.after_drag(@fields, field)) }

pub fn type_letter(letter: Str) {
  if session.is_players_turn and @letters.size < words.longest { @typed += letter }
}

pub fn take_back_letter() {
  if not session.is_players_turn { return }
  if @typed.is_empty() { _ = @picked.pop() } else { @typed.truncate(@typed.size - 1) }
}

pub fn take_hint() {
  if not session.allows_hint { return }
  hint = rival.hint(session.outlook)
  if hint.is_empty() {
    return toasts.show("There’s no word to suggest, so you may have to pass.")
  }

  if not saved.spend_hint(session.game.turns.size) { return }
  pick(hint)
  Window.focus("claim")
}

pub fn clear() {
  @picked = []
  @typed = ""
}

pub fn claim_fields() {
  if @can_claim { session.play(@fields) }
}
