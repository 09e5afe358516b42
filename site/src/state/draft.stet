// The word that the player is spelling, and what else they can do on their turn.
import widgets/toasts
import ../rules/rival
import ../rules/tracing
import ../rules/valley { Plot }
import ../rules/words
import ./looking_back
import ./present
import ./saved

// A word is the fields that were picked by hand, and then any letters that were typed. The fields
// for those are chosen afresh at each key, since a later letter can settle which were meant.
var picked: List<Plot> = []
var typed = ""

// The player's turn waits while they look back.
pub live can_play = present.is_players_turn and not looking_back.is_open
pub live can_take_hint = @can_play and saved.record.allows_hint(present.turn)

pub live fields = tracing.after_typing(present.outlook, @picked, @typed)
pub live letters = present.outlook.land.spell(@picked) + @typed
pub live is_on_the_land = @fields.size == @letters.size

pub live refusal = present.outlook.refusal(@fields)
pub live can_claim = @can_play and @is_on_the_land and @refusal is none

pub live land_if_claimed = {
  var land = present.outlook.land
  if @can_claim { land.grant(@fields, :player) }
  land
}

fn pick(take chain: List<Plot>) {
  if not @can_play or chain.size > words.longest { return }
  @picked = chain
  @typed = ""
}

pub fn tap(field: Plot) { pick(tracing.after_tap(@fields, field)) }

// A drag carries on from the last letter, and begins a new word from anywhere else.
pub fn drag_from(field: Plot) {
  if @fields.last() != field { pick([field]) }
}

pub fn drag_to(field: Plot) { pick(tracing.after_drag(@fields, field)) }

pub fn type_letter(letter: Str) {
  if @can_play and @letters.size < words.longest { @typed += letter }
}

pub fn take_back_letter() {
  if not @can_play { return }
  if @typed.is_empty() { _ = @picked.pop() } else { @typed.truncate(@typed.size - 1) }
}

pub fn take_hint() {
  if not @can_take_hint { return }
  hint = rival.hint(present.outlook)
  if hint.is_empty() {
    return toasts.show("There’s no word to suggest, so you may have to pass.")
  }

  if not saved.spend_hint(present.turn) { return }
  pick(hint)
  Window.focus("claim")
}

pub fn clear() {
  @picked = []
  @typed = ""
}

pub fn claim_fields() {
  if @can_claim { present.play(@fields) }
}

pub fn pass() {
  if @can_play { present.play([]) }
}
