// The earlier turn that the page is showing, if any. The game goes on behind it.
import widgets/dialog
import widgets/toasts
import ../rules/hindsight
import ./present
import ./saved

// The first turn is 0.
var turn: Size? = none
pub var shows_hint = false

pub live is_open = @turn is not none

// A turn is saved before its coins fall, and can't be looked at until they have.
live settled_record = saved.record.before_turn(present.turn)

pub live past = if @turn is some(turn) { hindsight.look_back(@settled_record, turn) } else { none }
pub live has_earlier = @turn is some(turn) and turn > 0
pub live has_later = @turn is some(turn) and turn + 1 < present.turn

// The word whose chain is drawn on the past.
pub live choice = if @shows_hint { @past?.hint } else { @past?.played }

fn go_to(wanted: Size?) {
  @turn = wanted
  @shows_hint = false
}

pub fn open(wanted: Size) {
  go_to(wanted)
  Window.focus("look-back-title")
}

pub fn go_earlier() {
  if @has_earlier and @turn is some(turn) { go_to(turn - 1) }
}

pub fn go_later() {
  if @has_later and @turn is some(turn) { go_to(turn + 1) }
}

pub fn toggle_hint() { @shows_hint = not @shows_hint }

pub fn close() { go_to(none) }

pub fn back_to_game() {
  close()
  Window.focus(if present.settled_game.is_over() { "result" } else { "claim" })
}

pub action ask_to_try_again(from: Size) {
  skip if running

  // Another tab may change the game while the question is up, so this is read before it's asked.
  seen = saved.record
  is_confirmed = await dialog.confirm(
    "Try again from turn {from + 1}?",
    detail: "The turns from there on will be dropped. It will be a second try, which earns no badge.",
    accept: "Try again",
  )

  if not is_confirmed { return }
  if not saved.try_again(from, seen) {
    toasts.show("The game has changed in another tab, so it’s been left as it is.")
  }

  back_to_game()
}
