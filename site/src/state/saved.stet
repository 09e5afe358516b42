// The game that's kept in the browser, which all its tabs share. A move is in it from the moment
// that it's made, so read this to learn what a change would keep or replace.
import json
import storage
import ../rules/record { Record, ValleyNumber }
import ../rules/rival { Rival }
import ../rules/valley { Plot }
import ./looking_back
import ./present

// Earlier releases saved to :local. What they left stands in until there's a save in :unsent. It
// isn't copied as the page opens, since a kill may have made a newer save seem to be missing.
live old_slot = storage.slot("shadow-tax", Record {}, on.outside_change: follow_old_release())

// Only :unsent outlasts a browser that's killed. What the kill took comes back a moment after the
// page opens, as an outside change.
live slot = storage.slot(
  "shadow-tax",
  @old_slot.value,
  from_text: read_record,
  area: :unsent,
  on.outside_change: start_afresh(),
)

// A damaged save opens as the first game, and not as the older one that's still in :local.
fn read_record(text: Str) -> Record? { json.try_decode<Record>(text) else Record {} }

fn follow_old_release() {
  if @slot.found is none { start_afresh() }
}

// What's stored, and the game that its moves lead to.
pub live record = @slot.value
pub live game = @record.replay()

pub live rival = @record.rival

// Returns false if the move is illegal, or if another tab has changed the game.
pub fn add_move(fields: [Plot]) -> Bool {
  seen = @record
  @slot.change(it => it.add_move(fields, seen))
}

// Returns false if the hint mustn't be shown.
pub fn spend_hint(turn: Size) -> Bool {
  seen = @record
  @slot.change(it => it.spend_hint(turn, seen))
}

// Returns false if another tab has changed the game, which this one now shows.
pub fn start_over(against: Rival, valley_number: ValleyNumber) -> Bool {
  seen = @record
  is_started = @slot.change(it => it.start_over(against, valley_number, seen))
  start_afresh()
  is_started
}

// Returns false if the saved game is no longer `seen`. This tab then shows the one that is.
pub fn try_again(turn: Size, seen: Record) -> Bool {
  is_rewound = @slot.change(it => it.try_again(turn, seen))
  start_afresh()
  is_rewound
}

// The game may now be another one altogether, so the page drops what it was doing with the last.
fn start_afresh() {
  present.interrupt()
  looking_back.close()
}
