// The game that's being played, and the pacing of its turns.
import json
import storage
import ../rules/game { Game, Turn }
import ../rules/record { Record, ValleyNumber }
import ../rules/rival { Rival }
import ../rules/valley { Plot }
import ./draft
import ./looking_back

// Earlier releases saved to :local. What they left stands in until there's a save in :unsent. It
// isn't copied as the page opens, since a kill may have made a newer save seem to be missing.
live old_saved = storage.slot("shadow-tax", Record {}, on.outside_change: follow_old_release())
live old_beaten = storage.slot("shadow-tax-beaten", List<Rival>())

// Only :unsent outlasts a browser that's killed. What the kill took comes back a moment after the
// page opens, as an outside change.
live saved = storage.slot(
  "shadow-tax",
  @old_saved.value,
  from_text: read_record,
  area: :unsent,
  on.outside_change: start_afresh(),
)

live beaten = storage.slot("shadow-tax-beaten", @old_beaten.value, area: :unsent)

// A damaged save opens as the first game, and not as the older one that's still in :local.
fn read_record(text: Str) -> Record? { json.try_decode<Record>(text) else Record {} }

fn follow_old_release() {
  if @saved.found is none { start_afresh() }
}

// A turn is saved at once, but it's shown in stages. The fields change hands, the coins fall, and
// only then does the page catch up with the new letters, the purses and the kingdom.
pub data Playback { before: Game, turn: Turn, is_paying: Bool = false }

pub var playback: Playback? = none

// As much of the rival's word as it has spelled out so far.
pub var rival_fields: List<Plot> = []

pub live record = @saved.value
pub live rival = @record.rival

// The game as it's saved, and as it's shown, which is a turn behind during a playback.
pub live latest = @record.replay()
pub live game = @playback?.before else @latest

pub live outlook = {
  var shown = @game.outlook()
  if @playback is some(playback) { shown.land.grant(playback.turn.fields, playback.turn.family) }
  shown
}

live awaits_move = @playback is none and not @game.is_over()
pub live is_rivals_turn = @awaits_move and @game.mover() == :rival

// The player's turn waits while they look back, but the rival's doesn't.
pub live is_players_turn = @awaits_move and @game.mover() == :player and not looking_back.is_open
pub live allows_hint = @is_players_turn and @record.allows_hint(@game.turns.size)

// Returns false if another tab has changed the game, which this one now shows.
pub fn start(against: Rival, valley_number: ValleyNumber) -> Bool {
  seen = @record
  is_started = @saved.change(it => it.start_over(against, valley_number, seen))
  start_afresh()
  is_started
}

// Returns false if the saved game is no longer `seen`. This tab then shows the one that is.
pub fn try_again(turn: Size, seen: Record) -> Bool {
  is_rewound = @saved.change(it => it.try_again(turn, seen))
  start_afresh()
  is_rewound
}

// Returns false if the hint mustn't be shown.
pub fn spend_hint() -> Bool {
  (turn, seen) = (@game.turns.size, @record)
  @saved.change(it => it.spend_hint(turn, seen))
}

// The player passes if there are no fields.
pub fn play(fields: [Plot]) {
  if @is_players_turn { take_turn(fields) }
}

fn take_turn(fields: [Plot]) {
  (seen, before) = (@record, @latest)
  is_played = @saved.change(it => it.add_move(fields, seen))
  interrupt()
  if is_played and @latest.turns.last() is some(turn) { play_back(Playback { before, turn }) }
}

action play_back(first_stage: Playback) {
  restart if running

  @playback = first_stage
  await sleep(350ms)
  @playback = Playback { ..first_stage, is_paying: true }
  await sleep(1100ms)
  @playback = none
}

// Drops whatever was under way, since the game has changed.
fn interrupt() {
  play_back.stop()
  @playback = none
  @rival_fields = []
  draft.clear()
}

// The game may now be another one altogether, so its past is dropped too.
fn start_afresh() {
  interrupt()
  looking_back.close()
}

task play_for_rival {
  run while @is_rivals_turn
  restart on @record

  // The kingdom takes this long to drift to its next place.
  await sleep(1s)
  choice = @rival.choose(@outlook)
  for field in choice {
    @rival_fields.push(field)
    await sleep(180ms)
  }

  await sleep(450ms)
  take_turn(choice)
}

pub fn has_beaten(other: Rival) -> Bool { @beaten.value.has(other) }

live badge = @record.badge()

task remember_win {
  restart on @badge

  loser = @badge else return
  @beaten.change(it => if not it.has(loser) { it.push(loser) })
}
