// All that a family can know when it's their turn. The page draws this, and it's all that the rival
// is given. The rest of the route, and the letters to come, stay private to the Game.
import ./land { Family, Land, is_chain }
import ./valley { Plot }
import ./words

// The forecast covers this turn and the next four.
pub const forecast_turns = 5

pub data Outlook {
  land: Land,
  mover: Family,
  // Where the kingdom will be on each turn, starting with this one. It's empty at harvest.
  forecast: List<Plot>,
  played: List<Text>,
}

pub type Refusal =
  | harvest_is_in
  | not_a_chain
  | guarded
  | too_short
  | unknown_word
  | already_played
  | not_connected

// Why the mover can't claim these fields, or none if they can.
pub fn Outlook.refusal(self, fields: [Plot]) -> Refusal? {
  claim if result is none { 3 <= fields.size <= 8 }

  if @forecast.is_empty() { return :harvest_is_in }
  if not is_chain(fields) { return :not_a_chain }
  if fields.any(field => @is_guarded(field)) { return :guarded }
  if fields.size < words.shortest { return :too_short }
  word = @land.spell(fields)
  if not words.is_word(word) { return :unknown_word }
  if @played.has(word) { return :already_played }
  if not @land.connects(fields, @mover) { return :not_connected }
  none
}

// The other family's fields can't be taken while they're in the shadow. Without this rule, the best
// play is to grab whatever is dark now, and the forecast hardly matters.
pub fn Outlook.is_guarded(self, field: Plot) -> Bool {
  kingdom = @forecast.first() else return false
  valley.is_shaded(field, kingdom) and @land.owners[field] == @mover.other()
}

// How many coins a field will pay over the forecast, to whoever holds it.
pub fn Outlook.coins_due(self, field: Plot) -> Int {
  @forecast.count(kingdom => valley.is_shaded(field, kingdom))
}

// The forecast coins that the mover would gain by a word, and how many of those the other family
// would lose.
pub data Effect { gained: Int, taken: Int }

// A swing counts every forecast coin alike. Rivals and hints go by a word's worth (rival.stet),
// which counts near coins for more, so a hint may swing less than another word.
pub fn Effect.swing(self) -> Int { @gained + @taken }

pub fn Outlook.effect(self, fields: [Plot]) -> Effect {
  Effect {
    gained: fields.sum(field => if @land.owners[field] == @mover { 0 } else { @coins_due(field) }),
    taken: fields.sum(field => if @land.owners[field] == @mover.other() {
      @coins_due(field)
    } else {
      0
    }),
  }
}
