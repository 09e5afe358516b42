// A whole game. On each turn one family claims a word or passes, the kingdom pays both families,
// the taxed fields are replanted, and the kingdom moves on.
import json { Json }
import random { Rng }
import ./land { Family, Land, is_chain, is_field }
import ./outlook { Outlook, Refusal, forecast_turns }
import ./route { turn_count }
import ./sowing
import ./valley { Plot, is_shaded, plot_count, plots }
import ./words { Vocabulary }

pub data Coins { player: Int = 0, rival: Int = 0 }
pub Coins is Json

pub fn Coins.of(self, family: Family) -> Int {
  if family == :player { @player } else { @rival }
}

// A pass has no fields and an empty word.
pub data Turn { family: Family, fields: List<Plot>, word: Text, tax: Coins }

pub type Outcome = won(Family) | tied

// How a game ends if these are the purses at its harvest.
pub fn Coins.outcome(self) -> Outcome {
  if @player == @rival { return :tied }
  :won(if @player > @rival { :player } else { :rival })
}

pub type Game {
  pub readonly land: Land,
  pub readonly turns: List<Turn> = [],
  pub readonly purses: Coins = Coins {},
  route: List<Plot>,
  rng: Rng,
}
  claim @turns.size <= turn_count and @route.size == turn_count
  // Every coin in a purse is in the ledger.
  claim @purses.player == @turns.sum(turn => turn.tax.player)
  claim @purses.rival == @turns.sum(turn => turn.tax.rival)
  // The player goes first, the families alternate, and no word is played twice.
  claim every i, turn in @turns { (turn.family == :player) == (i % 2 == 0) }
  claim every i, turn in @turns {
    turn.fields.is_empty() or every earlier in 0..i { @turns[earlier].word != turn.word }
  }

// The same valley number always gives the same first letters and the same route. So they're drawn
// by Rng's `below` and `float`, which Stet keeps the same from one release to the next. It doesn't
// promise that of `chance` or `choice`.
pub fn Game.new(valley_number: Int) -> Game {
  claim result.turns.is_empty() and route.drifts(result.route)

  var rng = random.new(valley_number)
  letters = sowing.sow(edit rng)
  planned = route.plan(edit rng)
  Game { land: Land(letters), route: planned, rng }
}

pub fn Game.is_over(self) -> Bool { @turns.size == turn_count }

pub fn Game.mover(self) -> Family {
  if @turns.size % 2 == 0 { :player } else { :rival }
}

pub fn Game.outlook(self) -> Outlook {
  // The forecast is the next five turns of the real route, or as many as are left.
  claim result.forecast.size == min(5, turn_count - @turns.size)
  claim every ahead in 0..result.forecast.size {
    result.forecast[ahead] == @route[@turns.size + ahead]
  }

  claim identical(result.land, @land) and result.mover == @mover()
  claim every word: Text {
    result.played.has(word) == any turn in @turns { turn.word == word }
  }

  Outlook {
    land: @land,
    mover: @mover(),
    forecast: @route[@turns.size..].first_items(forecast_turns),
    played: @turns.map(turn => turn.word),
  }
}

// Where the kingdom has been, and then where the forecast says that it's going.
pub spec fn Game.known_route(self) -> [Plot] { @route.first_items(@turns.size + 5) }

// The route from a turn onward, as far as the forecast has shown it. The first turn is 0.
pub fn Game.route_from(self, turn: Size) -> [Plot] {
  claim result.size == max(0, min(24, @turns.size + 5) - turn)
  claim every ahead, kingdom in result { kingdom == @route[turn + ahead] }

  end = min(@turns.size + forecast_turns, turn_count)
  @route[min(turn, end)..end]
}

// Whether a plot is a field that the shadow is on this turn.
spec fn is_dark(game: Game, plot: Plot) -> Bool {
  not game.is_over() and is_field(plot) and is_shaded(plot, game.route[game.turns.size])
}

// Plays one turn for the mover, who passes if there are no fields.
pub fn Game.play(edit self, fields: [Plot]) fails Refusal {
  spec before = old self
  spec mover = before.mover()
  spec spelled = before.land.spell(fields)
  spec is_new_word = Vocabulary.full.lists(spelled)
    and every turn in before.turns { turn.word != spelled }
  spec is_connected = any field in fields {
    any held in 0..plot_count {
      before.land.owners[held] == mover and (held == field or valley.touches(held, field))
    }
  }

  spec is_unguarded = every field in fields {
    not is_dark(before, field) or before.land.owners[field] != mover.other()
  }

  spec is_legal =
    fields.size >= 3 and is_chain(fields) and is_new_word and is_connected and is_unguarded

  // Just the legal words are accepted, and one that's refused changes nothing.
  claim succeeds == (not before.is_over() and (fields.is_empty() or is_legal))
  claim if succeeds { fields.size <= 8 }
  claim if fails { identical(self, before) }
  claim if succeeds { @mover() != mover and @turns.size == before.turns.size + 1 }
  claim @route == before.route

  // The ledger gains this turn, and keeps the earlier ones.
  claim if succeeds {
    @turns.last() is some(turn)
      and turn.family == mover
      and turn.fields == fields
      and turn.word == spelled
  }

  claim @turns[..before.turns.size] == before.turns

  // The word's fields go to the mover, and no others change hands.
  claim if succeeds {
    every plot in 0..plot_count {
      @land.owners[plot] == if fields.has(plot) { some(mover) } else { before.land.owners[plot] }
    }
  }

  // Each shaded field pays one coin to its owner.
  claim if succeeds {
    every family: Family {
      @purses.of(family) - before.purses.of(family)
        == plots.count(plot => { is_dark(before, plot) and @land.owners[plot] == family })
    }
  }

  // The fields that paid have new letters, and the others keep theirs.
  claim if succeeds {
    every plot in 0..plot_count {
      (@land.letters[plot] != before.land.letters[plot])
        == (is_dark(before, plot) and @land.owners[plot] is not none)
    }
  }

  // Whatever is played, nobody loses a coin that they've earned, or a field that's about to pay.
  claim @purses.player >= before.purses.player and @purses.rival >= before.purses.rival
  claim every plot in 0..plot_count {
    if is_dark(before, plot) and before.land.owners[plot] is not none {
      @land.owners[plot] == before.land.owners[plot]
    }
  }

  if @is_over() { fail Refusal.harvest_is_in }
  if not fields.is_empty() and @outlook().refusal(fields) is some(refusal) { fail refusal }

  (family, word, kingdom) = (@mover(), @land.spell(fields), @route[@turns.size])
  @land.grant(fields, family)
  tax = Coins { player: @land.tax_due(:player, kingdom), rival: @land.tax_due(:rival, kingdom) }
  @land.replant(kingdom, edit @rng)
  prove tax.player == plots.count(plot => {
    is_dark(before, plot) and @land.owners[plot] == Family.player
  })

  prove tax.rival
    == plots.count(plot => { is_dark(before, plot) and @land.owners[plot] == Family.rival })
  @purses = Coins { player: @purses.player + tax.player, rival: @purses.rival + tax.rival }
  @turns.push(Turn { family, fields, word, tax })
}

// This is none until the harvest.
pub fn Game.outcome(self) -> Outcome? {
  claim (result is none) == (@turns.size < 24)
  claim every family: Family {
    (result == Outcome.won(family))
      == (@is_over() and @purses.of(family) > @purses.of(family.other()))
  }

  if @is_over() { @purses.outcome() } else { none }
}

// Whether this is one of the player's turns, and the harvest is in. The first turn is 0.
pub fn Game.can_try_again(self, turn: Size) -> Bool {
  @is_over() and @turns.get(turn)?.family == Family.player
}
