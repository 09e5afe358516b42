// Who holds each plot, what grows there, and which fields make a word that a family may claim.
import random { Rng }
import ./sowing
import ./valley { Plot, plot_count, plots, touches }

pub type Family = player | rival

pub fn Family.other(self) -> Family {
  claim result != self

  if self == :player { :rival } else { :player }
}

pub fn Family.farmhouse(self) -> Plot {
  if self == :player { valley.west_end } else { valley.east_end }
}

pub fn is_field(plot: Plot) -> Bool {
  claim result == every family: Family { plot != family.farmhouse() }

  plot != valley.west_end and plot != valley.east_end
}

// Both lists have an entry for each plot, so no plot can have two owners. A farmhouse's letter is
// never used.
pub type Land { pub readonly letters: List<Char>, pub readonly owners: List<Family?> }
  claim @letters.size == plot_count and @owners.size == plot_count
  claim every letter in @letters { letter is 'a'..='z' }
  // Neither family can be driven out of the valley.
  claim @owners[valley.west_end] == Family.player and @owners[valley.east_end] == Family.rival

// Each family starts with its farmhouse and the three fields beside it.
pub fn Land.new(take letters: List<Char>) -> Land {
  require letters.size == plot_count and letters.all(letter => letter is 'a'..='z')

  var owners = List.filled_by(plot_count, plot => first_owner(plot))
  owners[valley.west_end] = :player
  owners[valley.east_end] = :rival
  Land { letters, owners }
}

fn first_owner(field: Plot) -> Family? {
  Family.all.first_where(family => touches(field, family.farmhouse()))
}

pub fn Land.held_by(self, family: Family) -> List<Plot> {
  plots.filter(plot => @owners[plot] == family)
}

// These fields' letters, in order.
pub spec fn Land.letters_on(self, fields: [Plot]) -> [u8] {
  claim result.size >= fields.size

  last = fields.last() else return []
  @letters_on(fields[..fields.size - 1]) + "{@letters[last]}".bytes
}

pub fn Land.spell(self, fields: [Plot]) -> Text {
  claim result == @letters_on(fields)

  var word = ""
  for field in fields { word.push_char(@letters[field]) }
  word
}

// Whether these are different fields, each of which touches the one before it.
pub fn is_chain(fields: [Plot]) -> Bool {
  claim result == every i in 0..fields.size {
    is_field(fields[i])
      and not fields[..i].has(fields[i])
      and (i == 0 or touches(fields[i - 1], fields[i]))
  }

  for i, field in fields {
    if not can_extend(fields[..i], field) { return false }
  }

  true
}

pub fn can_extend(chain: [Plot], next: Plot) -> Bool {
  if not is_field(next) or chain.has(next) { return false }
  last = chain.last() else return true
  touches(last, next)
}

// Whether a family holds this field or one beside it.
pub fn Land.is_within_reach(self, field: Plot, family: Family) -> Bool {
  claim result == any held in 0..plot_count {
    @owners[held] == family and (held == field or touches(held, field))
  }

  for held in 0..plot_count {
    if @owners[held] == family and (held == field or touches(held, field)) { return true }
  }

  false
}

pub fn Land.connects(self, fields: [Plot], family: Family) -> Bool {
  fields.any(field => @is_within_reach(field, family))
}

// Gives a family these fields, whoever held them.
pub fn Land.grant(edit self, fields: [Plot], family: Family) {
  require fields.all(is_field)
  claim every plot in 0..plot_count {
    @owners[plot] == if fields.has(plot) { some(family) } else { old @owners[plot] }
  }

  claim @letters == old @letters

  for field in fields { @owners[field] = family }
}

pub fn Land.is_taxed(self, plot: Plot, kingdom: Plot) -> Bool {
  is_field(plot) and valley.is_shaded(plot, kingdom) and @owners[plot] is not none
}

// The coins that the kingdom owes a family for one turn over this plot.
pub fn Land.tax_due(self, family: Family, kingdom: Plot) -> Int {
  plots.count(plot => @is_taxed(plot, kingdom) and @owners[plot] == family)
}

pub fn Land.replant(edit self, kingdom: Plot, edit rng: Rng) {
  // Every taxed field gets a different letter, and no other field does.
  claim every plot in 0..plot_count {
    (@letters[plot] != old @letters[plot]) == @is_taxed(plot, kingdom)
  }

  claim @owners == old @owners

  for plot in 0..plot_count {
    if @is_taxed(plot, kingdom) { @letters[plot] = sowing.new_letter(@letters, plot, edit rng) }
  }
}
