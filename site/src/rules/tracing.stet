// How a tap, a drag or a key changes the chain of fields that the player is spelling with.
import ./land { can_extend, is_chain, is_field }
import ./outlook { Outlook }
import ./search
import ./valley { Plot }

// A tap on the last field takes it back. Any other field becomes the end of the chain.
pub fn after_tap(chain: [Plot], field: Plot) -> List<Plot> {
  claim if is_chain(chain) and is_field(field) { is_chain(result) }

  if chain.last() == field { chain[..chain.size - 1] } else { ending_at(chain, field) }
}

// A drag that reaches a field may go back to it or on to it, but never starts again.
pub fn after_drag(chain: [Plot], field: Plot) -> List<Plot> {
  // Letters are lost only by going back over the word.
  claim if chain.has(field) {
    chain.starts_with(result) and result.last() == field
  } else {
    result.starts_with(chain)
  }

  claim if can_extend(chain, field) { result == chain + [field] }
  claim if is_chain(chain) and is_field(field) { is_chain(result) }

  if chain.has(field) or can_extend(chain, field) { ending_at(chain, field) } else { chain }
}

// Goes back to a field or on to it, or starts again there if it's too far away.
fn ending_at(chain: [Plot], field: Plot) -> List<Plot> {
  claim result.last() == field

  if chain.find(field) is some(at) { return chain[..at + 1] }
  if can_extend(chain, field) { chain + [field] } else { [field] }
}

// Carries a chain on through as many of these letters as it can. If there are several ways, this
// takes one that can be claimed, and then the one with the largest swing.
pub fn after_typing(outlook: Outlook, chain: [Plot], letters: Str) -> List<Plot> {
  var ways: List<List<Plot>> = [chain]
  for letter in letters.chars {
    longer = ways.flat_map(way => search.extensions(way))
    matching = longer.filter(way => outlook.land.letters[way[way.size - 1]] == letter)
    if matching.is_empty() { break }
    ways = matching
  }

  ways.max_by(way => merit(outlook, way)) else panic("there's always at least one way")
}

fn merit(outlook: Outlook, chain: [Plot]) -> (Bool, Bool, Int) {
  connects = outlook.land.connects(chain, outlook.mover)
  (outlook.refusal(chain) is none, connects, outlook.effect(chain).swing())
}
