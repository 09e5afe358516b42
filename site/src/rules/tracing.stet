// How a tap or a drag changes the chain of fields that the player is spelling with.
import ./land { can_extend, is_chain, is_field }
import ./valley { Plot }

// A tap on the last field takes it back. Any other field becomes the end of the chain.
pub fn after_tap(chain: [Plot], field: Plot) -> List<Plot> {
  claim if is_chain(chain) and is_field(field) { is_chain(result) }

  if chain.last() == field { chain[..chain.size - 1] } else { ending_at(chain, field) }
}

// Goes back to a field or on to it, or starts again there if it's too far away.
pub fn ending_at(chain: [Plot], field: Plot) -> List<Plot> {
  claim result.last() == field

  if chain.find(field) is some(at) { return chain[..at + 1] }
  if can_extend(chain, field) { chain + [field] } else { [field] }
}
