// Which valleys the game may pick for the player.
import ./game { Game }
import ./record { ValleyNumber, valley_count }
import ./search { is_playable }
import ./valley { Plot }

// Whether the player can claim an everyday word on turn 1.
pub spec fn opens_well(number: ValleyNumber) -> Bool {
  any fields: List<Plot> { is_playable(Game(number).outlook(), :everyday, fields) }
}

// This valley if it opens well, or else the next that does.
pub fn good_valley_from(first: ValleyNumber) -> ValleyNumber {
  claim opens_well(result)
  claim if opens_well(first) { result == first }

  var number = first
  while search.legal_words(Game(number).outlook(), :everyday).is_empty() {
    invariant number == first or not opens_well(first)

    number = number % valley_count + 1
  }

  number
}
