// Finds words on the land.
import ./land { Land, can_extend }
import ./outlook { Outlook }
import ./valley { Plot, plots }
import ./words { Vocabulary }

// Every way in which the mover could claim a word of this vocabulary.
pub fn legal_words(outlook: Outlook, vocabulary: Vocabulary) -> List<List<Plot>> {
  claim every fields in result { outlook.refusal(fields) is none }

  word_chains(outlook.land, vocabulary).filter(fields => outlook.refusal(fields) is none)
}

fn word_chains(land: Land, vocabulary: Vocabulary) -> List<List<Plot>> {
  var found = List<List<Plot>>()
  var chains: List<List<Plot>> = [[]]
  for _ in 0..words.longest {
    var promising = List<List<Plot>>()
    for chain in chains.flat_map(shorter => extensions(shorter)) {
      spelling = vocabulary.look_up(land.spell(chain))
      if spelling == :word { found.push(chain) }
      if spelling != :nonsense { promising.push(chain) }
    }

    chains = promising
  }

  found
}

// The chains that go one field further than this one.
pub fn extensions(chain: [Plot]) -> List<List<Plot>> {
  nearby = if chain.last() is some(last) { valley.neighbors(last) } else { plots[..] }
  nearby.filter(next => can_extend(chain, next)).map(next => chain + [next])
}
