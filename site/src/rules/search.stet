// Finds words on the land.
import ./land { Land, can_extend, is_chain }
import ./outlook { Outlook }
import ./valley { Plot, plots }
import ./words { Vocabulary }

part proofs/search

// Whether these fields are a word of this vocabulary, and the mover may claim them.
pub spec fn is_playable(outlook: Outlook, vocabulary: Vocabulary, fields: [Plot]) -> Bool {
  vocabulary.lists(outlook.land.letters_on(fields)) and outlook.refusal(fields) is none
}

// Every way in which the mover could claim a word of this vocabulary.
pub fn legal_words(outlook: Outlook, vocabulary: Vocabulary) -> List<List<Plot>> {
  claim every fields: List<Plot> {
    result.has(fields) == is_playable(outlook, vocabulary, fields)
  }

  word_chains(outlook.land, vocabulary).filter(fields => outlook.refusal(fields) is none)
}

fn word_chains(land: Land, vocabulary: Vocabulary) -> List<List<Plot>> {
  claim every fields in result { vocabulary.lists(land.letters_on(fields)) }
  claim every word: List<Plot> {
    if is_word_chain(land, vocabulary, word) { result.has(word) }
  }

  var found = List<List<Plot>>()
  var chains: List<List<Plot>> = [[]]
  for size in 0..words.longest {
    invariant every fields in found { vocabulary.lists(land.letters_on(fields)) }
    invariant every word: List<Plot> {
      if is_word_chain(land, vocabulary, word) { is_found_or_begun(word, size, found, chains) }
    }

    var promising = List<List<Plot>>()
    longer = chains.flat_map(shorter => extensions(shorter))
    for at, chain in longer {
      invariant every word: List<Plot> {
        if is_word_chain(land, vocabulary, word)
            and (word.size <= size or longer[..at].has(word[..size + 1])) {
          is_found_or_begun(word, size + 1, found, promising)
        }
      }

      spelling = vocabulary.look_up(land.spell(chain))

      // No word's beginning is dropped as nonsense.
      prove every word: List<Plot> {
        if is_word_chain(land, vocabulary, word)
            and word.size > size
            and word[..size + 1] == chain {
          spelling != :nonsense
        }
      } by {
        letters_begin_alike(land, word, size + 1)
      }

      if spelling == :word { found.push(chain) }
      if spelling != :nonsense { promising.push(chain) }
    }

    // Every longer word's beginning was tried in this round.
    prove every word: List<Plot> {
      if is_word_chain(land, vocabulary, word) and word.size > size { longer.has(word[..size + 1]) }
    } by {
      chain_grows_by_one(word, size)
    }

    chains = promising
  }

  found
}

// The chains that go one field further than this one.
pub fn extensions(chain: [Plot]) -> List<List<Plot>> {
  claim every next: Plot {
    if can_extend(chain, next) { result.has(chain + [next]) }
  }

  nearby = if chain.last() is some(last) { valley.neighbors(last) } else { plots[..] }
  open = nearby.filter(next => can_extend(chain, next))
  prove every next: Plot {
    if can_extend(chain, next) { nearby.has(next) and open.has(next) }
  }

  open.map(next => chain + [next])
}
