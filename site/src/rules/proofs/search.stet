// Why the search misses no word. After each round, every word on the land has either been found, or
// begins with one of the chains that are carried on.
part of search

spec fn is_word_chain(land: Land, vocabulary: Vocabulary, fields: [Plot]) -> Bool {
  vocabulary.lists(land.letters_on(fields)) and is_chain(fields)
}

spec fn is_found_or_begun(
  word: [Plot],
  size: Size,
  found: [List<Plot>],
  begun: [List<Plot>],
) -> Bool {
  if word.size <= size { found.has(word) } else { begun.has(word[..size]) }
}

proof fn chain_grows_by_one(chain: [Plot], size: Int) {
  require is_chain(chain) and 0 <= size < chain.size
  claim can_extend(chain[..size], chain[size])
    and chain[..size] + [chain[size]] == chain[..size + 1]
}

proof fn letters_begin_alike(land: Land, word: [Plot], size: Int) {
  require 0 <= size <= word.size
  claim land.letters_on(word).starts_with(land.letters_on(word[..size]))

  if size < word.size { letters_begin_alike(land, word[..word.size - 1], size) }
}
