// The built-in words. The lists are in lower case and in alphabetical order.
part proofs/words

pub const shortest = 3
pub const longest = 8

// Anyone may play any word of the full vocabulary. The everyday one is a familiar part of it.
pub type Vocabulary = everyday | full

const full_text: Str = embed "words/all.txt"
const everyday_text: Str = embed "words/everyday.txt"
const full_list = WordList(full_text)
const everyday_list = WordList(everyday_text)

// The full list's slurs and obscenities, which the computer never spells. They stay in that list,
// since a saved game may have played one.
const offensive_text: Str = embed "words/offensive.txt"
const offensive_words: Set<Text> = Set.of(offensive_text.words().list().map(word => "{word}"))

type WordList { text: Str }
  claim is_well_formed(@text)

// This runs as the page is built, so a bad list stops the build.
fn WordList.new(text: Str) -> WordList {
  if not check_form(text) { panic("a word is out of order, or of the wrong length") }
  WordList { text }
}

// What some letters amount to. A `beginning` isn't a word, but more letters could make it one.
pub type Spelling = word | beginning | nonsense

// Whether the list has these letters as one of its words.
pub spec fn Vocabulary.lists(self, letters: [u8]) -> Bool {
  opaque

  claim if result { 3 <= letters.size <= 8 }

  any at in 0..@text().size { starts_word(@text(), at) and word_at(@text(), at) == letters }
}

spec fn starts_word(text: [u8], at: Int) -> Bool {
  0 <= at < text.size and (at == 0 or text[at - 1].is_space())
}

spec fn word_at(text: [u8], at: Int) -> [u8] {
  if 0 <= at <= text.size { text[at..next_space(text, at)] } else { [] }
}

spec fn next_space(text: [u8], from: Int) -> Int {
  require 0 <= from <= text.size
  claim from <= result <= text.size and (result == text.size or text[result].is_space())
  claim every at in from..result { not text[at].is_space() }
  decreases text.size - from

  if from == text.size or text[from].is_space() { from } else { next_space(text, from + 1) }
}

pub fn Vocabulary.look_up(self, letters: Str) -> Spelling {
  claim (result == :word) == @lists(letters)
  claim every word: List<u8> {
    if @lists(word) and word.starts_with(letters) { result != :nonsense }
  }

  found = first_word_from(@text(), letters)
  if found.is_empty() or not found.starts_with(letters) { return :nonsense }
  if found == letters { :word } else { :beginning }
}

pub fn is_word(letters: Str) -> Bool {
  claim result == Vocabulary.full.lists(letters)

  Vocabulary.full.look_up(letters) == :word
}

pub fn is_offensive(word: Str) -> Bool { offensive_words.has(word) }

fn Vocabulary.text(self) -> Str {
  claim is_well_formed(result)

  match self {
    :everyday => everyday_list.text
    :full => full_list.text
  }
}

// The first word that doesn't come before `letters` in the alphabet, or "" if there's none. This
// bisects the text as it is, so that the page needn't split up 40,000 words when it loads.
fn first_word_from(text: Str, letters: Str) -> Str {
  proved require is_well_formed(text)
  claim result.is_empty()
    or (not result.bytes.less(letters)
      and any at in 0..text.size { starts_word(text, at) and word_at(text, at) == result })
  claim every at in 0..text.size {
    if starts_word(text, at) and not word_at(text, at).less(letters) {
      not result.is_empty() and not word_at(text, at).less(result)
    }
  }

  var low = 0, high = text.size
  while low < high {
    // The words before `low` come before the letters, and the one at `high` doesn't.
    invariant 0 <= low <= high <= text.size
    invariant high == text.size
      or (starts_word(text, high) and not word_at(text, high).less(letters))
    invariant every at in 0..low {
      if starts_word(text, at) { word_at(text, at).less(letters) }
    }

    start = word_start(text, (low + high) / 2)
    end = word_end(text, start)
    if text[start..end] < letters { low = end + 1 } else { high = start }
  }

  text[low..word_end(text, low)]
}

fn word_start(text: Str, within: Int) -> Int {
  proved require 0 <= within < text.size
  claim result <= within and starts_word(text, result)
  claim every at in result..within { not text[at].is_space() }

  var start = within
  while start > 0 and not text[start - 1].is_space() { start -= 1 }
  start
}

fn word_end(text: Str, within: Int) -> Int {
  proved require 0 <= within <= text.size
  claim result == next_space(text, within)

  var end = within
  while end < text.size and not text[end].is_space() { end += 1 }
  end
}
