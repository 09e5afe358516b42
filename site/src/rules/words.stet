// The built-in words. The lists are in lower case and in alphabetical order.

pub const shortest = 3
pub const longest = 8

// Anyone may play any word of the full vocabulary. The everyday one is a familiar part of it.
pub type Vocabulary = everyday | full

const full_text: Str = embed "words/all.txt"
const everyday_text: Str = embed "words/everyday.txt"

// What some letters amount to. A `beginning` isn't a word, but more letters could make it one.
pub type Spelling = word | beginning | nonsense

pub fn Vocabulary.look_up(self, letters: Str) -> Spelling {
  found = first_word_from(@text(), letters)
  if found.is_empty() or not found.starts_with(letters) { return :nonsense }
  if found == letters { :word } else { :beginning }
}

pub fn is_word(letters: Str) -> Bool { Vocabulary.full.look_up(letters) == :word }

fn Vocabulary.text(self) -> Str {
  match self {
    :everyday => everyday_text
    :full => full_text
  }
}

// The first word that doesn't come before `letters` in the alphabet, or "" if there's none. This
// bisects the text as it is, so that the page needn't split up 40,000 words when it loads.
fn first_word_from(text: Str, letters: Str) -> Str {
  var low = 0, high = text.size
  while low < high {
    start = word_start(text, (low + high) / 2)
    end = word_end(text, start)
    if text[start..end] < letters { low = end + 1 } else { high = start }
  }

  text[low..word_end(text, low)]
}

fn word_start(text: Str, within: Int) -> Int {
  var start = within
  while start > 0 and not text[start - 1].is_space() { start -= 1 }
  start
}

fn word_end(text: Str, within: Int) -> Int {
  var end = within
  while end < text.size and not text[end].is_space() { end += 1 }
  end
}
