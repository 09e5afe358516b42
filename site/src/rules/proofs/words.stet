// Why bisecting finds every word. The lists are in order, which is checked as they're built in.
part of words

// Each word has 3 to 8 letters, comes after the earlier ones in the alphabet, and ends at a space.
spec fn is_well_formed(text: [u8]) -> Bool {
  text.size > 0 and text[text.size - 1].is_space() and is_well_formed_up_to(text, text.size)
}

spec fn is_well_formed_up_to(text: [u8], end: Int) -> Bool {
  every later in 0..end {
    if starts_word(text, later) {
      3 <= word_at(text, later).size <= 8 and every earlier in 0..later {
        if starts_word(text, earlier) { word_at(text, earlier).less(word_at(text, later)) }
      }
    }
  }
}

fn check_form(text: Str) -> Bool {
  claim if result { is_well_formed(text) }

  var previous = text[..0], start = 0
  while start < text.size {
    invariant 0 <= start <= text.size and (start == 0 or text[start - 1].is_space())
    invariant is_well_formed_up_to(text, start)
    invariant every at in 0..start {
      if starts_word(text, at) { not previous.bytes.less(word_at(text, at)) }
    }

    end = word_end(text, start)
    if end == text.size or not shortest <= end - start <= longest { return false }
    if text[start..end] <= previous { return false }
    (previous, start) = (text[start..end], end + 1)
  }

  start > 0
}
