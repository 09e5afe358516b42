test "a valley is sown with letters, of which a quarter to a half are vowels" {
  var rng = random.new(each(0..200))
  letters = sow(edit rng)
  expect letters.all(letter => letter is 'a'..='z')
  expect 15 <= letters.count(is_vowel) <= 30
  expect letters.count(is_awkward) <= 2
}

test "a plot can be replanted when every vowel already grows around it" (seed: u32) {
  var letters = List.filled(plot_count, Char('e'))
  for (plot, letter) in [(21, 'a'), (22, 'i'), (29, 'o'), (31, 'u')] { letters[plot] = letter }
  var rng = random.new(seed)
  expect new_letter(letters, valley.middle, edit rng) is not 'a' | 'e' | 'i' | 'u'
}
