import fnv

fn listed(vocabulary: Vocabulary) -> List<Text> {
  vocabulary.text().words().list().map(word => "{word}")
}

test "letters are a word, the beginning of one, or nonsense" {
  expect Vocabulary.full.look_up("harvest") == :word
  expect Vocabulary.full.look_up("harve") == :beginning
  expect Vocabulary.full.look_up("harvx") == :nonsense
  expect Vocabulary.full.look_up("") == :beginning
  expect Vocabulary.full.look_up("zzzz") == :nonsense
}

test "the everyday vocabulary leaves out rare words" {
  expect is_word("ague") and Vocabulary.everyday.look_up("ague") == :nonsense
}

test "names, abbreviations and two-letter words aren't built in" {
  expect not is_word(each("london", "mph", "xiv", "at"))
}

test "each offensive word is in the full list, and isn't an everyday one" {
  for word in offensive_text.words() {
    expect is_offensive(word) and is_word(word) and Vocabulary.everyday.look_up(word) != :word
  }
}

test "each word list is in order, and has only words of the right length" {
  vocabulary = each(Vocabulary.everyday, Vocabulary.full)
  all = listed(vocabulary)
  expect all.is_sorted() and vocabulary.text().ends_with("\n")
  expect vocabulary.text().size == all.sum(word => word.size + 1)
  expect all.all(word => shortest <= word.size <= longest)
  expect all.all(word => word.bytes.all(letter => letter is 'a'..='z'))
}

test check_form {
  "ash oak oaks\n"  => true
  "oak ash\n"       => false
  "ash ash\n"       => false
  "ash  oak\n"      => false
  "ash oak"         => false
  "ash sycamores\n" => false
  ""                => false
}

test "every listed word is found" {
  expect listed(:full).all(word => is_word(word))
  expect listed(:everyday).all(word => is_word(word) and Vocabulary.everyday.look_up(word) == :word)
}

test "of all the runs of three letters, only the listed ones are words" {
  alphabet = "abcdefghijklmnopqrstuvwxyz"
  var found = List<Text>()
  for a in alphabet.chars {
    for b in alphabet.chars {
      for c in alphabet.chars {
        if is_word("{a}{b}{c}") { found.push("{a}{b}{c}") }
      }
    }
  }

  expect found == listed(:full).filter(word => word.size == 3)
}

// A saved game is cut short at a word that has left the list. So it's safe to update this answer
// after adding words, but taking one out costs the games that have played it.
test "the full list is the one that saved games were played with" {
  expect fnv.hash_32(listed(:full).join(" ")) == 3142784139
}
