// Chooses letters, so that there's usually something to spell in every part of the valley.
import random { Rng }
import ./valley { Plot, plot_count }

// A letter is as likely as it's frequent here. Q is left out, since it would be useless without a
// U.
const vowels = "aaaaaaaaaeeeeeeeeeeiiiiiiooooouu"

const consonants =
  "bbbccccdddddfffgggghhhhjkkllllllmmmmnnnnnnnpppprrrrrrrrrsssssssstttttttttvwwxyyz"

const most_awkward_letters = 2

// Letters for the whole valley.
pub fn sow(edit rng: Rng) -> List<Char> {
  claim result.size == plot_count and every letter in result { letter is 'a'..='z' }

  var letters = List.filled(plot_count, Char(' '))

  // The first pass has bare ground on one side, so a second evens it out.
  for _ in 0..2 {
    for plot in 0..plot_count { letters[plot] = new_letter(letters, plot, edit rng) }
  }

  letters
}

// A letter to replace the one on a plot. It matches a neighbor's only if English often doubles it.
pub fn new_letter(letters: [Char], plot: Plot, edit rng: Rng) -> Char {
  claim result != letters[plot] and result is 'a'..='z'

  around = valley.neighbors(plot).map(neighbor => letters[neighbor])
  bag = if rng.float() < vowel_chance(around.count(is_vowel)) { vowels } else { consonants }
  loop {
    letter = Char(bag[rng.below(bag.size)])
    if is_awkward(letter) and letters.count(is_awkward) >= most_awkward_letters { continue }
    if letter != letters[plot] and (may_double(letter) or not around.has(letter)) { return letter }
  }
}

table vowel_chance(vowels_around: Int) -> F64 {
  0    => 0.9
  1    => 0.65
  2    => 0.35
  else => 0.08
}

fn is_vowel(letter: Char) -> Bool { letter is 'a' | 'e' | 'i' | 'o' | 'u' }

fn is_awkward(letter: Char) -> Bool { letter is 'j' | 'k' | 'v' | 'x' | 'z' }

// This has to allow two vowels, or a plot might have none that it could take.
fn may_double(letter: Char) -> Bool { letter is 'e' | 'o' | 'l' | 's' | 't' }
