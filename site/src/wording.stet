// The parts that the page's sentences share.
import ./rules/land { Family }
import ./state/saved

// What the page calls a family, as a label or at the start of a sentence.
pub fn name_of(family: Family) -> Text {
  if family == :player { "You" } else { saved.rival.title }
}

// "You claimed TEETH", or "Pip passed" if there's no word.
pub fn move_made(family: Family, word: Str) -> Text {
  deed = if word.is_empty() { "passed" } else { "claimed {word.upper_ascii()}" }
  "{name_of(family)} {deed}"
}

pub fn coins(number: Int) -> Text { number.with_noun("coin", "coins") }

pub fn forecast_coins(number: Int) -> Text { number.with_noun("forecast coin", "forecast coins") }

pub fn coins_or_none(number: Int) -> Text {
  if number == 0 { "none" } else { coins(number) }
}

// This is for a sentence that has already named the coins.
pub fn number_or_none(number: Int) -> Text {
  if number == 0 { "none" } else { "{number}" }
}
