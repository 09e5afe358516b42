import test_tabs { css, wait }
import ../helpers {
  advice, chosen_fields, click_fields, field, first_game, in_game, purses, teeth, type_word,
  wait_for_turn, word,
}
import ../rules/record { Record }

with test_tabs

test "a typed word is found on the land, and Enter claims it" {
  tab = first_game()
  tab.focus("Pass")
  type_word(tab, "teeth")
  expect chosen_fields(tab) == [13, 14, 19, 20, 28]
  tab.press("enter")
  wait_for_turn(tab, 2)
  expect purses(tab) == ["2", "0"]
}

test "a letter that isn't there stops the word from being claimed, until it's taken back" {
  tab = first_game()
  type_word(tab, "weedy")
  expect word(tab) == "WEEDY" and tab.texts(css(".tile.stray")) == ["Y"]
  expect advice(tab) == "No chain of touching fields spells WEEDY."
  tab.press("enter")
  wait(5s)
  tab.press("backspace")
  expect advice(tab) == "WEED adds 7 coins to your forecast."
  tab.press("escape")
  expect word(tab) == ""
}

test "capitals carry on a tapped word, and Backspace takes back typed letters and then tapped ones" {
  tab = first_game()
  click_fields(tab, [28, 19])
  type_word(tab, "ETH")
  expect word(tab) == "TEETH"
  for _ in 0..4 { tab.press("backspace") }
  expect word(tab) == "T" and chosen_fields(tab) == [28]
}

test "the browser's shortcuts, and keys in the rival's turn, spell nothing" {
  tab = first_game()
  tab.press("ctrl+f")
  expect word(tab) == ""
  tab.click("Pass")
  type_word(tab, "see")
  wait_for_turn(tab, 3)
  expect word(tab) == ""
}

test "the arrow keys and Space pick fields, and stop short of a farmhouse" {
  tab = first_game()
  tab.focus(field(30))
  for key in ["left", "left", "left", "left", "space", "up", "space", "right", "space"] {
    tab.press(key)
  }

  expect chosen_fields(tab) == [19, 20, 27]
  tab.press("down")
  expect tab.is_focused(field(28))
}

test "a word stops at eight letters" {
  tab = first_game()
  click_fields(tab, [18, 19, 20, 21, 22, 23, 24, 25, 33])
  type_word(tab, "m")
  expect word(tab) == "SEEFGDEA"
}

test "a word of eight letters can be typed and claimed" {
  tab = in_game(Record { valley_number: 2 })
  type_word(tab, "ailerons")
  tab.press("enter")
  wait_for_turn(tab, 2)
  expect tab.texts(css(".ledger b")) == ["AILERONS"]
}
