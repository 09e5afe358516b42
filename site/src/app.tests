import test_tabs { BrowserTab, becomes_true, css, wait }
import ./helpers {
  advice, choose_turn, click_fields, field, fields_with, first_game, in_game, is_on_screen, play,
  purses, seventh_turn, teeth, type_word, wait_for_turn, won_record, word,
}
import ./rules/record { Record }
import ./rules/valley { Plot }

with test_tabs

test "the valley has 59 lettered fields, and seven of them are in the shadow" {
  tab = first_game()
  expect tab.count(css(".field .letter")) == 59
  expect fields_with(tab, ".shaded") == [7, 8, 13, 14, 15, 21, 22]
}

test "a field has a gold dot for each forecast turn that it's shaded" {
  tab = first_game()
  expect [0, 8, 14, 13, 45, 46].map(plot => tab.count(css("#field-{plot} .due")))
    == [0, 1, 2, 3, 1, 0]
}

test "the player claims a word, is paid, and the rival answers" {
  tab = first_game()
  click_fields(tab, teeth)
  expect word(tab) == "TEETH" and advice(tab) == "TEETH adds 13 coins to your forecast."
  tab.click("Claim")
  wait_for_turn(tab, 2)
  expect fields_with(tab, "[aria-label*=yours]") == [13, 14, 18, 19, 20, 27, 28, 35]
  expect tab.count(css(".soil.player")) == 9 and tab.count(css(".soil.rival")) == 4
  expect purses(tab) == ["2", "0"]
  expect fields_with(tab, ".shaded") == [6, 7, 12, 13, 14, 20, 21]

  // The shadow is too far west for Pip to reach, and it's over three of the player's fields.
  wait_for_turn(tab, 3)
  expect purses(tab) == ["5", "0"] and tab.count(css(".soil.rival")) > 4
}

test "the first round goes as README.md's example says" {
  tab = first_game()
  expect tab.is_visible("valley 16")
  type_word(tab, "teeth")
  expect advice(tab) == "TEETH adds 13 coins to your forecast."
  tab.click("Claim")
  expect advice(tab) == "You claimed TEETH. The kingdom pays you 2 and Pip 0."
  answer = "Pip claimed MUSE. The kingdom pays you 3 and Pip 0."
  expect becomes_true(15s, () => advice(tab) == answer)
  wait_for_turn(tab, 3)
  expect purses(tab) == ["5", "0"]
}

fn forecast_heading(tab: BrowserTab) -> Text { tab.texts(css("#forecast-title small")).join("") }

test "the advice and the forecast's heading follow a first word, from spelling to looking back" {
  tab = first_game()
  expect advice(tab) == "Spell a word that touches your blue land. Aim for the gold dots."
  expect forecast_heading(tab) == "tax as the land stands"
  click_fields(tab, teeth)
  expect forecast_heading(tab) == "tax with your word"
  tab.click("Claim")
  wait_for_turn(tab, 2)
  expect advice(tab) == "Pip is looking over the fields…"
  choose_turn(tab, 1)
  expect forecast_heading(tab) == "tax as the land stood"
}

test "a word that adds no coins says so, and can still be claimed" {
  tab = first_game()
  click_fields(tab, [35, 43, 50])
  expect advice(tab) == "PEA is a word, but it adds no coins to your forecast."
  tab.click("Claim")
  wait_for_turn(tab, 2)
  expect tab.texts(css(".ledger b")) == ["PEA"]
}

test "just the taxed fields get new letters" {
  tab = first_game()
  before = tab.texts(css(".letter"))
  click_fields(tab, teeth)
  tab.click("Claim")
  wait_for_turn(tab, 2)
  after = tab.texts(css(".letter"))
  for i in 0..59 { expect (before[i] != after[i]) == (i == 13 or i == 14) }
}

test "a word that can't be claimed says why, and costs no turn" {
  (plots, reason): (List<Plot>, Text) = each(
    ([28, 19], "Keep going. A word needs at least three letters."),
    ([28, 29, 21], "TLF isn’t in the word list."),
    ([14, 15, 9], "HAT is a word, but it doesn’t touch your land."),
  )
  tab = first_game()
  click_fields(tab, plots)
  expect advice(tab) == reason
  tab.press_in("Claim", "enter")
  wait(10s)
  expect tab.is_visible("Turn 1 of 24")
}

test "the player can't spell, pass or take a hint during the rival's turn" {
  tab = first_game()
  click_fields(tab, teeth)
  tab.click("Pass")
  expect tab.is_disabled("Pass") and tab.is_disabled("Hint (3)")
  tab.click(field(28))
  wait_for_turn(tab, 3)
  expect word(tab) == "" and tab.count(css(".soil.player")) == 4
}

test "a rival that has no word passes, and the game goes on" {
  tab = in_game(Record { valley_number: 4573 })
  tab.click("Pass")
  wait_for_turn(tab, 3)
  expect advice(tab) == "Pip passed. Your turn."
}

test "a coin falls on each taxed field, and nothing can be played meanwhile" {
  tab = first_game()
  click_fields(tab, teeth)
  tab.double_click("Claim")
  wait(1s)
  expect advice(tab) == "You claimed TEETH. The kingdom pays you 2 and Pip 0."
  expect tab.count(css(".payment")) == 2 and tab.is_disabled("Pass")
  expect tab.count(css(`.payment[transform="translate(284 380)"]`)) == 1
  expect tab.count(css(`.payment[transform="translate(360 380)"]`)) == 1
  wait(20s)
  expect tab.count(css(".payment")) == 0 and tab.is_visible("Turn 3 of 24")
}

test "the rival's shaded fields have padlocks, and its others can be taken" {
  tab = seventh_turn()
  expect advice(tab) == "Pip claimed NEST. Your turn."
  expect fields_with(tab, " .padlock") == [39]
  click_fields(tab, [37, 38, 39])
  expect word(tab) == "MAT" and tab.is_disabled("Claim")
  expect advice(tab) == "Pip’s fields can’t be taken while they’re in the shadow."
  click_fields(tab, [6, 7, 1])
  expect advice(tab) == "KEN adds 6 coins to your forecast, and takes 3 from Pip’s."
}

test "there are three hints, and seeing one again is free" {
  set_time_limit(120s)
  tab = first_game()
  for used in 0..3 {
    tab.click("Hint ({3 - used})")
    hinted = word(tab)
    tab.click("Clear")
    tab.click("Hint ({2 - used})")
    expect word(tab) == hinted
    tab.press("enter")
    wait_for_turn(tab, 3 + 2 * used)
  }

  tab.reload()
  expect tab.is_disabled("Hint (0)")
}

test "the hint is IRONS, though AILERONS is worth more, since that isn't an everyday word" {
  tab = in_game(Record { valley_number: 2 })
  tab.click("Hint (3)")
  expect word(tab) == "IRONS"
}

test "the hint is a rare word in a valley that opens with no everyday one" {
  tab = in_game(Record { valley_number: 3460 })
  tab.click("Hint (3)")
  expect word(tab) == "GENS" and tab.is_visible("Hint (2)")
  tab.click("Claim")
  wait_for_turn(tab, 2)
}

test "with no word to claim, the hint is free and says to pass" {
  tab = in_game(Record { valley_number: 23292 })
  tab.click("Hint (3)")
  expect tab.is_visible("There’s no word to suggest, so you may have to pass.")
  expect word(tab) == "" and tab.is_visible("Hint (3)")
}

test "it's spring until turn 8, summer from turn 9 to turn 16, and autumn from turn 17" {
  set_time_limit(5m)
  tab = in_game(won_record().before_turn(0))
  for turn, fields in won_record().moves {
    wait_for_turn(tab, turn + 1)
    expected = ["spring", "summer", "autumn"][turn / 8]
    expect tab.count(css("main.{expected}")) == 1
    if turn % 2 == 0 { play(tab, fields) }
  }

  expect becomes_true(15s, () => tab.is_visible("You win, 84 to 58!"))
}

test "the valley and the Claim button fit on the screen together" {
  set_time_limit(120s)
  (width, height) = each((360, 640), (390, 760), (820, 1100), (844, 390), (1280, 620))
  tab = first_game()
  tab.resize(width, height)
  expect not tab.overflows_horizontally(css("html"))
  for target in [css("#valley"), css("#claim")] { expect is_on_screen(tab, target, width, height) }
}

test "a turn can be played with sound, and the choice is remembered" {
  tab = first_game()
  tab.click("Turn sound on")
  click_fields(tab, teeth)
  tab.click("Claim")
  wait_for_turn(tab, 2)
  tab.reload()
  expect tab.is_visible("Turn sound off")
}

test "random clicks and keys break nothing" {
  set_time_limit(120s)
  tab = seventh_turn()
  tab.run_random_steps(150)
  expect tab.count(css(".field")) == 59
}

test "a word that's been played can't be played again" {
  tab = first_game()
  click_fields(tab, [35, 43, 36])
  tab.click("Claim")
  wait_for_turn(tab, 3)
  click_fields(tab, [35, 43, 36])
  expect advice(tab) == "PEN has already been played in this game."
}
