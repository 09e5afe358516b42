import test_tabs { BrowserTab, css, wait }
import ../helpers {
  choose_turn, chosen_fields, in_game, only_passes, saved_text, seventh_turn, won_game, won_record,
  won_save,
}

with test_tabs

fn missed(tab: BrowserTab) -> List<Text> { tab.texts(css(".missed")) }

test "after the harvest, the player's turns name the hint, and the miss if there was one" {
  tab = won_game()
  choose_turn(tab, 9)
  expect missed(tab)
    == ["The hint was FIRES, which adds 11 forecast coins and takes 8. You missed by 19."]
  choose_turn(tab, 1)
  expect missed(tab)[0].starts_with("The hint was REGAINED,")
  expect missed(tab)[0].ends_with("You missed by 1.")
  choose_turn(tab, 3)
  expect missed(tab) == ["The hint was ARGUE, which adds 8 forecast coins and takes none."]
  choose_turn(tab, 20)
  expect missed(tab) == [] and not tab.is_visible("Show the hint")
  expect not tab.is_visible("Try again from here")
}

test "the hint's chain can take the place of the player's, and that spends no hint" {
  tab = won_game()
  choose_turn(tab, 9)
  tab.click("Show the hint")
  expect chosen_fields(tab) == [32, 40, 41, 49, 55] and tab.count(css(".seized")) == 4
  expect tab.attribute(css(".trail path"), "d") == "M474 560L512 500L550 560L588 620L550 680"
  tab.click("Show the hint")
  expect chosen_fields(tab) == [] and tab.count(css(".seized")) == 0
  tab.click("Show the hint")
  tab.click("Later")
  expect chosen_fields(tab) == [48, 49, 54, 55]
  tab.click("Later")
  expect chosen_fields(tab) == [16, 23, 30, 31, 32, 38]
  expect saved_text(tab) == won_save
}

test "no hint is named until the last turn's coins have fallen" {
  tab = in_game(won_record().before_turn(23))
  choose_turn(tab, 1)
  always(
    () => tab.is_visible("Show the hint") == (tab.count(css(".ledger b")) == 24),
    () => wait(5s),
  )
  expect missed(tab)[0].starts_with("The hint was REGAINED,")
}

test "a turn that had no word to hint at can still be tried again" {
  tab = in_game(only_passes(24, valley_number: 23292))
  tab.click("See the fields")
  choose_turn(tab, 1)
  expect missed(tab) == [] and not tab.is_visible("Show the hint")
  expect tab.is_visible("Try again from here")
}

fn afterward(tab: BrowserTab) -> Text { tab.texts(css(".afterward")).join("") }

test "a sentence says what a past word's fields were due along the further arrows" {
  (turn, sentence) = each(
    (4, "Over the 5 turns after the forecast, its fields were due 3 coins."),
    (3, "Over the 5 turns after the forecast, its fields were due none."),
    (17, "Over the 3 turns after the forecast, its fields were due none."),
    (19, "Over the 1 turn after the forecast, its fields were due 1 coin."),
    (20, ""),
  )
  tab = won_game()
  choose_turn(tab, turn)
  expect afterward(tab) == sentence
}

test "what was due after the forecast is told of the drawn chain, and counts toward no miss" {
  tab = won_game()
  choose_turn(tab, 13)
  story = "You claimed MATZOT, which added 7 forecast coins and took 6. The tax was 2 for you and 4 for Silas."
  hint = "The hint was DELTA, which adds 5 forecast coins and takes none."
  expect tab.texts(css(".past-bar p"))
    == [story, "Over the 5 turns after the forecast, its fields were due 10 coins.", hint]
  tab.click("Show the hint")
  expect tab.texts(css(".past-bar p"))
    == [story, hint, "Over the 5 turns after the forecast, its fields were due 9 coins."]
}

test "a pass says nothing of what was due after the forecast until its hint is shown" {
  tab = won_game()
  choose_turn(tab, 9)
  expect afterward(tab) == ""
  tab.click("Show the hint")
  expect afterward(tab) == "Over the 5 turns after the forecast, its fields were due 1 coin."
  expect missed(tab)[0].ends_with("You missed by 19.")
}

test "what was due after a past forecast counts no turn beyond the present one" {
  tab = seventh_turn()
  choose_turn(tab, 1)
  expect afterward(tab) == "Over the 5 turns after the forecast, its fields were due 8 coins."

  // KNEE is on 6, 1, 2 and 3. The kingdom shades one from 13, three from 7, and two from 8.
  choose_turn(tab, 4)
  expect afterward(tab) == "Over the 3 turns after the forecast, its fields were due 6 coins."
  choose_turn(tab, 6)
  expect afterward(tab) == "Over the 1 turn after the forecast, its fields were due none."
}
