import json
import test_tabs { BrowserTab, css, open_blank_tab, open_tab, wait }
import ../helpers {
  badges, click_fields, first_game, in_game, muse, only_passes, open_new_game, purses, save_record,
  save_text, saved_text, teeth, try_again_from, wait_for_turn, won_record, won_save, word,
}
import ../rules/record { Record }

with test_tabs

test "a reload at any moment of a round loses nothing, and repeats nothing" {
  set_time_limit(120s)
  tab = first_game()
  click_fields(tab, teeth)
  tab.click("Claim")
  wait(700ms * each(0..8))
  tab.reload()
  wait(20s)
  expect tab.is_visible("Turn 3 of 24") and purses(tab) == ["5", "0"]
}

test "two tabs share one game, and the rival moves only once" {
  first = first_game()
  second = open_tab("/")
  click_fields(second, [18, 19])
  click_fields(first, teeth)
  first.click("Claim")
  wait(20s)
  for tab in [first, second] {
    expect tab.is_visible("Turn 3 of 24") and purses(tab) == ["5", "0"] and word(tab) == ""
  }

  expect first.texts(css(".letter")) == second.texts(css(".letter"))
}

test "a tab that hasn't heard of the last move can't pass for the rival" {
  tab = first_game()
  save_record(tab, Record { moves: [teeth] }, is_heard: false)
  tab.click("Pass")
  wait_for_turn(tab, 3)
  expect tab.count(css(".soil.rival")) > 4
}

test "a tab that hasn't heard of the third hint can't give a fourth" {
  tab = first_game()
  spent = Record { ..only_passes(8), hinted_turns: [2, 4, 6] }
  save_record(tab, spent, is_heard: false)
  tab.click("Hint (3)")
  expect word(tab) == "" and tab.is_visible("Turn 9 of 24") and tab.is_disabled("Hint (0)")
}

test "a tab that hasn't heard of a new game doesn't charge it for the old game's hint" {
  tab = first_game()
  save_record(tab, Record { valley_number: 7 }, is_heard: false)
  tab.click("Hint (3)")
  expect word(tab) == "" and tab.is_visible("valley 7")
  tab.click("Hint (3)")
  expect tab.count(css(".trail.is-word")) == 1 and tab.is_visible("Hint (2)")
}

// Every way in which the page saves a game.
type Saving = word | pass | hint | rivals_move | new_game

test "whatever a tab does, it leaves alone a saved game that it hasn't shown" {
  set_time_limit(120s)
  tab = first_game()
  saving = each(Saving.word, :pass, :hint, :rivals_move, :new_game)
  unseen = each(only_passes(2), Record { valley_number: 7, hinted_turns: [0] })
  if saving == :rivals_move { tab.click("Pass") }
  save_record(tab, unseen, is_heard: false)
  match saving {
    :word => {
      click_fields(tab, teeth)
      tab.click("Claim")
    }
    :pass => tab.click("Pass")
    :hint => tab.click("Hint (3)")
    :rivals_move => {}
    :new_game => {
      tab.click("New game")
      tab.click("Start")
    }
  }

  wait(10s)
  expect saved_text(tab) == json.encode(unseen)

  // It has caught up, so the next try will work.
  expect tab.is_visible("valley {unseen.valley_number}")
  expect tab.is_visible("Turn {unseen.moves.size + 1} of 24")
}

// Everything that a player can do to the game or the badges.
type Deed = word | pass | hint | new_game | win | second_try

fn do(tab: BrowserTab, deed: Deed) {
  match deed {
    :word => {
      tab.click("Hint (3)")
      tab.click("Claim")
    }
    :pass => tab.click("Pass")
    :hint => tab.click("Hint (3)")
    :new_game => {
      tab.click("New game")
      tab.click("Granny")
      tab.click("Start")
    }
    :win => {
      wait(10s)
      tab.click("See the fields")
    }
    :second_try => {
      do(tab, :win)
      try_again_from(tab, 9)
    }
  }

  wait(10s)
}

// The game and the badges, as they are when the page is next opened.
fn after_reload(tab: BrowserTab) -> Text {
  tab.reload()
  open_new_game(tab)
  (tab.texts(css("#panel")) + tab.texts(css(".rivals"))).join("\n")
}

test "whatever the player does outlasts a kill, which can undo every write to :local" {
  set_time_limit(120s)
  deed = each(Deed.word, :pass, :hint, :new_game, :win, :second_try)
  tab = first_game()
  if deed is :win | :second_try {
    tab.store(:local, "shadow-tax", json.encode(won_record().before_turn(23)))
  }

  on_disk = Map.of(tab.stored_keys(:local), key => (key, tab.stored(:local, key)))
  do(tab, deed)
  left = after_reload(tab)
  for key in tab.stored_keys(:local) {
    tab.store(:local, key, on_disk.get(key) else none, is_heard: false)
  }

  expect after_reload(tab) == left
}

test "a saved game is played up to its first illegal move, and goes on from there" {
  tab = first_game()
  save_text(tab, each(`{"moves":[[0,60,30],[]]}`, `{"moves":[[99]]}`, "junk"))
  expect tab.is_visible("Turn 1 of 24")
  click_fields(tab, teeth)
  tab.click("Claim")
  wait_for_turn(tab, 3)
  expect purses(tab) == ["5", "0"]
}

test "a saved game keeps the turns before its illegal move, and none after it" {
  tab = in_game(Record { moves: [teeth, muse, [0, 60, 30], []] })
  tab.reload()
  expect tab.is_visible("Turn 3 of 24") and tab.is_visible("valley 16")
  expect purses(tab) == ["5", "0"] and tab.texts(css(".ledger b")) == ["MUSE", "TEETH"]
}

test "a save may leave out any field, which is then as in the first game" {
  (text, turn, valley_number) = each((`{"valley_number":7}`, 1, 7), (`{"moves":[[],[]]}`, 3, 16))
  tab = first_game()
  save_text(tab, text)
  expect tab.is_visible("Turn {turn} of 24") and tab.is_visible("valley {valley_number}")
  expect tab.texts(css(".purse .name")) == ["You", "Pip"] and tab.is_enabled("Hint (3)")
}

test "the game goes on when it can't be saved" {
  tab = first_game()
  tab.set_storage_full(true)
  click_fields(tab, teeth)
  tab.click("Claim")
  wait_for_turn(tab, 3)
  expect purses(tab) == ["5", "0"]
}

test "the page replays a game that the first release saved" {
  tab = first_game()
  tab.store(:local, "shadow-tax", won_save)
  tab.reload()
  expect tab.texts(css("#verdict")) == ["You win, 84 to 58!"]
}

test "a saved game keeps a word that Granny would no longer play" {
  tab = first_game()
  old_game = `{"valley_number":1336,"rival":"granny","moves":[[],[17,16,23,15,14,13]]}`
  tab.store(:local, "shadow-tax", old_game)
  tab.reload()
  expect tab.is_visible("Turn 3 of 24") and tab.texts(css(".ledger b.rival")) == ["EROTIC"]
}

// Opens the page in a browser where an earlier release has left a badge for Maud, and any game.
fn after_old_release(old_game: Str?) -> BrowserTab {
  tab = open_blank_tab()
  tab.store(:local, "shadow-tax-knows-rules", "true")
  tab.store(:local, "shadow-tax", old_game)
  tab.store(:local, "shadow-tax-beaten", `["maud"]`)
  tab.visit("/")
  tab
}

test "an earlier release's game and badges load, and its game stays gone once it's been replaced" {
  tab = after_old_release(won_save)
  expect tab.is_visible("You win, 84 to 58!")
  tab.click("Play again")
  expect badges(tab) == ["Maud", "Silas"]
  tab.click("Pip")
  tab.type(css("input[inputmode]"), "16")
  tab.click("Start")
  tab.reload()
  expect tab.is_visible("Turn 1 of 24") and tab.is_visible("valley 16")
  tab.click("New game")
  expect badges(tab) == ["Maud", "Silas"]
}

test "an earlier release's badge loads even if it left no game" {
  tab = after_old_release(none)
  expect tab.is_visible("Turn 1 of 24") and tab.is_visible("valley 16")
  tab.click("New game")
  expect badges(tab) == ["Maud"] and tab.count(css("dialog .warning")) == 0
}

test "an earlier release's game goes on, even if nothing more can be saved" {
  tab = after_old_release(`{"moves":[[28,19,20,13,14],[4,10,16,17]],"hinted_turns":[0]}`)
  tab.set_storage_full(each(false, true))
  tab.click("Pass")
  wait_for_turn(tab, 5)
  expect purses(tab) == ["13", "0"] and tab.is_visible("Hint (2)")
}

test "a tab of an earlier release is followed, but only until this one saves" {
  tab = after_old_release(`{"moves":[[],[]]}`)
  click_fields(tab, [18, 19])
  tab.store(:local, "shadow-tax", `{"moves":[[],[],[],[]]}`)
  expect tab.is_visible("Turn 5 of 24") and word(tab) == ""
  tab.click("Hint (3)")
  hint = word(tab)
  tab.store(:local, "shadow-tax", `{"valley_number":7}`)
  expect tab.is_visible("Turn 5 of 24") and word(tab) == hint and hint != ""
}

test "an earlier release's game doesn't take the place of a save that's damaged" {
  tab = after_old_release(won_save)
  save_text(tab, "junk")
  tab.reload()
  expect tab.is_visible("Turn 1 of 24") and tab.is_visible("valley 16")
}
