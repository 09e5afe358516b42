import json
import test_tabs { BrowserTab, css, open_tab, wait }
import ../helpers {
  badges, choose_turn, chosen_fields, click_fields, field, first_game, in_game, is_on_screen,
  only_passes, play, purses, save_record, save_text, saved_record, saved_text, seventh_turn, teeth,
  try_again_from, type_word, wait_for_turn, won_game, won_save, word,
}
import ../rules/rival { Rival }
import ../rules/valley { Plot }

with test_tabs

fn story(tab: BrowserTab) -> Text { tab.texts(css(".story")).join("") }

fn is_in_the_past(tab: BrowserTab) -> Bool { tab.is_visible("Back to the game") }

// The letters, owners, dots and shadow, and the forecast, the purses and the turn.
fn picture(tab: BrowserTab) -> List<Text> {
  fields = [1, 6, 13, 14, 17, 19, 20, 28, 39].map(plot => tab.name_of(field(plot)))
  days = [1, 2, 3, 4, 5].map(day => {
    tab.attribute(css(".day:nth-child({day}) .shade"), "transform") else ""
  })

  counts = [".soil.player", ".soil.rival", ".due", ".payment"].map(it => "{tab.count(css(it))}")
  fields + days + counts + tab.texts(css(".letter, .purses, .tax, .field.shaded, .moving"))
}

test "a ledger row shows its turn as it stood, and Escape returns to the half-spelled word" {
  tab = first_game()
  at_first = picture(tab)
  click_fields(tab, teeth)
  tab.click("Claim")
  wait_for_turn(tab, 2)
  at_second = picture(tab)
  wait_for_turn(tab, 3)
  type_word(tab, "mal")
  (present, saved) = (picture(tab), saved_text(tab))
  expect tab.name_of(field(13)).starts_with("U, yours")
  expect tab.name_of(field(14)).starts_with("M, yours")

  choose_turn(tab, 1)
  expect picture(tab) == at_first and purses(tab) == ["0", "0"] and tab.is_visible("Turn 1 of 24")
  expect tab.name_of(field(13)) == "T, unclaimed, 3 coins forecast"
  expect tab.name_of(field(14)) == "H, unclaimed, 2 coins forecast"
  expect chosen_fields(tab) == [13, 14, 19, 20, 28]
  expect story(tab)
    == "You claimed TEETH, which added 13 forecast coins and took none. The tax was 2 for you and 0 for Pip."
  expect tab.is_disabled("Earlier")
  expect tab.texts(css(".past-bar button")) == ["Earlier", "Later", "Back to the game"]

  tab.click("Later")
  expect picture(tab) == at_second and purses(tab) == ["2", "0"]
  expect story(tab).starts_with("Pip claimed MUSE,") and tab.is_disabled("Later")
  tab.press_in("Later", "enter")
  expect tab.texts(css(".ledger [aria-current=true]")) == ["MUSE"]
  tab.click("Earlier")
  tab.press_in("Earlier", "enter")
  expect picture(tab) == at_first

  type_word(tab, "t")
  tab.press("escape")
  expect picture(tab) == present and word(tab) == "MAL"
  expect saved_text(tab) == saved
}

test "nothing can be spelled, taken back or claimed while looking back" {
  tab = seventh_turn()
  click_fields(tab, [6, 7, 1])
  tab.press_in("Turn 3: passed", "enter")
  expect story(tab) == "You passed. The tax was 4 for you and 0 for Pip."
  expect tab.count(css(".word-bar")) == 0 and tab.count(css(".trail")) == 0
  tab.press("backspace")
  type_word(tab, "s")
  tab.click(field(28))
  for key in ["space", "enter"] { tab.press_in(field(29), key) }
  wait(10s)
  tab.click("Back to the game")
  expect word(tab) == "KEN" and tab.is_visible("Turn 7 of 24")
  tab.press("enter")
  wait_for_turn(tab, 8)
}

test "a held Escape or Enter ends looking back, and neither clears nor claims the word" {
  tab = seventh_turn()
  click_fields(tab, [6, 7, 1])
  choose_turn(tab, 1)
  tab.focus("Back to the game")
  key = each("escape", "enter")
  tab.key_down(key)
  tab.key_repeat(key)
  tab.key_up(key)
  wait(5s)
  expect word(tab) == "KEN" and tab.is_visible("Turn 7 of 24")
}

test "a finished game can be looked through, up to its last turn" {
  tab = won_game()
  choose_turn(tab, 20)
  expect purses(tab) == ["63", "44"] and tab.texts(css(".outlined .when")) == ["+1"]
  expect story(tab)
    == "Silas claimed TOSS, which added 9 forecast coins and took 9. The tax was 4 for you and 3 for Silas."
  choose_turn(tab, 24)
  expect tab.texts(css(".day .when")) == ["Now"] and tab.is_disabled("Later")
  tab.click("Back to the game")
  expect purses(tab) == ["84", "58"] and tab.is_focused("See the result")
}

test "the rival finishes its turn without changing the past turn that's shown" {
  set_time_limit(120s)
  tab = seventh_turn()
  tab.click("Pass")
  wait(each(100ms, 2800ms, 4s))
  choose_turn(tab, 6)
  shown = tab.texts(css(".letter, .purses, [aria-pressed=true], .payment"))
  always(
    () => tab.texts(css(".letter, .purses, [aria-pressed=true], .payment")) == shown,
    () => wait(10s),
  )
  expect tab.is_visible("Turn 6 of 24") and tab.count(css(".ledger b")) == 8
  tab.click("Back to the game")
  expect tab.is_visible("Turn 9 of 24") and tab.is_enabled("Pass")
}

test "a harvest that comes while looking back is announced on returning" {
  tab = in_game(only_passes(23))
  choose_turn(tab, 1)
  wait(10s)
  expect tab.count(css(".ledger b")) == 24 and tab.count(css("#verdict")) == 0
  tab.press("escape")
  expect tab.count(css("#verdict")) == 1
}

type Ending = reload | new_game | others_hint | others_pass

test "a reload, a new game or another tab's change ends looking back" {
  set_time_limit(120s)
  tab = seventh_turn()
  other = open_tab("/")
  choose_turn(tab, 2)
  expect is_in_the_past(tab)
  match each(Ending.reload, :new_game, :others_hint, :others_pass) {
    :reload => tab.reload()
    :new_game => {
      tab.click("New game")
      tab.click("Start")
    }
    :others_hint => other.click("Hint (3)")
    :others_pass => other.click("Pass")
  }

  wait(100ms)
  expect not is_in_the_past(tab)
  wait(10s)
  expect tab.is_enabled("Pass")
}

test "looking back ends when the rival's move finds that another tab has changed the game" {
  tab = seventh_turn()
  tab.click("Pass")
  choose_turn(tab, 2)
  save_record(tab, only_passes(2, valley_number: 7), is_heard: false)
  wait(10s)
  expect not is_in_the_past(tab) and tab.is_visible("valley 7") and tab.is_enabled("Pass")
}

test "choosing a row far down the ledger brings the valley and the buttons into view" {
  set_time_limit(120s)
  (width, height) = each((390, 800), (360, 640), (844, 390), (1280, 620))
  tab = won_game()
  tab.resize(width, height)
  for number in [3, 2] {
    choose_turn(tab, number)
    expect tab.is_visible("Turn {number} of 24") and not tab.overflows_horizontally(css("html"))
    for target in [css("#valley"), "Earlier", "Later", "Back to the game"] {
      expect is_on_screen(tab, target, width, height)
    }
  }
}

// Plays one of the player's turns, and waits out the rival's.
fn play_round(tab: BrowserTab, fields: [Plot]) {
  play(tab, fields)
  wait(8s)
}

test "trying again goes back to just before the turn, as a second try that outlasts a reload" {
  tab = won_game()
  choose_turn(tab, 9)
  then = picture(tab)
  expect not tab.is_visible("Second try")
  try_again_from(tab, 9)
  expect picture(tab) == then and purses(tab) == ["40", "2"] and not is_in_the_past(tab)
  expect tab.count(css(".ledger b")) == 8 and tab.is_enabled("Hint (2)")
  play_round(tab, [40, 32, 41, 49, 55])
  expect tab.texts(css(".ledger b"))[..2] == ["FIRE", "FIRES"]
  tab.reload()
  expect tab.texts(css(".ledger .second-try")) == ["Second try"]
  choose_turn(tab, 1)
  expect not tab.screen().contains("REGAINED") and not tab.is_visible("Try again from here")
}

test "trying again from turn 1 gives back every hint" {
  tab = won_game()
  try_again_from(tab, 1)
  expect tab.is_enabled("Hint (3)") and tab.is_visible("Turn 1 of 24")
  expect tab.is_visible("Second try") and tab.is_visible("valley 99999")
}

test "the same words end a second try as they did the first, and its badge stays" {
  set_time_limit(5m)
  tab = won_game()
  first = saved_record(tab)
  try_again_from(tab, 9)
  for turn in 8..24 by 2 { play_round(tab, first.moves[turn]) }
  expect saved_record(tab).moves == first.moves and tab.is_visible("You win, 84 to 58!")
  expect tab.is_visible("You won the first try, 84 to 58.")
  tab.click("Play again")
  expect badges(tab) == ["Silas"]
}

// Plays on to the harvest with the words that Silas would choose.
fn win(tab: BrowserTab) {
  while not tab.is_visible("Play again") {
    game = saved_record(tab).replay()
    play_round(tab, Rival.silas.choose(game.outlook()))
  }

  expect tab.has_text(css("#verdict"), "You win")
}

test "winning a later try earns no badge, but winning a new game in the same valley does" {
  set_time_limit(10m)
  tab = first_game()
  for _ in 0..12 { play_round(tab, []) }
  expect tab.is_visible("Pip wins, 94 to 1.") and not tab.is_visible("Second try")
  expect tab.is_visible("Your biggest miss was MALTED, on turn 3, by 16.")
  tab.click("See the fields")
  try_again_from(tab, 1)
  play_round(tab, teeth)
  for _ in 0..11 { play_round(tab, []) }
  expect tab.is_visible("Pip wins, 86 to 27.")
  tab.click("See the fields")
  try_again_from(tab, 3)
  win(tab)
  for _ in 0..2 {
    expect tab.texts(css(".harvest .second-try")) == ["Second try"]
    expect tab.is_visible("Pip won the first try, 94 to 1.")
    tab.click("Play again")
    expect badges(tab) == []
    tab.reload()
  }

  tab.click("Play again")
  tab.type(css("input[inputmode]"), "16")
  tab.click("Start")
  win(tab)
  expect not tab.is_visible("Second try")
  tab.click("Play again")
  expect badges(tab) == ["Pip"]
}

test "declining to try again changes nothing" {
  tab = won_game()
  choose_turn(tab, 9)
  tab.click("Try again from here")
  if each(true, false) { tab.click("Cancel") } else { tab.press("escape") }
  expect saved_text(tab) == won_save
  expect tab.is_visible("Looking back at turn 9") and tab.count(css("dialog")) == 0
}

const refusal = "The game has changed in another tab, so it’s been left as it is."

test "trying again leaves alone a new game that another tab starts while the question is up" {
  tab = won_game()
  other = open_tab("/")
  choose_turn(tab, 9)
  tab.click("Try again from here")
  other.click("Play again")
  other.click("Start")
  play_round(other, [])
  started = saved_text(other)
  tab.click("Try again")
  expect tab.is_visible(refusal) and saved_text(tab) == started
  for shown in [tab, other] {
    expect shown.is_visible("Turn 3 of 24") and not shown.is_visible("Second try")
  }
}

test "trying again leaves alone a game that another tab has finished, heard of or not" {
  tab = won_game()
  choose_turn(tab, 9)
  tab.click("Try again from here")
  unseen = json.encode(only_passes(24))
  save_text(tab, unseen, is_heard: each(true, false))
  tab.click("Try again")
  expect tab.is_visible(refusal) and saved_text(tab) == unseen
  expect tab.is_visible("valley 16") and not is_in_the_past(tab)
}

test "random clicks and keys break nothing after the harvest" {
  set_time_limit(120s)
  tab = won_game()
  choose_turn(tab, 9)
  tab.run_random_steps(100)
  expect tab.count(css(".field")) == 59
}
