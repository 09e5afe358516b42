import test_tabs { BrowserTab, becomes_true, css, role, wait }
import ../helpers {
  choose_turn, click_fields, first_game, in_game, only_passes, open_new_game, purses, save_record,
  save_text, saved_record, saved_text, seventh_turn, shows_in_dialog, teeth, type_word, won_harvest,
  won_record, won_save, word,
}
import ../rules/game { Game }
import ../rules/record { Record }
import ../rules/rival { Rival }

with test_tabs

fn start(tab: BrowserTab, rival: Str, valley_number: Str) {
  tab.click("New game")
  tab.click(rival)
  tab.type(css("input[inputmode]"), valley_number)
  tab.click("Start")
}

test "a valley number gives the same letters each time, and a blank one gives others" {
  tab = first_game()
  letters = tab.texts(css(".letter"))
  start(tab, "Silas", "")
  expect tab.texts(css(".letter")) != letters and tab.texts(css(".purse .name")) == ["You", "Silas"]
  start(tab, "Maud", "16")
  expect tab.texts(css(".letter")) == letters and tab.is_visible("valley 16")
}

test "a bad valley number, or Cancel, leaves the game alone" {
  tab = seventh_turn()
  start(tab, "Granny", each("0", "100000", "oak"))
  expect tab.is_visible("Starting will end the game that you’re playing.")
  type_word(tab, "e")
  tab.click("Cancel")
  expect purses(tab) == ["14", "2"] and tab.texts(css(".purse .name")) == ["You", "Pip"]
  expect word(tab) == ""
}

test "a tab that hasn't heard of a game warns of it before Start ends it" {
  tab = first_game()
  save_record(tab, Record { moves: [teeth, []] }, is_heard: false)
  start(tab, "Maud", "7")
  expect purses(tab) == ["5", "0"]
  expect tab.is_visible("Starting will end the game that you’re playing.")
  expect tab.is_visible("The game has changed in another tab. Press Start again to replace it.")
  tab.click("Start")
  expect tab.is_visible("valley 7") and tab.texts(css(".purse .name")) == ["You", "Maud"]
}

test "a game can be started when the last can't be read, or nothing can be saved" {
  tab = seventh_turn()
  if each(true, false) {
    save_text(tab, "junk")
  } else {
    tab.set_storage_full(true)
    tab.click("Pass")
  }

  start(tab, "Maud", "7")
  expect tab.is_visible("valley 7") and tab.is_visible("Turn 1 of 24")
}

test "nothing of an unfinished round leaks into a new game" {
  set_time_limit(120s)
  tab = first_game()
  click_fields(tab, teeth)
  tab.click("Claim")
  wait(each(100ms, 1s, 2s, 2800ms, 4s))
  start(tab, "Pip", "16")
  always(() => tab.is_enabled("Pass"), () => wait(10s))
  expect tab.is_visible("Turn 1 of 24") and purses(tab) == ["0", "0"] and word(tab) == ""
  expect tab.count(css(".soil.wild")) == 53 and tab.is_enabled("Pass")
}

// If one of these changes, so must `rivals_are_as_described` in rules/rival.stet.
test "each rival is described as it plays" {
  tab = first_game()
  tab.click("New game")
  expect tab.texts(css(".rivals b")) == ["Pip", "Maud", "Silas", "Granny"]
  expect tab.texts(css(".rivals small")) == [
    "Easy. Chases the shadow, and never reads the forecast.",
    "Fair. Likes short words, and looks one turn ahead.",
    "Hard. Spells up to six letters, and looks two turns ahead.",
    "Merciless. Knows every word, and reads the whole forecast.",
  ]
}

test "the rival who was chosen is the one who plays" {
  var game = Game(16)
  game.play([])
  expected = game.land.spell(Rival.granny.choose(game.outlook()))
  expect expected != game.land.spell(Rival.pip.choose(game.outlook()))

  tab = first_game()
  start(tab, "Granny", "16")
  tab.click("Pass")
  wait(10s)
  expect tab.texts(css(".ledger b.rival")) == [expected.upper_ascii()]
}

fn valley_shown(tab: BrowserTab) -> Text { tab.texts(css("#ledger-title small")).join("") }

test "twenty games with a blank number aren't all in one valley" {
  set_time_limit(120s)
  tab = first_game()
  var valleys = Set<Text>()
  for _ in 0..20 {
    start(tab, "Pip", "")
    valleys.add(valley_shown(tab))
  }

  expect valleys.size > 1
}

test "a valley with no word to open with still begins if its number is typed" {
  tab = first_game()
  start(tab, "Pip", "23292")
  expect valley_shown(tab) == "valley 23292" and tab.is_visible("Turn 1 of 24")
  tab.click("Hint (3)")
  expect tab.is_visible("There’s no word to suggest, so you may have to pass.")
}

const harvest_warning =
  "Starting will replace the finished game, and you won't be able to look back at it."

test "Enter at the harvest opens New game with a warning, and goes no further" {
  tab = won_harvest()
  for _ in 0..3 { tab.press("enter") }
  expect saved_text(tab) == won_save
  expect tab.is_visible("Who farms next door?") and tab.is_visible(harvest_warning)
  tab.click("Cancel")
  choose_turn(tab, 9)
  expect tab.is_visible("Looking back at turn 9")
    and tab.has_text(css(".missed"), "You missed by 19.")
  tab.click("New game")
  tab.type(css("input[inputmode]"), "16")
  tab.press("enter")
  expect tab.is_visible("Turn 1 of 24") and valley_shown(tab) == "valley 16"
  expect tab.texts(css(".purse .name")) == ["You", "Silas"]
}

// Opens New game when the won game has this many moves. If `is_fresh`, the last of them has only
// just been made, and its coins have yet to fall.
fn new_game_after(moves: Size, is_fresh: Bool) -> BrowserTab {
  tab = in_game(won_record().before_turn(if is_fresh { moves - 1 } else { moves }))
  if is_fresh and moves % 2 == 1 { tab.click("Pass") }
  expect becomes_true(5s, () => saved_record(tab).moves.size == moves)
  open_new_game(tab)
  tab
}

test "New game warns of a game with any move in it, from the moment that the move is made" {
  set_time_limit(120s)
  (moves, is_fresh) = each((0, false), (1, true), (2, false), (23, true), (24, true), (24, false))
  tab = new_game_after(moves, is_fresh)
  expect tab.texts(css("dialog .warning")) == match moves {
    0 => []
    24 => [harvest_warning]
    else => ["Starting will end the game that you’re playing."]
  }
}

test "a key starts a game only from Start or the valley number, and New game opens on neither" {
  set_time_limit(120s)
  (key, tabs) = (each("enter", "shift+enter", "space"), each(0..4))
  tab = new_game_after(24, false)
  for _ in 0..tabs { tab.press("tab") }
  (is_on_start, is_on_number) = (tab.is_focused("Start"), tab.is_focused(css("input[inputmode]")))
  expect tabs > 0 or not (is_on_start or is_on_number)
  tab.press(key)
  expect saved_record(tab).moves.is_empty() == (is_on_start or (is_on_number and key != "space"))
}

test "on a small screen, the warning is in sight wherever a game can be started from" {
  set_time_limit(120s)
  (width, height) = each((320, 568), (360, 640), (844, 390))
  tab = new_game_after(2, false)
  tab.resize(width, height)
  warning = css("dialog .warning")
  for control in [css("input[inputmode]"), "Start"] {
    tab.focus(control)
    expect shows_in_dialog(tab, warning)
    expect not tab.bounding_box(warning).overlaps(tab.bounding_box(control))
  }
}

test "after the won game the focus is on Silas, so Space keeps him and the down arrow picks Granny" {
  tab = new_game_after(24, false)
  expect tab.is_focused(role(:radio, "Silas"))
  tab.press("space")
  expect tab.is_checked(role(:radio, "Silas"))
  tab.press("down")
  expect tab.is_checked(role(:radio, "Granny")) and tab.is_focused(role(:radio, "Granny"))
}

test "New game opens with the focus on the chosen rival, whoever that is and however it's opened" {
  set_time_limit(120s)
  rival = Rival.all[each(0..4)]
  (turns, opener) = each((0, "New game"), (24, "Play again"))
  tab = in_game(Record { ..only_passes(turns), rival })
  tab.press_in(opener, "enter")
  expect tab.is_checked(role(:radio, rival.title)) and tab.is_focused(role(:radio, rival.title))
}
