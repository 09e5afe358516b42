import test_tabs { BrowserTab, css, wait }
import ../helpers {
  badges, first_game, in_game, is_on_screen, moves_of, muse, only_passes, purses, save_record,
  save_text, shows_in_dialog, type_word, won_game, won_harvest, won_record, won_save, word,
}
import ../rules/game { Coins, Game }
import ../rules/record { Record, ValleyNumber }
import ../rules/rival { Rival, hint }

with test_tabs

fn ledger_sum(tab: BrowserTab, column: Int) -> Int {
  tab.texts(css(".ledger td:nth-child({column})"))
    .sum(cell => cell.to_int() else panic("not a number"))
}

test "a whole game on the page ends as the same game does under the rules alone" {
  set_time_limit(5m)
  tab = first_game()
  var game = Game(16), longest = ""
  while not game.is_over() {
    fields = Rival.silas.choose(game.outlook())
    if fields.size > longest.size { longest = game.land.spell(fields).upper_ascii() }
    for field in fields { tab.click(helpers.field(field)) }
    tab.click("Claim")
    wait(8s)
    game.play(fields)
    game.play(Rival.pip.choose(game.outlook()))
    expect purses(tab) == ["{game.purses.player}", "{game.purses.rival}"]
  }

  expect tab.texts(css("#verdict")) == ["You win, {game.purses.player} to {game.purses.rival}!"]
  expect tab.is_visible("Your longest word was {longest}.")
  tab.click("See the fields")
  expect tab.count(css(".ledger tbody tr")) == 24
  expect ledger_sum(tab, 3) == game.purses.player and ledger_sum(tab, 4) == game.purses.rival
  type_word(tab, "a")
  expect word(tab) == ""
  tab.click("See the result")
  tab.click("Play again")
  expect badges(tab) == ["Pip"]
  tab.click("Start")
  expect purses(tab) == ["0", "0"]
}

// The shadow crosses one of the player's first fields on turn 4. It crosses two, one and two of the
// rival's on turns 14 to 16.
test "a loss is announced and charted, and earns no badge" {
  tab = in_game(only_passes(24))
  expect tab.texts(css("#verdict")) == ["Pip wins, 5 to 1."]
  expect tab.texts(css(".total")) == ["You 1", "Pip 5"]
  yours = tab.attribute(css(".player .growth"), "d") else ""
  theirs = tab.attribute(css(".rival .growth"), "d") else ""
  expect yours.contains("L42 150L56 120") and yours.ends_with("L336 120")
  expect theirs.contains("L182 150L196 90L210 60L224 0") and theirs.ends_with("L336 0")
  tab.click("Play again")
  expect tab.count(css(".badge")) == 0
}

test "equal purses are announced as a tie, until another tab starts a new game" {
  tab = in_game(only_passes(24, valley_number: 2))
  expect tab.texts(css("#verdict")) == ["It’s a tie, at 3 each."]
  save_record(tab, Record {})
  expect tab.count(css("#verdict")) == 0
}

test "a tie earns no badge" {
  tab = in_game(only_passes(24, valley_number: 2))
  tab.click("Play again")
  expect tab.count(css(".rivals label")) == 4 and tab.count(css(".badge")) == 0
}

test "a win earns the badge of the rival who lost, and the next game has all its hints" {
  tab = won_harvest()
  tab.click("Play again")
  expect badges(tab) == ["Silas"]
  tab.click("Start")
  expect tab.is_enabled("Hint (3)")
}

test "at the harvest, the fields have no forecast or shadow, and nobody is to move" {
  marks = [".days", ".arrow", ".due", ".shadow", ".shaded", ".coming", ".purse.moving"]
  tab = first_game()
  expect marks.all(mark => tab.count(css(mark)) > 0)
  save_text(tab, won_save)
  tab.click("See the fields")
  expect tab.texts(css(".calendar span")) == ["Harvest"]
  expect marks.filter(mark => tab.count(css(mark)) > 0) == []
}

test "the result names the valley, and the player's longest word unless they only passed" {
  tab = won_game()
  tab.click("See the result")
  expect tab.is_visible("The harvest is in for valley 99999")
  expect tab.is_visible("Your longest word was OILFIELD.")

  // Pip's MUSE isn't the player's word.
  save_record(tab, Record { moves: [[], muse] + only_passes(22).moves })
  expect tab.is_visible("The harvest is in for valley 16")
  expect not tab.has_text(css(".harvest"), "longest word")
}

test "the harvest names the biggest miss, and Look back opens its turn" {
  tab = won_harvest()
  expect tab.is_visible("Your biggest miss was FIRES, on turn 9, by 19.")
  tab.click("Look back")
  expect tab.count(css("#verdict")) == 0 and tab.is_focused(css("#look-back-title"))
  expect tab.is_visible("Looking back at turn 9") and purses(tab) == ["40", "2"]
  tab.press("escape")
  expect tab.count(css("#verdict")) == 0 and tab.is_visible("See the result")
}

test "a player who played every hint's word missed nothing, and Look back opens turn 1" {
  var game = Game(16)
  while not game.is_over() {
    game.play(hint(game.outlook()))
    game.play([])
  }

  tab = in_game(Record { moves: moves_of(game) })
  expect tab.is_visible("You missed nothing. No hint would have beaten your word.")
  tab.click("Look back")
  expect tab.is_visible("Looking back at turn 1")
}

test "a second try's harvest says if the first was a tie" {
  tab = in_game(Record { ..only_passes(24), first_try: Coins { player: 3, rival: 3 } })
  expect tab.is_visible("Pip wins, 5 to 1.")
    and tab.is_visible("The first try was a tie, at 3 each.")
}

test "a second try's verdict and buttons fit on a phone together" {
  set_time_limit(120s)
  (width, height) = each((360, 640), (667, 375), (844, 390))
  tab = first_game()
  tab.resize(width, height)
  save_record(tab, Record { ..won_record(), first_try: Coins { player: 1, rival: 94 } })
  expect is_on_screen(tab, css("dialog"), width, height)
  for target in [css("#verdict"), "Look back", "Play again"] { expect shows_in_dialog(tab, target) }
}
