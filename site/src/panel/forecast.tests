import test_tabs { BrowserTab, css }
import ../helpers {
  choose_turn, click_fields, first_game, in_game, only_passes, save_record, seventh_turn, teeth,
  wait_for_turn,
}

with test_tabs

fn transform(tab: BrowserTab, selector: Str) -> Text? { tab.attribute(css(selector), "transform") }

test "the forecast shows the tax as the land stands, and as it would with the word" {
  tab = first_game()
  expect tab.texts(css(".tax .player")) == ["0", "0", "0", "1", "0"]
  click_fields(tab, teeth)
  expect tab.texts(css(".tax .player")) == ["2", "3", "4", "4", "1"]
  expect tab.texts(css(".tax .rival")) == ["0", "0", "0", "0", "0"]
  tab.click("Clear")
  expect tab.texts(css(".tax .player")) == ["0", "0", "0", "1", "0"]
}

test "the maps and the arrows follow the route" {
  tab = first_game()
  for i, center in ["360 380", "284 380", "246 440", "208 500", "246 560"] {
    expect transform(tab, ".day:nth-child({i + 1}) .shade") == "translate({center})"
  }

  expect tab.count(css(".arrow")) == 4
  expect tab.count(css(`.arrow[transform="translate(322 380) rotate(180)"]`)) == 1
  expect tab.count(css(`.arrow[transform="translate(227 530) rotate(58)"]`)) == 1
}

test "next turn's shadow is outlined, unless the pointer is on another turn" {
  tab = first_game()
  expect transform(tab, ".coming") == "translate(284 380)"
  tab.hover("In 3 turns: 1 for you, 0 for Pip")
  expect transform(tab, ".coming") == "translate(208 500)"
  tab.click("Pass")
  wait_for_turn(tab, 2)
  expect transform(tab, ".coming") == "translate(246 440)"
}

test "next turn's shadow is outlined again when the forecast shrinks from under the pointer" {
  tab = in_game(only_passes(19))
  tab.hover(css(".day:nth-child(5)"))
  wait_for_turn(tab, 21)
  expect tab.texts(css(".outlined .when")) == ["+1"] and tab.count(css(".coming")) == 1
}

test "a new game outlines next turn's shadow, whichever map was looked at as the last one ended" {
  set_time_limit(120s)
  tab = first_game()
  day = css(".day:nth-child({each(1..=5)})")
  if each(true, false) { tab.hover(day) } else { tab.focus(day) }
  save_record(tab, only_passes(24))
  tab.press("escape")
  tab.hover(css("h1"))
  save_record(tab, only_passes(0))
  expect tab.texts(css(".outlined .when")) == ["+1"]
  expect transform(tab, ".coming") == "translate(284 380)"
}

test "the forecast shows what a word would take from the rival" {
  tab = seventh_turn()
  expect tab.texts(css(".tax .rival")) == ["1", "0", "1", "3", "2"]
  click_fields(tab, [6, 7, 1])
  expect tab.texts(css(".tax .rival")) == ["1", "0", "0", "1", "2"]
}

test "a map that had the focus in the past isn't still outlined on returning" {
  tab = seventh_turn()
  choose_turn(tab, 1)
  tab.focus(css(".day:nth-child(4)"))
  expect transform(tab, ".coming") == "translate(208 500)"
  tab.press("escape")
  expect tab.texts(css(".outlined .when")) == ["+1"]
}
