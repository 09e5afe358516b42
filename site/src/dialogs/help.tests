import test_tabs { css, open_tab }
import ../helpers { is_on_screen }

with test_tabs

test "the rules show on a first visit, and after that only when they're asked for" {
  tab = open_tab("/")
  expect tab.is_visible("Spell to claim")
  tab.press("escape")
  tab.reload()
  expect not tab.is_visible("Spell to claim")
  if each(true, false) { tab.click("How to play") } else { tab.press("?") }
  expect tab.is_visible("Spell to claim")
}

test "the rules say where the words come from, and a phone can still reach their button" {
  set_time_limit(120s)
  (width, height) = each((320, 568), (360, 640), (844, 390))
  tab = open_tab("/")
  tab.resize(width, height)
  expect tab.is_visible("The words come from Vim’s English spelling dictionary.")
  expect not tab.overflows_horizontally(css("dialog"))
  tab.scroll_by(css("dialog"), 0.0, 2000.0)
  expect is_on_screen(tab, "To the fields", width, height)
  tab.click("To the fields")
  expect not tab.is_visible("Spell to claim")
}

test "the rules mention looking back and trying again" {
  tab = open_tab("/")
  for words in ["look back", "green arrows", "what you missed", "try again", "no badge"] {
    expect tab.has_text(css(".help"), words)
  }
}
