import test_tabs { open_tab }

with test_tabs

test "the rules show on a first visit, and after that only when they're asked for" {
  tab = open_tab("/")
  expect tab.is_visible("Spell to claim")
  tab.press("escape")
  tab.reload()
  expect not tab.is_visible("Spell to claim")
  if each(true, false) { tab.click("How to play") } else { tab.press("?") }
  expect tab.is_visible("Spell to claim")
}
