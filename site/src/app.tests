import test_tabs { css, open_tab }

with test_tabs

test "the valley has 59 lettered fields, and seven of them are in the shadow" {
  tab = open_tab("/")
  expect tab.count(css(".field .letter")) == 59
  expect tab.count(css(".field.shaded")) == 7
}
