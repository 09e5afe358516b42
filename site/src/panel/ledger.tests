import test_tabs { css }
import ../helpers { purses, seventh_turn }

with test_tabs

test "the ledger has each turn's word and tax, and adds up to the purses" {
  tab = seventh_turn()
  expect tab.texts(css(".ledger thead th")) == ["Turn", "Word", "You", "Pip"]
  expect tab.texts(css(".ledger b")) == ["NEST", "passed", "KNEE", "passed", "MUSE", "TEETH"]
  expect tab.texts(css(".ledger b.rival")) == ["NEST", "KNEE", "MUSE"]
  expect tab.texts(css(".ledger td:nth-child(3)")) == ["0", "1", "4", "4", "3", "2"]
  expect tab.texts(css(".ledger td:nth-child(4)")) == ["2", "0", "0", "0", "0", "0"]
  expect purses(tab) == ["14", "2"]
}

test "a click anywhere on a row chooses it" {
  set_time_limit(120s)
  tab = seventh_turn()
  tab.point_at(css(".ledger tbody tr:nth-child(2)"), each(8.0, 320.0), 12.0)
  tab.pointer_down()
  tab.pointer_up()
  expect tab.is_visible("Looking back at turn 5")
}
