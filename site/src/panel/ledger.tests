import test_tabs { BoundingBox, BrowserTab, css, open_tab, wait }
import ../helpers {
  choose_turn, first_game, is_on_screen, purses, save_record, seventh_turn, try_again,
  wait_for_turn, won_game, won_record,
}

with test_tabs

test "the ledger has each turn's word and tax, and adds up to the purses" {
  tab = seventh_turn()
  expect tab.texts(css(".ledger thead th")) == ["Turn", "Word", "You", "Pip"]
  expect tab.texts(css(".ledger b")) == ["NEST", "passed", "KNEE", "passed", "MUSE", "TEETH"]
  expect tab.texts(css(".ledger b.rival")) == ["NEST", "KNEE", "MUSE"]
  expect tab.texts(css(".ledger td:nth-child(3)")) == ["0", "1", "4", "4", "3", "2"]
  expect tab.texts(css(".ledger td:nth-child(4)")) == ["2", "0", "0", "0", "0", "0"]
  expect purses(tab) == ["14", "2"]
}

test "a click anywhere on a row chooses it" {
  set_time_limit(120s)
  tab = seventh_turn()
  tab.point_at(css(".ledger tbody tr:nth-child(2)"), each(8.0, 320.0), 12.0)
  tab.pointer_down()
  tab.pointer_up()
  expect tab.is_visible("Looking back at turn 5")
}

fn bottom(box: BoundingBox) -> F64 { box.y + box.height }

// Whether a turn's whole row is below the table's header, and inside both the ledger and the panel.
// Scrolling goes by whole pixels, so one of those may be cut.
fn is_in_sight(tab: BrowserTab, number: Int) -> Bool {
  row = tab.bounding_box(css("tr:has(#turn-{number})"))
  top = bottom(tab.bounding_box(css(".ledger th:first-child")))
  frames = ["#ledger-rows", "#panel"].map(frame => tab.bounding_box(css(frame)))
  row.y >= top - 1.0 and frames.all(frame => bottom(row) <= bottom(frame) + 1.0)
}

fn laptop_after(turns: Size) -> BrowserTab {
  tab = first_game()
  tab.resize(1280, 720)
  save_record(tab, won_record().before_turn(turns))
  tab
}

type Ending = escape | button | others_hint

test "when looking back ends, the ledger returns to its latest row, and new turns arrive in sight" {
  set_time_limit(120s)
  tab = laptop_after(12)
  choose_turn(tab, 1)
  expect is_in_sight(tab, 1) and not is_in_sight(tab, 12)
  match each(Ending.escape, :button, :others_hint) {
    :escape => tab.press("escape")
    :button => tab.click("Back to the game")
    :others_hint => {
      open_tab("/").click("Hint (2)")
      wait(100ms)
    }
  }

  expect is_in_sight(tab, 12)
  tab.click("Pass")
  wait_for_turn(tab, 15)
  expect is_in_sight(tab, 14)
}

test "Earlier and Later keep the shown row in sight, and stay under the pointer" {
  set_time_limit(120s)
  tab = won_game()
  tab.resize(1280, each(720, 580))
  choose_turn(tab, 20)
  earlier = tab.bounding_box("Earlier")
  for number in reverse 8..20 {
    tab.click("Earlier")
    expect is_in_sight(tab, number) and tab.bounding_box("Earlier") == earlier
  }

  for number in 9..=13 {
    tab.click("Later")
    expect is_in_sight(tab, number) and tab.bounding_box("Earlier") == earlier
  }

  expect bottom(tab.bounding_box("Try again from here")) <= tab.bounding_box(css(".ledger")).y
}

test "the shown row stays in sight with the hint, and trying again returns to the latest" {
  set_time_limit(120s)
  tab = won_game()
  tab.resize(1280, 720)
  choose_turn(tab, 20)
  for _ in 0..12 { tab.click("Earlier") }
  expect is_in_sight(tab, 8)
  tab.click("Later")
  tab.click("Show the hint")
  expect is_in_sight(tab, 9)
  try_again(tab)
  expect tab.is_visible("Turn 9 of 24") and is_in_sight(tab, 8)
}

test "the shown row stays in sight when the rival's last turn brings the hint and its buttons" {
  set_time_limit(120s)
  tab = laptop_after(23)
  choose_turn(tab, 13)
  wait(10s)
  expect tab.is_visible("Show the hint") and is_in_sight(tab, 13)
  expect bottom(tab.bounding_box(css(".days"))) <= tab.bounding_box(css(".ledger")).y
}

test "on a phone, the ledger never scrolls the valley or the buttons out of view" {
  set_time_limit(120s)
  (width, height) = each((390, 800), (844, 390))
  tab = won_game()
  tab.resize(width, height)
  choose_turn(tab, 13)
  for button in List.filled(10, "Earlier") + ["Later"] {
    tab.click(button)
    for target in [css("#valley"), "Earlier", "Later", "Back to the game"] {
      expect is_on_screen(tab, target, width, height)
    }
  }

  expect tab.is_visible("Looking back at turn 4")
  tab.click("Back to the game")
  expect is_on_screen(tab, css("#valley"), width, height)
  expect is_on_screen(tab, "See the result", width, height)
}

test "the shown row stays in sight when a tablet is turned, and the valley when it's turned back" {
  set_time_limit(120s)
  tab = won_game()
  tab.resize(820, 1180)
  choose_turn(tab, 3)
  tab.resize(1180, 820)
  expect is_in_sight(tab, 3)
  tab.resize(820, 1180)
  for target in [css("#valley"), "Earlier", "Later", "Back to the game"] {
    expect is_on_screen(tab, target, 820, 1180)
  }
}

test "the shown row stays in sight when a laptop's window is made shorter" {
  set_time_limit(120s)
  tab = won_game()
  tab.resize(1366, 950)
  choose_turn(tab, 3)
  tab.resize(1366, 640)
  expect is_in_sight(tab, 3)
}

// The first four are wide windows, down to the least that README.md promises.
const windows = [
  (1920, 1080), (1180, 820), (1280, 576), (609, 576), (820, 1180), (390, 800), (844, 390),
]

test "from a window of any size to any wide one, the shown row ends up in sight" {
  set_time_limit(5m)
  turn = each(1, 13, 24)
  tab = won_game()
  choose_turn(tab, turn)
  for before in windows {
    for after in windows[..4] {
      tab.resize(before.0, before.1)
      tab.resize(after.0, after.1)
      expect is_in_sight(tab, turn) and is_on_screen(tab, "Earlier", after.0, after.1)
    }
  }
}
