// The first game is always in valley 16. Its plots and their letters are below. The kingdom starts
// over plot 14, and goes on to 13, 20, 28 and 37.
//
//            0   1   2   3   4                   M N E E M
//          5   6   7   8   9  10                P K E N T U
//       11  12  13  14  15  16  17             R W T H A S E
//     18  19  20  21  22  23  24  25          S E E F G D E A
//   26  27  28  29  30  31  32  33  34       . D T L L N L M .
//     35  36  37  38  39  40  41  42          P N M A S E N I
//       43  44  45  46  47  48  49             E F C T E P U
//         50  51  52  53  54  55                A N A G N S
//           56  57  58  59  60                   E H W E W
import json
import test_tabs { BoundingBox, BrowserTab, becomes_true, css, open_tab }
import ./rules/game { Game }
import ./rules/record { Record, ValleyNumber }
import ./rules/valley { Plot }

// A good first word there, and Pip's answer to it.
pub const teeth: List<Plot> = [28, 19, 20, 13, 14]
pub const muse: List<Plot> = [4, 10, 16, 17]

// The won game, as the first release saved it. The player beat Silas by 84 to 58.
pub const won_save = """
  \{"valley_number":99999,"rival":"silas","hinted_turns":[0,22],"moves":[
  [5,11,19,20,12,6],[16,24,32,23],[44,37,36,28],[31,39,38],[38,45,51,57,52,53,59],[52,53,47],
  [30,39,46,53,47],[41,49,55,60,59],[],[55,49,48,54],[38,30,31,32,23,16],[15,23,16],
  [20,21,14,22,15,16],[14,15,9,4,3],[3,2,7,14,21],[14,13,6,1,7,2],[6,13,20,28],[14,21,20,28],
  [29,37,45,52],[45,37,38,39],[28,29,37,45,52],[58,53,52,57,51],[58,59,60,54,48,47,46,45],
  [53,52,51,56]]}
  """

pub fn won_record() -> Record { json.decode<Record>(won_save) }

pub fn only_passes(turns: Size, valley_number: ValleyNumber = 16) -> Record {
  Record { valley_number, moves: List.filled(turns, []) }
}

pub fn moves_of(game: Game) -> List<List<Plot>> { game.turns.map(turn => turn.fields) }

// The page hears of this as it would of another tab's save, unless `is_heard` is false.
pub fn save_text(tab: BrowserTab, text: Str, is_heard: Bool = true) {
  tab.store(:unsent, "shadow-tax", text, is_heard: is_heard)
}

pub fn save_record(tab: BrowserTab, record: Record, is_heard: Bool = true) {
  save_text(tab, json.encode(record), is_heard: is_heard)
}

pub fn saved_text(tab: BrowserTab) -> Text? { tab.stored(:unsent, "shadow-tax") }

pub fn saved_record(tab: BrowserTab) -> Record { json.decode<Record>(saved_text(tab) else "\{}") }

pub fn first_game() -> BrowserTab {
  tab = open_tab("/")
  tab.click("To the fields")
  tab
}

pub fn in_game(record: Record) -> BrowserTab {
  tab = first_game()
  save_record(tab, record)
  tab
}

// The player has claimed TEETH and passed twice, and Pip has claimed MUSE, KNEE and NEST. The
// kingdom is over plot 30, and goes on to 21, 13, 7 and 8.
pub fn seventh_turn() -> BrowserTab {
  in_game(Record { moves: [teeth, muse, [], [6, 1, 2, 3], [], [41, 40, 39, 46]] })
}

// The won game, with its harvest announced.
pub fn won_harvest() -> BrowserTab {
  tab = first_game()
  save_text(tab, won_save)
  tab
}

// The won game, with its harvest put away.
pub fn won_game() -> BrowserTab {
  tab = won_harvest()
  tab.click("See the fields")
  tab
}

pub fn choose_turn(tab: BrowserTab, number: Int) { tab.click(css("#turn-{number}")) }

// Tries again from the turn that's being looked back at.
pub fn try_again(tab: BrowserTab) {
  tab.click("Try again from here")
  tab.click("Try again")
}

pub fn try_again_from(tab: BrowserTab, number: Int) {
  choose_turn(tab, number)
  try_again(tab)
}

// Opens New game from the harvest if that's showing, and otherwise from the masthead.
pub fn open_new_game(tab: BrowserTab) {
  tab.click(if tab.is_visible("Play again") { "Play again" } else { "New game" })
}

pub fn field(plot: Int) -> Text { css("#field-{plot}") }

pub fn click_fields(tab: BrowserTab, plots: [Plot]) {
  for plot in plots { tab.click(field(plot)) }
}

// The player passes if there are no fields.
pub fn play(tab: BrowserTab, fields: [Plot]) {
  click_fields(tab, fields)
  tab.click(if fields.is_empty() { "Pass" } else { "Claim" })
}

pub fn type_word(tab: BrowserTab, letters: Str) {
  for letter in letters.chars { tab.press("{letter}") }
}

// The plots whose fields match the rest of a selector.
pub fn fields_with(tab: BrowserTab, selector: Str) -> List<Int> {
  List.filled_by(61, plot => plot).filter(plot => tab.count(css("#field-{plot}{selector}")) > 0)
}

pub fn chosen_fields(tab: BrowserTab) -> List<Int> { fields_with(tab, "[aria-pressed=true]") }

pub fn word(tab: BrowserTab) -> Text { tab.texts(css(".word .tile")).join("") }

pub fn advice(tab: BrowserTab) -> Text { tab.texts(css(".advice")).join("") }

pub fn purses(tab: BrowserTab) -> List<Text> { tab.texts(css(".purse .coins")) }

// The rivals that New game marks as Beaten. It has to be open.
pub fn badges(tab: BrowserTab) -> List<Text> {
  expect tab.is_visible("Who farms next door?")
  tab.texts(css(".rivals label:has(.badge) b"))
}

fn is_inside(box: BoundingBox, frame: BoundingBox) -> Bool {
  box.x >= frame.x
    and box.y >= frame.y
    and box.x + box.width <= frame.x + frame.width
    and box.y + box.height <= frame.y + frame.height
}

// Whether all of the target is in a window of this size.
pub fn is_on_screen(tab: BrowserTab, target: Str, width: Int, height: Int) -> Bool {
  screen = BoundingBox { x: 0.0, y: 0.0, width: F64(width), height: F64(height) }
  is_inside(tab.bounding_box(target), screen)
}

// Whether all of the target shows in the open dialog, as that's scrolled now.
pub fn shows_in_dialog(tab: BrowserTab, target: Str) -> Bool {
  is_inside(tab.bounding_box(target), tab.bounding_box(css("dialog")))
}

pub fn wait_for_turn(tab: BrowserTab, number: Int) {
  expect becomes_true(15s, () => tab.is_visible("Turn {number} of 24"))
}
