// What the keys do.
import widgets/shortcuts { Command }
import ../dialogs/dialogs
import ../rules/land { is_field }
import ../rules/valley { Direction, Plot }
import ./draft
import ./looking_back

pub type Shortcut = take_back | clear | help

pub const commands = [
  Command { id: Shortcut.take_back, label: "Take back a letter", keys: "backspace" },
  Command { id: Shortcut.clear, label: "Clear the word, or stop looking back", keys: "escape" },
  Command { id: Shortcut.help, label: "Show the rules", keys: "?" },
]

var listener = shortcuts.Listener()

// The one field that Tab stops at. The arrow keys lead to the others.
pub var cursor: Plot = valley.middle

pub fn press(event: KeyEvent) {
  match @listener.press(event, commands) {
    some(:take_back) => draft.take_back_letter()
    some(:clear) => escape(event)
    some(:help) => dialogs.open(:help)
    none => type_if_letter(event)
  }
}

fn escape(event: KeyEvent) {
  // A key that's held down mustn't go on to clear the word that it has just returned to.
  if event.repeat { return }
  if looking_back.is_open { looking_back.back_to_game() } else { draft.clear() }
}

fn type_if_letter(event: KeyEvent) {
  if not draft.can_play { return }
  letter = event.key.lower_ascii()
  if event.ctrl or event.meta or event.alt or letter.bytes is not ['a'..='z'] { return }
  event.prevent_default()
  draft.type_letter(letter)

  // Enter should now claim the word, even if Pass was the last button to be pressed.
  Window.focus("claim")
}

pub fn press_on_field(field: Plot, event: KeyEvent) {
  if event.ctrl or event.meta or event.alt { return }

  // No field is straight above another, so going up or down zigzags.
  (up, down) = if valley.spot(field).row % 2 == 0 {
    ([Direction.northeast, :northwest], [Direction.southeast, :southwest])
  } else {
    ([Direction.northwest, :northeast], [Direction.southwest, :southeast])
  }

  match event.key {
    " " => draft.tap(field)
    "Enter" => draft.claim_fields()
    "ArrowLeft" => move_cursor(field, [:west])
    "ArrowRight" => move_cursor(field, [:east])
    "ArrowUp" => move_cursor(field, up)
    "ArrowDown" => move_cursor(field, down)
    else => return
  }

  event.prevent_default()
}

// Goes in the first of these directions that has a field.
fn move_cursor(from: Plot, directions: [Direction]) {
  @cursor =
    directions.filter_map(direction => valley.step(from, direction)).first_where(is_field) else from
  Window.focus("field-{@cursor}")
}
