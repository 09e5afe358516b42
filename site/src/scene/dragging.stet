// Tells a drag across the fields from a tap on one.
import ../rules/land { is_field }
import ../rules/valley { Plot }
import ../state/draft
import ./layout { Point }

// `field` is the last one that the pointer was over.
data Press { pointer: Int, field: Plot }

var press: Press? = none
var has_dragged = false

pub fn press_on(field: Plot, event: PointerEvent) {
  if event.button != 0 { return }
  @press = Press { pointer: event.id, field }
  @has_dragged = false
}

// This takes an event from the whole picture, which may be drawn at any size.
pub fn follow(event: PointerEvent) {
  held = @press else return
  scale = layout.width / event.width
  field = layout.plot_near(Point { x: event.x * scale, y: event.y * scale }) else return
  if event.id != held.pointer or not is_field(field) or not valley.touches(held.field, field) {
    return
  }

  if not @has_dragged { draft.drag_from(held.field) }
  draft.drag_to(field)
  @press = Press { ..held, field }
  @has_dragged = true
}

pub fn release() { @press = none }

// A mouse sends a click at the end of a drag, which mustn't count as a tap.
pub fn click_on(field: Plot) {
  if not @has_dragged { draft.tap(field) }
  @has_dragged = false
}
