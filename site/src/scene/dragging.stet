// Tells a drag across the fields from a tap on one.
import ../rules/land { is_field }
import ../rules/valley { Plot }
import ../state/draft
import ./layout { Point }

// `field` is the last one that the drag reached, and the points are where the pointer was last
// seen. The press itself is a field's event, which doesn't say where it is in the picture.
data Press { pointer: Int, field: Plot, in_window: Point, in_picture: Point? = none }

var press: Press? = none
var has_dragged = false

pub fn press_on(field: Plot, event: PointerEvent) {
  if event.button != 0 { return }
  @press = Press { pointer: event.id, field, in_window: window_point(event) }
  @has_dragged = false
}

// A quick pointer is seen only now and then, so it's taken to have gone straight in between.
pub fn follow(event: PointerEvent) {
  held = @press else return
  if event.id != held.pointer { return }
  from = held.in_picture else picture_point(held.in_window, event)
  to = picture_point(window_point(event), event)
  var reached = held.field
  for field in layout.plots_along(from, to) {
    if not is_field(field) or not valley.touches(reached, field) { continue }
    if not @has_dragged { draft.drag_from(reached) }
    draft.drag_to(field)
    reached = field
    @has_dragged = true
  }

  @press = Press { ..held, field: reached, in_window: window_point(event), in_picture: to }
}

fn window_point(event: PointerEvent) -> Point { Point { x: event.client_x, y: event.client_y } }

// This takes an event from the whole picture, which may be drawn at any size.
fn picture_point(in_window: Point, event: PointerEvent) -> Point {
  (left, top) = (event.client_x - event.x, event.client_y - event.y)
  scale = layout.width / event.width
  Point { x: (in_window.x - left) * scale, y: (in_window.y - top) * scale }
}

// A flick can be let go beyond its last move.
pub fn let_go(event: PointerEvent) {
  if @press is some(held) and held.in_window != window_point(event) { follow(event) }
  release()
}

pub fn release() { @press = none }

// A mouse sends a click at the end of a drag, which mustn't count as a tap.
pub fn click_on(field: Plot) {
  if not @has_dragged { draft.tap(field) }
  @has_dragged = false
}
