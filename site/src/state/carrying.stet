// A weight that's being dragged, from the tray or from where it hangs.
import page
import ../drawing/projection { Place, Projection, stage_width }
import ../rules/chain { Kilograms }
import ./hanging
import ./play
import ./plumb_line
import ./pointer { drag_threshold, on_screen }
import ./progress

// `origin` is the position that the weight hung at, or none if it came from the tray. `place` is
// where it is in the window, or none while the press may still be a click.
pub data Carry {
  pointer_id: Int,
  weight: Kilograms,
  origin: Int?,
  start: Place,
  place: Place? = none,
}

pub var carry: Carry? = none
var was_dragged = false

// Any change to the game may remove the element that would hear the drag's end.
task put_back_on_each_change {
  restart on progress.attempt

  put_back()
}

pub fn pick_up(event: PointerEvent, weight: Kilograms, origin: Int?) {
  if event.button != 0 { return }
  event.stop_propagation()
  @carry = Carry { pointer_id: event.id, weight, origin, start: on_screen(event) }
  @was_dragged = false
  if origin is some(position) { plumb_line.move_to(position) }
}

fn carried_by(event: PointerEvent) -> Carry? {
  held = try @carry
  if held.pointer_id == event.id { held } else { none }
}

pub fn move(event: PointerEvent) {
  held = carried_by(event) else return
  if held.place is none and held.start.distance_to(on_screen(event)) < drag_threshold { return }
  @carry = Carry { ..held, place: on_screen(event) }
  @was_dragged = true
  if position_under(event) is some(position) { plumb_line.move_to(position) }
}

// A weight that's dropped anywhere but the stage is taken off.
pub fn drop(event: PointerEvent) {
  held = carried_by(event) else return
  @carry = none
  if held.place is not none {
    hanging.move_weight(held.weight, held.origin, position_under(event))
  }
}

pub fn put_back() { @carry = none }

// A browser ends a drag with a click on the button where it began. A key's click has no count.
pub fn is_end_of_drag(click: PointerEvent) -> Bool { @was_dragged and click.click_count > 0 }

fn position_under(event: PointerEvent) -> Int? {
  stage = try page.rect("#stage")
  (x, y) = (event.client_x - stage.x, event.client_y - stage.y)
  if not (0.0 <= x <= stage.width and 0.0 <= y <= stage.height) { return none }
  scale = stage_width / stage.width
  spot = Projection { commission: play.commission }.spot_at(Place { x: x * scale, y: y * scale })
  spot.nearest_position(play.commission).clamp(1, play.commission.span - 1)
}
