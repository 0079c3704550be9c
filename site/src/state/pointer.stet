// What a mouse, a pen or a finger is doing on the stage.
import ../drawing/projection { Place, Projection, stage_width }
import ../rules/snap { Spot }
import ./play

type Gesture = moving_cursor | pulling_tassel(position: Int)

// Only the first pointer to go down is followed.
data Press { pointer_id: Int, gesture: Gesture }

var current: Press? = none

live projection = Projection { commission: play.commission }

fn spot_of(event: PointerEvent) -> Spot {
  scale = stage_width / event.width
  @projection.spot_at(Place { x: event.x * scale, y: event.y * scale })
}

// The tassels hang under the hem, one for each position between the hooks.
fn tassel_at(spot: Spot) -> Int? {
  position = spot.nearest_position(play.commission)
  if spot.height < 0.0 and play.commission.is_between_hooks(position) { position } else { none }
}

fn gesture_of(event: PointerEvent) -> Gesture? {
  held = try @current
  if held.pointer_id == event.id { held.gesture } else { none }
}

pub fn press(event: PointerEvent) {
  if event.button != 0 or @current is not none { return }
  play.move_cursor(spot_of(event).nearest_position(play.commission))
  @current = Press { pointer_id: event.id, gesture: begin_gesture(event) }
}

fn begin_gesture(event: PointerEvent) -> Gesture {
  // A reading can't be taken back, and a finger is wider than a tassel, so it only moves the
  // cursor.
  if tassel_at(spot_of(event)) is some(position) and not event.touch {
    return :pulling_tassel(position)
  }

  :moving_cursor
}

pub fn move(event: PointerEvent) {
  if gesture_of(event) is some(:moving_cursor) {
    play.move_cursor(spot_of(event).nearest_position(play.commission))
  }
}

pub fn release(event: PointerEvent) {
  gesture = gesture_of(event) else return
  @current = none
  match gesture {
    :moving_cursor => {}
    :pulling_tassel(position) => if tassel_at(spot_of(event)) == position { play.lift_curtain() }
  }
}

pub fn cancel() { @current = none }
