// What a mouse, a pen or a finger is doing on the stage.
import ../drawing/projection { Place, Projection, stage_width }
import ../rules/snap { Spot, anchor_near, snap }
import ../rules/survey { Point }
import ./moves
import ./play
import ./plumb_line
import ./progress
import ./ruling
import ./sketching

// A press that strays by fewer pixels than this is still a click.
pub const drag_threshold = 7.0

// How far a corner's diamond reaches in the drawing, with its outline.
const corner_radius = 11.0

type Gesture = moving_cursor | pulling_tassel(position: Int) | holding_anchor(Point) | ruling

// Only the first pointer to go down is followed.
data Press { pointer_id: Int, start: Place, gesture: Gesture }

var current: Press? = none

// Where the line that's being ruled would end, if it ended now.
pub var aim: Point? = none

live projection = Projection { commission: play.commission }

// Each puzzle has a new stage, which would never hear the end of a press on the old one.
task let_go_for_each_puzzle {
  restart on progress.puzzle

  cancel()
}

pub fn on_screen(event: PointerEvent) -> Place { Place { x: event.client_x, y: event.client_y } }

fn spot_of(event: PointerEvent) -> Spot {
  scale = stage_width / event.width
  @projection.spot_at(Place { x: event.x * scale, y: event.y * scale })
}

// How near the pointer has to be to catch a pin or a diamond, in centimeters.
fn reach_of(event: PointerEvent) -> F64 {
  pixels = if event.touch { 20.0 } else { 15.0 }
  pixels * stage_width / event.width / @projection.centimeter()
}

fn anchor_under(event: PointerEvent) -> Point? {
  anchor_near(spot_of(event), reach_of(event), play.survey, sketching.corners)
}

fn line_end_under(event: PointerEvent) -> Point {
  snap(spot_of(event), reach_of(event), play.survey, sketching.corners)
}

fn is_on_stage(event: PointerEvent) -> Bool {
  0.0 <= event.x <= event.width and 0.0 <= event.y <= event.height
}

// The tassels hang under the hem, one for each position between the hooks. A low diamond is drawn
// in front of them.
fn tassel_at(spot: Spot) -> Int? {
  reach = corner_radius / @projection.centimeter()
  if anchor_near(spot, reach, play.survey, sketching.corners) is not none { return none }
  position = spot.nearest_position(play.commission)
  if spot.height < 0.0 and play.commission.is_between_hooks(position) { position } else { none }
}

fn press_of(event: PointerEvent) -> Press? {
  held = try @current
  if held.pointer_id == event.id { held } else { none }
}

pub fn press(event: PointerEvent) {
  is_second_pointer = @current is some(held) and held.pointer_id != event.id
  if event.button != 0 or is_second_pointer or play.game.is_solved { return }
  gesture = begin_gesture(event)
  @current = Press { pointer_id: event.id, start: on_screen(event), gesture }
  if gesture is :holding_anchor(anchor) {
    plumb_line.move_to(anchor.position)
  } else {
    follow(event)
  }
}

// The first half of a double click may have scrolled the page, and so put a tassel under the
// second. This needs a mousedown, since a pointerdown has no count of clicks.
pub fn ignore_repeated_pull(mouse_down: PointerEvent) {
  if mouse_down.click_count > 1 and @current is some(held) and held.gesture is :pulling_tassel(_) {
    @current = none
  }
}

fn follow(event: PointerEvent) {
  plumb_line.move_to(spot_of(event).nearest_position(play.commission))
}

fn begin_gesture(event: PointerEvent) -> Gesture {
  // A reading can't be taken back, and a finger is wider than a tassel, so its first tap only
  // chooses one.
  if tassel_at(spot_of(event)) is some(position) {
    is_meant = not event.touch or position == plumb_line.position
    return if is_meant { :pulling_tassel(position) } else { :moving_cursor }
  }

  if anchor_under(event) is some(anchor) { :holding_anchor(anchor) } else { :moving_cursor }
}

pub fn move(event: PointerEvent) {
  if @current is none { @aim = anchor_under(event) }
  held = press_of(event) else return
  match held.gesture {
    :moving_cursor => follow(event)
    :pulling_tassel(position) => if tassel_at(spot_of(event)) != position {
      @current = Press { ..held, gesture: :moving_cursor }
    }
    :holding_anchor(anchor) => if is_dragged_off(anchor, held, event) {
      ruling.start_line(anchor)
      @current = Press { ..held, gesture: :ruling }
      @aim = line_end_under(event)
    }
    :ruling => @aim = line_end_under(event)
  }
}

fn is_dragged_off(anchor: Point, held: Press, event: PointerEvent) -> Bool {
  held.start.distance_to(on_screen(event)) >= drag_threshold and anchor_under(event) != anchor
}

pub fn release(event: PointerEvent) {
  held = press_of(event) else return
  @current = none
  @aim = none
  match held.gesture {
    :moving_cursor => ruling.cancel_line()
    :pulling_tassel(position) => if is_on_stage(event) { moves.lift_curtain(position) }
    :holding_anchor(anchor) => click_anchor(anchor)
    :ruling => if is_on_stage(event) {
      ruling.finish_line(line_end_under(event))
    } else {
      ruling.cancel_line()
    }
  }
}

// People click a diamond to hang a weight on it, so that can end a line but doesn't start one.
fn click_anchor(anchor: Point) {
  is_pin = play.survey.point_at(anchor.position) == anchor
  if is_pin { ruling.pick(anchor) } else { ruling.finish_line(anchor) }
}

pub fn leave() {
  if @current is none { @aim = none }
}

pub fn cancel() {
  @current = none
  @aim = none
  ruling.cancel_line()
}
