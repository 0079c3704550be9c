// Where things go in the stage's drawing. Both axes have the same scale, so its angles are true.
import ../rules/commission { Commission }
import ../rules/cord { Cord }
import ../rules/line { Line }
import ../rules/snap { Spot }
import ../rules/survey { Point }

pub const stage_width = 1000.0
pub const stage_height = 580.0
pub const left_x = 80.0
pub const right_x = 920.0
pub const floor_y = 505.0

// A place in the drawing, where y grows downward.
pub data Place { x: F64, y: F64 }

pub fn Place.distance_to(self, other: Place) -> F64 { (@x - other.x).hypot(@y - other.y) }

pub fn Place.offset(self, right: F64, down: F64) -> Place { Place { x: @x + right, y: @y + down } }

pub fn Place.toward(self, other: Place, fraction: F64) -> Place {
  @offset((other.x - @x) * fraction, (other.y - @y) * fraction)
}

// The place as it's written in a path.
pub fn Place.text(self) -> Text { "{@x.to_fixed(1)},{@y.to_fixed(1)}" }

pub fn Place.translation(self) -> Text { "translate({@text()})" }

pub fn polyline(places: [Place]) -> Text { places.map(place => place.text()).join(" ") }

pub data Projection { commission: Commission }

pub fn Projection.step_width(self) -> F64 { (right_x - left_x) / F64(@commission.span) }

pub fn Projection.centimeter(self) -> F64 { @step_width() / F64(@commission.step()) }

pub fn Projection.x(self, position: Int) -> F64 { left_x + F64(position) * @step_width() }

pub fn Projection.y(self, height: Int) -> F64 { @exact_y(F64(height)) }

pub fn Projection.exact_y(self, height: F64) -> F64 { floor_y - height * @centimeter() }

pub fn Projection.place(self, point: Point) -> Place {
  Place { x: @x(point.position), y: @y(point.height) }
}

pub fn Projection.spot_at(self, place: Place) -> Spot {
  Spot { position: (place.x - left_x) / @step_width(), height: (floor_y - place.y) / @centimeter() }
}

// Where a line meets the two posts, which may be far above or below the stage.
pub fn Projection.ends_of(self, line: Line) -> (Place, Place) {
  (first, last) = (line.height_at(0), line.height_at(@commission.span))
  (Place { x: left_x, y: @exact_y(first) }, Place { x: right_x, y: @exact_y(last) })
}

// A place for each position, from hook to hook.
pub fn Projection.places_along(self, cord: Cord) -> List<Place> {
  List.filled_by(cord.scaled_heights.size, at => Place {
    x: @x(at),
    y: @exact_y(cord.height_at(at)),
  })
}
