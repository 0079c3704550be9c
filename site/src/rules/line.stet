// Construction lines, and the corners where they meet.
import ./survey { Point }

// A line runs on past both of the points that it was ruled through.
pub data Line { left: Point, right: Point } where left.position < right.position

// A place where a chain could kink, with its slopes in centimeters a step.
pub data Corner { point: Point, slope_in: Int, slope_out: Int } where slope_in < slope_out

// The weight that would make this kink.
pub fn Corner.weight(self) -> Int { @slope_out - @slope_in }

// It's none for an upright line, since no stretch of a chain is upright.
pub fn Line.through(a: Point, b: Point) -> Line? {
  if a.position == b.position { return none }
  if a.position < b.position { Line { left: a, right: b } } else { Line { left: b, right: a } }
}

fn Line.run(self) -> Int { @right.position - @left.position }

fn Line.rise(self) -> Int { @right.height - @left.height }

pub fn Line.slope(self) -> F64 { F64(@rise()) / F64(@run()) }

// Every stretch of a chain has a whole slope, so a line without one can't lie along a stretch.
pub fn Line.whole_slope(self) -> Int? {
  if @rise() % @run() == 0 { @rise() / @run() } else { none }
}

pub fn Line.height_at(self, position: Int) -> F64 {
  F64(@left.height) + @slope() * F64(position - @left.position)
}

pub fn Line.has(self, point: Point) -> Bool {
  (point.height - @left.height) * @run() == (point.position - @left.position) * @rise()
}

pub fn Line.lies_along(self, other: Line) -> Bool { @has(other.left) and @has(other.right) }

// Where two lines cross, if both have whole slopes and they cross at a whole position.
pub fn Line.corner_with(self, other: Line) -> Corner? {
  claim if result is some(corner) { @has(corner.point) and other.has(corner.point) }

  (slope, other_slope) = (try @whole_slope(), try other.whole_slope())
  if slope == other_slope { return none }
  position = try @whole_position_before_crossing(other)
  point = Point { position, height: @left.height + slope * (position - @left.position) }
  if not other.has(point) { return none }
  Corner { point, slope_in: min(slope, other_slope), slope_out: max(slope, other_slope) }
}

// The position at which two lines cross, rounded down. It's none if they're parallel.
pub fn Line.whole_position_before_crossing(self, other: Line) -> Int? {
  closing_speed = @rise() * other.run() - other.rise() * @run()
  if closing_speed == 0 { return none }

  // Like the speed, this gap above the line's left point is multiplied by both runs.
  offset = @left.position - other.left.position
  gap = ((other.left.height - @left.height) * other.run() + other.rise() * offset) * @run()
  steps = if closing_speed > 0 { gap } else { -gap }
  @left.position + steps.floor_div(closing_speed.abs())
}
