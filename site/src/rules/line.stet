// Construction lines, and the corners where they meet.
import ./commission { Commission }
import ./survey { Point }

part proofs/line

// A line runs on past both of the points that it was ruled through.
pub data Line { left: Point, right: Point } where left.position < right.position

// A place where a chain could kink, with its slopes in centimeters a step.
pub data Corner { point: Point, slope_in: Int, slope_out: Int } where slope_in < slope_out

// The weight that would make this kink.
pub fn Corner.weight(self) -> Int { @slope_out - @slope_in }

// Any other corner isn't drawn.
pub fn Corner.is_on_curtain(self, commission: Commission) -> Bool {
  commission.is_between_hooks(@point.position) and 0 <= @point.height <= commission.ceiling()
}

// It's none for an upright line, since no stretch of a chain is upright.
pub fn Line.through(a: Point, b: Point) -> Line? {
  claim (result is none) == (a.position == b.position)
  claim if result is some(line) {
    (line.left, line.right) == (a, b) or (line.left, line.right) == (b, a)
  }

  if a.position == b.position { return none }
  if a.position < b.position { Line { left: a, right: b } } else { Line { left: b, right: a } }
}

fn Line.run(self) -> Int { @right.position - @left.position }

fn Line.rise(self) -> Int { @right.height - @left.height }

pub fn Line.slope(self) -> F64 { F64(@rise()) / F64(@run()) }

// These three let claims talk about a line whose slope is whole, with no fractions.
pub spec fn Line.climb(self) -> Int {
  (@right.height - @left.height) / (@right.position - @left.position)
}

pub spec fn Line.level_at(self, position: Int) -> Int {
  @left.height + @climb() * (position - @left.position)
}

pub spec fn Line.is_whole(self) -> Bool { @level_at(@right.position) == @right.height }

// The lines have different whole slopes, so they cross just once.
pub spec fn Line.crosses(self, other: Line) -> Bool {
  @is_whole() and other.is_whole() and @climb() != other.climb()
}

// They cross at the position, or less than a step after it.
pub spec fn Line.crosses_near(self, other: Line, position: Int) -> Bool {
  here = @level_at(position) - other.level_at(position)
  next = @level_at(position + 1) - other.level_at(position + 1)
  @crosses(other) and (here >= 0 > next or here <= 0 < next)
}

// Every stretch of a chain has a whole slope, so a line without one can't lie along a stretch.
pub fn Line.whole_slope(self) -> Int? {
  claim if @is_whole() { result is some(slope) and slope == @climb() } else { result is none }

  if @rise() % @run() == 0 { @rise() / @run() } else { none }
}

pub fn Line.height_at(self, position: Int) -> F64 {
  F64(@left.height) + @slope() * F64(position - @left.position)
}

pub fn Line.has(self, point: Point) -> Bool {
  claim if @is_whole() { result == (point.height == @level_at(point.position)) }

  (point.height - @left.height) * @run() == (point.position - @left.position) * @rise()
}

pub fn Line.lies_along(self, other: Line) -> Bool { @has(other.left) and @has(other.right) }

// The corner is on both lines, and has their slopes.
pub spec fn Corner.joins(self, a: Line, b: Line) -> Bool {
  a.crosses(b)
    and @slope_in == min(a.climb(), b.climb())
    and @slope_out == max(a.climb(), b.climb())
    and @point.height == a.level_at(@point.position)
    and @point.height == b.level_at(@point.position)
}

// Where two lines cross, if both have whole slopes and they cross at a whole position.
pub fn Line.corner_with(self, other: Line) -> Corner? {
  claim if result is some(corner) { @has(corner.point) and other.has(corner.point) }

  // A corner has the lines' own slopes, so its weight is the difference between them.
  claim if result is some(corner) { corner.joins(self, other) }
  claim if result is some(corner) { corner.weight() == (@climb() - other.climb()).abs() }

  // No corner is missed.
  claim every at: Int {
    if @crosses(other) and @level_at(at) == other.level_at(at) { result?.point.position == at }
  }

  (slope, other_slope) = (try @whole_slope(), try other.whole_slope())
  if slope == other_slope { return none }
  position = try @whole_position_before_crossing(other)
  prove every at: Int {
    if @level_at(at) == other.level_at(at) { at == position }
  } by {
    cross_once(self, other, position, at)
  }

  point = Point { position, height: @left.height + slope * (position - @left.position) }
  if not other.has(point) { return none }
  Corner { point, slope_in: min(slope, other_slope), slope_out: max(slope, other_slope) }
}

// The position at which two lines cross, rounded down. It's none if they're parallel.
pub fn Line.whole_position_before_crossing(self, other: Line) -> Int? {
  claim if @crosses(other) { result is some(position) and @crosses_near(other, position) }

  closing_speed = @rise() * other.run() - other.rise() * @run()
  proof if @crosses(other) { never_parallel(self, other, closing_speed) }
  if closing_speed == 0 { return none }

  // Like the speed, this gap above the line's left point is multiplied by both runs.
  offset = @left.position - other.left.position
  gap = ((other.left.height - @left.height) * other.run() + other.rise() * offset) * @run()
  steps = if closing_speed > 0 { gap } else { -gap }
  proof if @crosses(other) { gap_closes(self, other, closing_speed, gap, steps) }
  @left.position + steps.floor_div(closing_speed.abs())
}
