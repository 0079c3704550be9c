// Where the end of a construction line lands. These functions are given only what the player has
// read and drawn, so a line can't snap to anything that's still hidden.
import ./commission { Commission }
import ./corners { Corners }
import ./survey { Point, Survey }

// Any place on the curtain, in steps from the left hook and centimeters from the floor.
pub data Spot { position: F64, height: F64 }

pub fn Spot.nearest_position(self, commission: Commission) -> Int {
  @position.round().to_int_clamped(0, commission.span)
}

// The curtain's grid has a point at each whole position and whole centimeter.
fn Spot.nearest_grid_point(self, commission: Commission) -> Point {
  height = @height.round().to_int_clamped(0, commission.ceiling())
  Point { position: @nearest_position(commission), height }
}

// A point that the player has typed. It's none if that's off the curtain.
pub fn grid_point(position: Int, height: Int, commission: Commission) -> Point? {
  is_on_curtain = 0 <= position <= commission.span and 0 <= height <= commission.ceiling()
  if is_on_curtain { Point { position, height } } else { none }
}

fn Spot.centimeters_to(self, point: Point, commission: Commission) -> F64 {
  across = (@position - F64(point.position)) * F64(commission.step())
  across.hypot(@height - F64(point.height))
}

// An anchor is what catches a line's end. It's a pin, which is a hook or a reading, or a diamond.
spec fn is_anchor(point: Point, survey: Survey, corners: Corners) -> Bool {
  survey.heights.get(point.position) == some(some(point.height))
    or corners.diamonds.any(corner => corner.point == point)
}

fn anchors(survey: Survey, corners: Corners) -> List<Point> {
  survey.points() + corners.diamonds.map(corner => corner.point)
}

// The nearest anchor, if there's one within `reach` centimeters.
pub fn anchor_near(spot: Spot, reach: F64, survey: Survey, corners: Corners) -> Point? {
  claim if result is some(point) { is_anchor(point, survey, corners) }

  commission = survey.commission
  nearest = try anchors(survey, corners).min_by(point => spot.centimeters_to(point, commission))
  if spot.centimeters_to(nearest, commission) <= reach { nearest } else { none }
}

pub fn snap(spot: Spot, reach: F64, survey: Survey, corners: Corners) -> Point {
  claim is_anchor(result, survey, corners) or result == spot.nearest_grid_point(survey.commission)

  anchor_near(spot, reach, survey, corners) else spot.nearest_grid_point(survey.commission)
}
