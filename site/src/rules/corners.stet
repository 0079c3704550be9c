// Which of the player's corners are crossed out. That goes by the chains that are still possible.
// If it went by the hidden one, free lines could measure it.
import ./census { Census, Side }
import ./line { Corner }
import ./survey { Point }

pub data Cross { point: Point, chain_passes: Side }

// The chain is known to miss each cross. It may or may not go through a diamond.
pub data Corners { diamonds: List<Corner> = [], crosses: List<Cross> = [] }

pub fn Corners.new(drawn: [Corner], census: Census) -> Corners {
  claim every corner: Corner {
    result.diamonds.has(corner) == (drawn.has(corner) and census.side_of(corner.point) is none)
  }

  var corners = Corners {}
  for corner in drawn {
    match census.side_of(corner.point) {
      some(side) => corners.crosses.push(Cross { point: corner.point, chain_passes: side })
      none => corners.diamonds.push(corner)
    }
  }

  corners
}

// A chain never goes below the line of any of its stretches, so the highest diamond matters most.
pub fn Corners.highest_diamond_at(self, position: Int) -> Corner? {
  here = @diamonds.filter(corner => corner.point.position == position)
  here.max_by(corner => (corner.point.height, corner.weight()))
}

pub fn Corners.highest_cross_at(self, position: Int) -> Cross? {
  @crosses.filter(cross => cross.point.position == position).max_by(cross => cross.point.height)
}
