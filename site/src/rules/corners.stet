// Which of the player's corners are crossed out. That goes by a ruler through the pins. If it went
// by the hidden chain, or by the possible ones, free lines could measure them.
import ./chain { Chain }
import ./convexity { is_on_chain }
import ./line { Corner }
import ./ruler { Side, passes, side_of, sides_are_true }
import ./survey { Point, Survey, could_be }

pub data Cross { point: Point, chain_passes: Side }

// The chain is known to miss each cross. It may or may not go through a diamond.
pub data Corners { diamonds: List<Corner> = [], crosses: List<Cross> = [] }

pub fn Corners.new(drawn: [Corner], survey: Survey) -> Corners {
  claim every corner: Corner {
    result.diamonds.has(corner) == (drawn.has(corner) and side_of(corner.point, survey) is none)
  }

  claim every cross: Cross {
    result.crosses.has(cross)
      == ((any corner in drawn { corner.point == cross.point })
        and side_of(cross.point, survey) == cross.chain_passes)
  }

  var corners = Corners {}
  for corner in drawn {
    match side_of(corner.point, survey) {
      some(side) => corners.crosses.push(Cross { point: corner.point, chain_passes: side })
      none => corners.diamonds.push(corner)
    }
  }

  corners
}

// This holds of any chain that fits the readings.
pub proof fn crosses_are_true(drawn: [Corner], chain: Chain, survey: Survey) {
  require could_be(chain, survey)
  require every corner in drawn { chain.commission.is_between_hooks(corner.point.position) }

  // A corner that the chain passes through is never crossed out, whether or not it kinks there.
  claim every corner in drawn {
    if is_on_chain(corner.point, chain) { Corners(drawn, survey).diamonds.has(corner) }
  }

  // "Above" and "below" are always true of the chain.
  claim every cross in Corners(drawn, survey).crosses {
    passes(chain, cross.chain_passes, cross.point)
  }

  prove every corner in drawn {
    if side_of(corner.point, survey) is some(side) { passes(chain, side, corner.point) }
  } by {
    sides_are_true(corner.point, chain, survey)
  }
}

// A chain never goes below the line of any of its stretches, so the highest diamond matters most.
pub fn Corners.highest_diamond_at(self, position: Int) -> Corner? {
  claim if result is some(highest) {
    @diamonds.has(highest) and highest.point.position == position
  }

  claim every corner in @diamonds {
    if corner.point.position == position {
      result is some(highest) and highest.point.height >= corner.point.height
    }
  }

  here = @diamonds.filter(corner => corner.point.position == position)
  here.max_by(corner => corner.point.height)
}

pub fn Corners.highest_cross_at(self, position: Int) -> Cross? {
  claim if result is some(highest) { @crosses.has(highest) and highest.point.position == position }
  claim every cross in @crosses {
    if cross.point.position == position {
      result is some(highest) and highest.point.height >= cross.point.height
    }
  }

  @crosses.filter(cross => cross.point.position == position).max_by(cross => cross.point.height)
}
