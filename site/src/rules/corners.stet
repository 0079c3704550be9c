// Which of the player's corners are crossed out. That goes by the chains that are still possible.
// If it went by the hidden one, free lines could measure it.
import ./apprentice { could_be }
import ./census { Census, Side, counts_the_hidden_chain, passes }
import ./chain { Chain }
import ./convexity { is_on_chain }
import ./line { Corner }
import ./survey { Point, Survey }

pub data Cross { point: Point, chain_passes: Side }

// The chain is known to miss each cross. It may or may not go through a diamond.
pub data Corners { diamonds: List<Corner> = [], crosses: List<Cross> = [] }

pub fn Corners.new(drawn: [Corner], census: Census) -> Corners {
  claim every corner: Corner {
    result.diamonds.has(corner) == (drawn.has(corner) and census.side_of(corner.point) is none)
  }

  claim every cross: Cross {
    result.crosses.has(cross)
      == (census.side_of(cross.point) == cross.chain_passes
        and any corner in drawn { corner.point == cross.point })
  }

  var corners = Corners {}
  for corner in drawn {
    match census.side_of(corner.point) {
      some(side) => corners.crosses.push(Cross { point: corner.point, chain_passes: side })
      none => corners.diamonds.push(corner)
    }
  }

  corners
}

// This holds of any chain that fits the readings, and every puzzle's chain clears the floor.
pub proof fn crosses_are_true(drawn: [Corner], chain: Chain, survey: Survey) {
  require could_be(chain, survey) and chain.clears_the_floor()

  // A corner that the chain passes through is never crossed out, whether or not it kinks there.
  claim if Census.new(survey) returns census {
    every corner in drawn {
      if is_on_chain(corner.point, chain) { Corners(drawn, census).diamonds.has(corner) }
    }
  }

  // "Above" and "below" are always true of the chain.
  claim if Census.new(survey) returns census {
    every cross in Corners(drawn, census).crosses {
      passes(chain.heights, cross.chain_passes, cross.point)
    }
  }

  counts_the_hidden_chain(chain, survey)
}

// A chain never goes below the line of any of its stretches, so the highest diamond matters most.
pub fn Corners.highest_diamond_at(self, position: Int) -> Corner? {
  claim if result is some(highest) {
    @diamonds.has(highest) and highest.point.position == position
  }

  claim every corner in @diamonds {
    if corner.point.position == position {
      result is some(highest) and highest.point.height >= corner.point.height
    }
  }

  here = @diamonds.filter(corner => corner.point.position == position)
  here.max_by(corner => (corner.point.height, corner.weight()))
}

pub fn Corners.highest_cross_at(self, position: Int) -> Cross? {
  claim if result is some(highest) { @crosses.has(highest) and highest.point.position == position }
  claim every cross in @crosses {
    if cross.point.position == position {
      result is some(highest) and highest.point.height >= cross.point.height
    }
  }

  @crosses.filter(cross => cross.point.position == position).max_by(cross => cross.point.height)
}
