// What a ruler through two pins shows of a point. A chain only bends upward, so it never rises over
// the ruler between the pins, or sinks under it beyond them.
import ./chain { Chain }
import ./convexity { sags }
import ./line { Line }
import ./survey { Point, Survey, could_be }

pub type Side = above | below

// The side on which the chain passes the point, if this ruler shows that. The ruler's slope needn't
// be whole, so both heights are multiplied by its run.
fn side_shown(point: Point, ruler: Line) -> Side? {
  (left, right) = (ruler.left, ruler.right)
  height = (point.height - left.height) * (right.position - left.position)
  level = (right.height - left.height) * (point.position - left.position)
  if height > level and left.position <= point.position <= right.position { return :below }
  if height < level and not left.position < point.position < right.position { :above } else { none }
}

spec fn joins_pins(ruler: Line, survey: Survey) -> Bool {
  survey.has_pin(ruler.left) and survey.has_pin(ruler.right)
}

// The side on which the chain passes the point, if any two pins rule the point out.
pub fn side_of(point: Point, survey: Survey) -> Side? {
  claim if result is some(side) {
    any ruler: Line {
      joins_pins(ruler, survey) and side_shown(point, ruler) == side
    }
  }

  claim if result is none {
    every ruler: Line {
      not joins_pins(ruler, survey) or side_shown(point, ruler) is none
    }
  }

  pins = survey.points()
  for i, right in pins {
    invariant every later in 0..i {
      every left in pins[..later] { side_shown(point, Line { left, right: pins[later] }) is none }
    }

    for left in pins[..i] {
      if side_shown(point, Line { left, right }) is some(side) { return side }
    }
  }

  none
}

pub spec fn passes(chain: Chain, side: Side, point: Point) -> Bool {
  0 <= point.position <= chain.commission.span and match side {
    :above => chain.heights[point.position] > point.height
    :below => chain.heights[point.position] < point.height
  }
}

pub proof fn sides_are_true(point: Point, chain: Chain, survey: Survey) {
  require could_be(chain, survey) and 0 <= point.position <= chain.commission.span
  claim if side_of(point, survey) is some(side) { passes(chain, side, point) }

  prove every ruler: Line {
    if joins_pins(ruler, survey) and side_shown(point, ruler) is some(side) {
      passes(chain, side, point)
    }
  } by {
    (left, at, right) = (ruler.left.position, point.position, ruler.right.position)
    if at < left {
      sags(chain, at, left, right)
    } else if at > right {
      sags(chain, left, right, at)
    } else {
      sags(chain, left, at, right)
    }
  }
}
