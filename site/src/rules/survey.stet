// All that the player knows about a chain. Everything that helps the player works from a Survey,
// and is never given the Chain, so it has nothing hidden to give away.
import ./chain { Chain }
import ./commission { Commission }

// A whole position, and a height in whole centimeters.
pub data Point { position: Int, height: Int }

// `heights` has an item for each position, which is none until that position has been read.
pub data Survey { commission: Commission, heights: List<Int?> }
  where heights.size == commission.span + 1
    and heights[0] is not none
    and heights[commission.span] is not none

// The curtain can be lifted at this position, and hasn't been.
pub spec fn Survey.is_unread(self, position: Int) -> Bool {
  0 < position < @commission.span and @heights[position] is none
}

// A pin is a hook or a reading, so the chain is known to pass through it. A diamond isn't one.
pub spec fn Survey.has_pin(self, point: Point) -> Bool {
  0 <= point.position < @heights.size and @heights[point.position] == point.height
}

// The chain could be the one behind the curtain. Only claims can ask this, and they use it to say
// that some help is true of every such chain.
pub spec fn could_be(chain: Chain, survey: Survey) -> Bool {
  chain.commission == survey.commission
    and every at, known in survey.heights { known is none or known == chain.heights[at] }
}

pub fn Survey.point_at(self, position: Int) -> Point? {
  known = try @heights.get(position)
  Point { position, height: try known }
}

// The hooks and the readings, from left to right.
pub fn Survey.points(self) -> List<Point> {
  claim every point in result { @heights.get(point.position) == some(some(point.height)) }
  claim result.size == @heights.count(known => known is not none)
  claim every at, known in @heights {
    known is none or any point in result { point.position == at }
  }

  claim every later in 0..result.size {
    every earlier in 0..later { result[earlier].position < result[later].position }
  }

  var points = List<Point>()
  for position, known in @heights {
    if known is some(height) { points.push(Point { position, height }) }
  }

  points
}

pub fn Survey.readings(self) -> List<Point> {
  claim every point in result { @has_pin(point) and 0 < point.position < @commission.span }
  claim result.size == @heights[1..@commission.span].count(known => known is not none)

  points = @points()
  points[1..points.size - 1]
}

// The heights of the left hook and the right one.
pub fn Survey.hooks(self) -> (Int, Int) {
  (some(left), some(right)) = (@heights[0], @heights[@commission.span]) else never
  (left, right)
}
