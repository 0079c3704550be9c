// What follows from a chain's only ever bending upward. It's all proof, and none of it runs.
import ./chain { Chain }
import ./line { Line }
import ./survey { Point }

// The number of the stretch that leaves a position to the right, counting from 0.
pub spec fn stretch_after(chain: Chain, position: Int) -> Int {
  require -1 <= position <= chain.commission.span

  chain.weights[..position + 1].count(weight => weight > 0)
}

pub spec fn is_on_chain(point: Point, chain: Chain) -> Bool {
  0 <= point.position <= chain.commission.span and chain.heights[point.position] == point.height
}

// Both of the line's points are on the chain, which leaves the first of them along the line.
pub spec fn runs_along(line: Line, chain: Chain) -> Bool {
  is_on_chain(line.left, chain)
    and is_on_chain(line.right, chain)
    and line.is_whole()
    and line.climb() == chain.slope_after(line.left.position)
}

// A weight adds itself to the slope, and begins a new stretch.
pub proof fn bends_at(chain: Chain, at: Int) {
  require 0 < at < chain.commission.span
  claim chain.slope_after(at) == chain.slope_after(at - 1) + chain.weights[at]
  claim stretch_after(chain, at) == stretch_after(chain, at - 1) + Int(chain.weights[at] > 0)
}

pub proof fn stretches_at_hooks(chain: Chain) {
  spec (span, last) = (chain.commission.span, chain.commission.weight_count)
  claim stretch_after(chain, -1) == 0 and stretch_after(chain, 0) == 0
  claim stretch_after(chain, span - 1) == last and stretch_after(chain, span) == last
}

// Each stretch climbs faster than those before it, and nothing hangs inside one.
pub proof fn steepens(chain: Chain, from: Int, to: Int) {
  require 0 <= from <= to < chain.commission.span
  decreases to - from
  claim if stretch_after(chain, from) == stretch_after(chain, to) {
    chain.slope_after(from) == chain.slope_after(to)
      and every at in from + 1..to + 1 { chain.weights[at] == 0 }
  } else {
    stretch_after(chain, from) < stretch_after(chain, to)
      and chain.slope_after(from) < chain.slope_after(to)
  }

  if from < to { steepens(chain, from, to - 1) }
}

// The chain never goes below the line of a stretch, and touches it only along that stretch.
pub proof fn stays_above(chain: Chain, start: Int, at: Int) {
  require 0 <= start < chain.commission.span and 0 <= at <= chain.commission.span

  spec level = chain.heights[start] + chain.slope_after(start) * (at - start)

  decreases (at - start).abs()

  claim chain.heights[at] >= level
  claim (chain.heights[at] == level)
    == (stretch_after(chain, at - 1) <= stretch_after(chain, start) <= stretch_after(chain, at))

  if at > start {
    stays_above(chain, start, at - 1)
    steepens(chain, start, at - 1)
  }

  if at < start {
    stays_above(chain, start, at + 1)
    steepens(chain, at, start)
  }
}

// Of any three of the chain's points, the middle one is on or under the line through the others.
pub proof fn sags(chain: Chain, first: Int, middle: Int, last: Int) {
  require 0 <= first <= middle <= last <= chain.commission.span
  claim (chain.heights[middle] - chain.heights[first]) * (last - first)
    <= (chain.heights[last] - chain.heights[first]) * (middle - first)

  if middle < last {
    stays_above(chain, middle, first)
    stays_above(chain, middle, last)
  }
}

pub spec fn are_in_line(line: Line, third: Point) -> Bool {
  (third.height - line.left.height) * (line.right.position - line.left.position)
    == (third.position - line.left.position) * (line.right.height - line.left.height)
}

// A chain can't kink among three of its points that are in line.
pub proof fn three_in_line(chain: Chain, line: Line, third: Point) {
  require is_on_chain(line.left, chain) and is_on_chain(line.right, chain)
  require is_on_chain(third, chain) and third.position > line.right.position
  require are_in_line(line, third)
  claim runs_along(line, chain)

  // The outer points are both on or above the line of the middle one's stretch. They're on
  // opposite sides of the middle one, so to be in line with it they have to be on that line.
  (first, middle) = (line.left, line.right)
  slope = chain.slope_after(middle.position)
  (before, after) = (middle.position - first.position, third.position - middle.position)
  stays_above(chain, middle.position, first.position)
  stays_above(chain, middle.position, third.position)
  first_gap = first.height - (middle.height - slope * before)
  third_gap = third.height - (middle.height + slope * after)
  both_are_zero(first_gap, after, third_gap, before)
  steepens(chain, first.position, middle.position)
  prove line.climb() == slope
}

proof fn both_are_zero(a: Int, a_times: Int, b: Int, b_times: Int) {
  require a >= 0 and b >= 0 and a_times > 0 and b_times > 0 and a * a_times + b * b_times == 0
  claim a == 0 and b == 0
}
