// A light chain in balance. Heights are whole centimeters and weights are whole kilograms, so
// nothing here is ever rounded.
import ./commission { Commission }

pub const lightest = 2
pub const heaviest = 9

// What hangs at one position, where 0 is nothing.
pub type Kilograms = Int where 0 <= it <= heaviest

// `weights` and `heights` have an item for each position, including the hooks.
pub type Chain {
  pub readonly commission: Commission,
  pub readonly weights: List<Kilograms>,
  pub readonly heights: List<Int>,
}
  claim @weights.size == @commission.span + 1 and @heights.size == @weights.size
  claim @weights[0] == 0 and @weights[@commission.span] == 0
  claim @weights.count(weight => weight > 0) == @commission.weight_count
  // At each position, the upward pulls of the two sides add up to the weight that hangs there.
  claim every at in 1..@commission.span {
    rises = (@heights[at - 1] - @heights[at]) + (@heights[at + 1] - @heights[at])
    @commission.pull * rises == @weights[at] * @commission.step()
  }
  // No kink is too slight to read.
  claim every at in 1..@commission.span {
    @weights[at] == 0 or is_readable(@heights[at - 1], @heights[at], @heights[at + 1], @commission)
  }

// How far the chain climbs in the step after a position.
pub spec fn Chain.slope_after(self, position: Int) -> Int {
  require 0 <= position < @commission.span

  @heights[position + 1] - @heights[position]
}

pub spec fn Chain.clears_the_floor(self) -> Bool {
  every height in @heights { height >= 0 }
}

// Whether a chain through three neighboring heights turns by at least 1 in 7, or about 8 degrees.
fn is_readable(before: Int, middle: Int, after: Int, commission: Commission) -> Bool {
  // One step past a readable kink, the chain is at least 2 cm off its old line.
  claim if result { after - (middle + (middle - before)) >= 2 }

  (slope_in, slope_out, step) = (middle - before, after - middle, commission.step())
  cross_product = step * (slope_out - slope_in)
  dot_product = step * step + slope_in * slope_out
  slope_out - slope_in >= lightest and 7 * cross_product >= dot_product
}

// Hangs a chain that leaves the left hook at `first_slope` centimeters a step, with its higher hook
// at the ceiling. It's none if the weights don't suit the commission, or a kink is too slight.
pub fn Chain.hang(commission: Commission, weights: [Kilograms], first_slope: Int) -> Chain? {
  claim if result is some(chain) { chain.commission == commission and chain.weights == weights }

  if not is_full_set(commission, weights) { return none }
  span = commission.span
  tilt = trace_heights(weights, 0, first_slope)[span]
  heights = trace_heights(weights, commission.ceiling() - max(tilt, 0), first_slope)
  for at in 1..span {
    if weights[at] == 0 { continue }
    if not is_readable(heights[at - 1], heights[at], heights[at + 1], commission) { return none }
  }

  Chain { commission, weights, heights }
}

// Whether there are as many weights as the commission has, all of them between the hooks.
pub fn is_full_set(commission: Commission, weights: [Kilograms]) -> Bool {
  weights.size == commission.span + 1
    and weights[0] == 0
    and weights[commission.span] == 0
    and weights.count(weight => weight > 0) == commission.weight_count
}

// Follows a chain from its left hook, adding each weight to its slope.
pub fn trace_heights(weights: [Kilograms], first_height: Int, first_slope: Int) -> List<Int> {
  require weights.size >= 2
  claim result.size == weights.size and result[0] == first_height
  claim every at in 1..weights.size - 1 {
    result[at - 1] - 2 * result[at] + result[at + 1] == weights[at]
  }

  var heights: List<Int> = [first_height, first_height + first_slope]
  for at in 1..weights.size - 1 {
    slope = heights[at] - heights[at - 1] + weights[at]
    heights.push(heights[at] + slope)
  }

  heights
}
