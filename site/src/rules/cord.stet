// The player's own cord, which shows how a chain would hang with the weights that they've guessed.
import ./chain { Chain, Kilograms, trace_heights }
import ./survey { Point, Survey }

// A wrong guess seldom hangs at whole heights, so each height is kept multiplied by the span.
pub type Cord { span: Int, pub readonly scaled_heights: List<Int> }

// Hangs the weights between the survey's hooks, under the same pull as the hidden chain.
pub fn Cord.new(survey: Survey, weights: [Kilograms]) -> Cord {
  require weights.size == survey.heights.size
  claim result.hangs_with(survey, weights)

  span = survey.commission.span
  (left, right) = survey.hooks()

  // The cord sets off level, and is then sheared until its far end reaches the right hook.
  level = trace_heights(weights, left, 0)
  shear = right - level[span]
  Cord { span, scaled_heights: List.filled_by(span + 1, at => level[at] * span + shear * at) }
}

// The cord ends at the hooks, and is in balance under these weights.
pub spec fn Cord.hangs_with(self, survey: Survey, weights: [Kilograms]) -> Bool {
  scaled = @scaled_heights
  @span == survey.commission.span
    and scaled.size == @span + 1
    and weights.size == @span + 1
    and scaled[0] == survey.hooks().0 * @span
    and scaled[@span] == survey.hooks().1 * @span
    and every at in 1..@span {
      scaled[at - 1] - 2 * scaled[at] + scaled[at + 1] == weights[at] * @span
    }
}

pub fn Cord.height_at(self, position: Int) -> F64 { F64(@scaled_heights[position]) / F64(@span) }

// How far the cord is from this height, multiplied by the span.
pub fn Cord.gap(self, position: Int, height: Int) -> Int {
  (@scaled_heights[position] - height * @span).abs()
}

pub fn Cord.misses(self, survey: Survey) -> List<Point> {
  survey.points().filter(point => @gap(point.position, point.height) != 0)
}

// Whether the cord passes exactly through every reading.
pub fn Cord.fits(self, survey: Survey) -> Bool {
  claim result == every at, known in survey.heights {
    if known is some(height) {
      at < @scaled_heights.size and @scaled_heights[at] == height * @span
    }
  }

  for position, known in survey.heights {
    if known is some(height) and @gap(position, height) != 0 { return false }
  }

  true
}

// A cord lies along the whole of a chain just when it has the chain's own weights. So a puzzle has
// one answer, and some reading would show up any other.
pub proof fn only_the_answer_fits(chain: Chain, survey: Survey, weights: [Kilograms], cord: Cord) {
  spec span = chain.commission.span

  require survey.commission == chain.commission and cord.hangs_with(survey, weights)
  require survey.hooks() == (chain.heights[0], chain.heights[span])
  require weights[0] == 0 and weights[span] == 0

  claim (weights == chain.weights)
    == every at, height in chain.heights { cord.scaled_heights[at] == height * span }

  prove every at in 1..span {
    chain.heights[at - 1] - 2 * chain.heights[at] + chain.heights[at + 1] == chain.weights[at]
  }

  gaps = range_list(0, span + 1).map(at => cord.scaled_heights[at] - chain.heights[at] * span)

  // The gap between the two bends only where their weights differ.
  prove every at in 1..span {
    gaps[at - 1] - 2 * gaps[at] + gaps[at + 1] == (weights[at] - chain.weights[at]) * span
  }

  // With the same weights the gap is straight, and it's zero at both hooks, so it's zero all along.
  if weights == chain.weights {
    is_straight_up_to(gaps, span)
    prove gaps[span] == 0 and gaps[span] == span * gaps[1]
    prove every at in 0..=span { gaps[at] == 0 }
  }
}

// Numbers that start at zero, and never bend, lie along a line.
proof fn is_straight_up_to(values: [Int], last: Int) {
  require 1 <= last < values.size and values[0] == 0
  require every at in 1..values.size - 1 { values[at - 1] - 2 * values[at] + values[at + 1] == 0 }
  claim every at in 0..=last { values[at] == at * values[1] }

  if last > 1 { is_straight_up_to(values, last - 1) }
}
