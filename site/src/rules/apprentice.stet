// The architect's apprentice knows a sure method, and gives the hints. She sees only the survey.
import ./chain { Chain, heaviest }
import ./convexity { are_in_line, is_on_chain, runs_along, stretch_after }
import ./line { Corner, Line, cross_once }
import ./ruler { side_of, sides_are_true }
import ./sketch { Sketch }
import ./survey { Point, Survey, could_be }

part proofs/apprentice

pub type Purpose = find_end_stretch | test_crossing | measure_cut | find_slope

pub type Advice =
  | lift(position: Int, purpose: Purpose)
  | rule(Line)
  | hang(Corner)
  | take_off(position: Int)
  | name

// The line joins two pins, and the chain runs straight from one to the other.
spec fn is_straight(line: Line, chain: Chain, survey: Survey) -> Bool {
  survey.has_pin(line.left)
    and survey.has_pin(line.right)
    and runs_along(line, chain)
    and every at in line.left.position + 1..line.right.position { chain.weights[at] == 0 }
}

// The position is still unread, and her reason for reading it is true.
spec fn is_worth_reading(position: Int, purpose: Purpose, chain: Chain, survey: Survey) -> Bool {
  survey.is_unread(position) and match purpose {
    :find_end_stretch => position == 1 or position == chain.commission.span - 1

    // She doubts a corner only if it isn't crossed out. If it is, the chain does pass above it.
    :test_crossing => any pair: (Line, Line) {
      cross_near(pair, position, chain, survey) and not meet_at_a_cross(pair.0, pair.1, survey)
    }
    :measure_cut => any pair: (Line, Line) {
      cross_near(pair, position, chain, survey)
        and meet_at_a_cross(pair.0, pair.1, survey)
        and pair.0.level_at(position) == pair.1.level_at(position) < chain.heights[position]
    }

    // The chain cuts the corner, by a third stretch from the last position to this one.
    :find_slope => survey.heights[position - 1] is not none and any pair: (Line, Line) {
      cross_near(pair, position - 1, chain, survey)
        and pair.0.climb() < chain.slope_after(position - 1) < pair.1.climb()
    }
  }
}

spec fn cross_near(pair: (Line, Line), position: Int, chain: Chain, survey: Survey) -> Bool {
  is_straight(pair.0, chain, survey)
    and is_straight(pair.1, chain, survey)
    and pair.0.crosses_near(pair.1, position)
}

// The chain kinks at the corner, with those slopes, under the weight that's their difference.
spec fn is_kink(corner: Corner, chain: Chain) -> Bool {
  at = corner.point.position
  0 < at < chain.commission.span
    and corner.point.height == chain.heights[at]
    and corner.slope_in == chain.slope_after(at - 1)
    and corner.slope_out == chain.slope_after(at)
    and corner.slope_out - corner.slope_in == chain.weights[at]
}

// What each hint tells the player about the chain. views/caption.stet has the words.
spec fn is_true(advice: Advice, chain: Chain, survey: Survey, sketch: Sketch) -> Bool {
  match advice {
    :lift(position, purpose) => is_worth_reading(position, purpose, chain, survey)
    :rule(line) => is_straight(line, chain, survey)
    :hang(corner) => is_kink(corner, chain)
    :take_off(position) => (chain.weights.get(position) else 0) == 0
      and any guess in sketch.guesses { guess.position == position }
    :name => every at, weight in chain.weights { sketch.weight_at(at) == weight }
  }
}

pub fn advise(survey: Survey, sketch: Sketch) -> Advice {
  // What she says is true of every chain that could be behind the curtain.
  claim every chain: Chain {
    if could_be(chain, survey) { is_true(result, chain, survey, sketch) }
  }

  stretches = known_stretches(survey)
  if stretches.first_where(line => not sketch.has_line(line)) is some(line) { return :rule(line) }
  if next_reading(survey) is some((position, purpose)) { return :lift(position, purpose) }

  kinks = corners_between(stretches)
  prove every chain: Chain {
    if could_be(chain, survey) { are_all_kinks(kinks, chain) }
  } by {
    all_stretches_give_all_kinks(stretches, kinks, chain, survey)
  }

  for guess in sketch.guesses {
    if not kinks.any(kink => kink.point.position == guess.position) {
      return :take_off(guess.position)
    }
  }

  for kink in kinks {
    if sketch.weight_at(kink.point.position) != kink.weight() { return :hang(kink) }
  }

  :name
}

// Where to lift the curtain next, or none once every stretch is known.
pub fn next_reading(survey: Survey) -> (Int, Purpose)? {
  claim every chain: Chain {
    if could_be(chain, survey) {
      match result {
        some((position, purpose)) => is_worth_reading(position, purpose, chain, survey)
        none => known_stretches(survey).size > survey.commission.weight_count
      }
    }
  }

  stretches = known_stretches(survey)
  if stretches.size > survey.commission.weight_count { return none }

  span = survey.commission.span
  for (hook, beside) in [(0, 1), (span, span - 1)] {
    is_found = survey.point_at(hook) is some(point) and stretches.any(line => line.has(point))
    if not is_found { return (beside, :find_end_stretch) }
  }

  doubtful = doubtful_corners(stretches, survey)

  // A stretch is still missing, so neither `try` below gives up.
  prove every chain: Chain {
    if could_be(chain, survey) { not doubtful.is_empty() }
  } by {
    some_corner_is_unseen(stretches, chain, survey)
  }

  (left, right) = try doubtful.max_by(((before, after)) => suspicion(before, after))
  prove are_neighbors(left, right, stretches) and not meet_at_a_pin(left, right, survey)
  prove every chain: Chain {
    if could_be(chain, survey) { left.crosses(right) }
  } by {
    later_is_steeper(left, right, chain)
  }

  position = try left.whole_position_before_crossing(right)
  prove every chain: Chain {
    if could_be(chain, survey) { is_next_reading(left, right, position, chain, survey) }
  } by {
    crossing_is_worth_reading(stretches, left, right, position, chain, survey)
  }

  if survey.point_at(position) is not none { return (position + 1, :find_slope) }
  (position, if meet_at_a_cross(left, right, survey) { :measure_cut } else { :test_crossing })
}

// The lines that the chain is sure to run along, from left to right. It can't kink between
// neighboring positions, and since it only bends upward, nor can it among three points in line.
fn known_stretches(survey: Survey) -> List<Line> {
  claim every chain: Chain {
    if could_be(chain, survey) { are_stretches(result, chain, survey) }
  }

  claim every at in 0..survey.commission.span { has_step(result, at, survey) }

  points = survey.points()
  var stretches = List<Line>()
  for i in 1..points.size {
    // The pins vouch for each line, and no two lines are the same.
    invariant are_distinct(stretches) and every known in stretches { is_certain(known, survey) }
    invariant every known in stretches { known.left.position < points[i - 1].position }
    invariant every at in 0..points[i - 1].position { has_step(stretches, at, survey) }

    line = Line { left: points[i - 1], right: points[i] }
    is_sure = line.right.position == line.left.position + 1
      or (points.get(i + 1) is some(third) and line.has(third))
    prove if is_sure { is_certain(line, survey) }
    if is_sure and not stretches.any(known => known.lies_along(line)) { stretches.push(line) }
  }

  prove every chain: Chain {
    if could_be(chain, survey) { are_stretches(stretches, chain, survey) }
  } by {
    certain_lines_are_stretches(stretches, chain, survey)
  }

  stretches
}

fn neighbors(lines: [Line]) -> List<(Line, Line)> {
  claim result.size == max(lines.size - 1, 0)
  claim every i in 0..lines.size - 1 { result[i] == (lines[i], lines[i + 1]) }

  List.filled_by(max(lines.size - 1, 0), i => (lines[i], lines[i + 1]))
}

fn corners_between(stretches: [Line]) -> List<Corner> {
  claim are_corners_between(result, stretches)

  neighbors(stretches).filter_map(((left, right)) => left.corner_with(right))
}

fn doubtful_corners(stretches: [Line], survey: Survey) -> List<(Line, Line)> {
  claim every pair in result {
    are_neighbors(pair.0, pair.1, stretches) and not meet_at_a_pin(pair.0, pair.1, survey)
  }

  claim if result.is_empty() {
    every i in 0..stretches.size - 1 { meet_at_a_pin(stretches[i], stretches[i + 1], survey) }
  }

  neighbors(stretches).filter(((left, right)) => not is_seen_to_kink(left, right, survey))
}

fn is_seen_to_kink(left: Line, right: Line, survey: Survey) -> Bool {
  claim result == meet_at_a_pin(left, right, survey)

  left.corner_with(right) is some(corner) and survey.point_at(corner.point.position) == corner.point
}

// Once both lines are ruled, the stage has a cross where they meet.
fn meet_at_a_cross(left: Line, right: Line, survey: Survey) -> Bool {
  corner = left.corner_with(right) else return false
  corner.is_on_curtain(survey.commission) and side_of(corner.point, survey) is not none
}

// How likely it is that another stretch lies between these two. It's certain if no one weight could
// join them, and otherwise a sharper turn is likelier to be the work of several.
fn suspicion(left: Line, right: Line) -> Int {
  left.corner_with(right)?.weight() else (heaviest + 1)
}
