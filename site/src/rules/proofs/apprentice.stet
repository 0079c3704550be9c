// Why the apprentice is always right. First, her lines lie along different stretches. Second, while
// a stretch is missing, two of them cross where a reading would tell her more. Last, once she has
// more lines than there are weights, their corners are just the chain's kinks.
part of apprentice

// The line joins two neighboring pins, or has a third pin further along it.
spec fn is_certain(line: Line, survey: Survey) -> Bool {
  survey.has_pin(line.left)
    and survey.has_pin(line.right)
    and (line.right.position == line.left.position + 1 or any third: Point {
      survey.has_pin(third) and third.position > line.right.position and are_in_line(line, third)
    })
}

spec fn is_level_with(line: Line, point: Point) -> Bool {
  line.level_at(point.position) == point.height
}

// The lines are in order, and none lies along an earlier one.
spec fn are_distinct(lines: [Line]) -> Bool {
  every later in 0..lines.size {
    every earlier in 0..later {
      (a, b) = (lines[earlier], lines[later])
      a.left.position < b.left.position
        and not (a.is_whole() and is_level_with(a, b.left) and is_level_with(a, b.right))
    }
  }
}

// Each line runs along a different stretch of the chain, from left to right.
spec fn are_stretches(lines: [Line], chain: Chain, survey: Survey) -> Bool {
  (every line in lines { is_straight(line, chain, survey) }) and every later in 0..lines.size {
    every earlier in 0..later {
      stretch_of(lines[earlier], chain) < stretch_of(lines[later], chain)
    }
  }
}

spec fn stretch_of(line: Line, chain: Chain) -> Int {
  require 0 <= line.left.position <= chain.commission.span

  stretch_after(chain, line.left.position)
}

proof fn certain_line_is_straight(line: Line, chain: Chain, survey: Survey) {
  require could_be(chain, survey) and is_certain(line, survey)
  claim is_straight(line, chain, survey)

  prove every third: Point {
    if survey.has_pin(third) and third.position > line.right.position and are_in_line(line, third) {
      runs_along(line, chain)
    }
  } by {
    convexity.three_in_line(chain, line, third)
  }

  convexity.stays_above(chain, line.left.position, line.right.position)
  convexity.steepens(chain, line.left.position, line.right.position - 1)
}

proof fn another_line_is_another_stretch(a: Line, b: Line, chain: Chain) {
  require runs_along(a, chain) and runs_along(b, chain) and a.left.position < b.left.position
  require not (is_level_with(a, b.left) and is_level_with(a, b.right))
  claim stretch_of(a, chain) < stretch_of(b, chain)

  convexity.steepens(chain, a.left.position, b.left.position)
  convexity.stays_above(chain, a.left.position, b.left.position)
}

proof fn certain_lines_are_stretches(lines: [Line], chain: Chain, survey: Survey) {
  require could_be(chain, survey) and are_distinct(lines)
  require every line in lines { is_certain(line, survey) }
  claim are_stretches(lines, chain, survey)

  prove every line in lines { is_straight(line, chain, survey) } by {
    certain_line_is_straight(line, chain, survey)
  }

  prove every later in 0..lines.size {
    every earlier in 0..later {
      stretch_of(lines[earlier], chain) < stretch_of(lines[later], chain)
    }
  } by {
    another_line_is_another_stretch(lines[earlier], lines[later], chain)
  }
}

spec fn is_pinned_at(line: Line, at: Int, survey: Survey) -> Bool {
  0 <= at < survey.heights.size
    and survey.heights[at] is some(height)
    and line.level_at(at) == height
}

// If both ends of the step after `at` have pins, one of the lines goes through them.
spec fn has_step(lines: [Line], at: Int, survey: Survey) -> Bool {
  require 0 <= at < survey.commission.span

  survey.heights[at] is none or survey.heights[at + 1] is none or any line in lines {
    not line.is_whole() or (is_pinned_at(line, at, survey) and is_pinned_at(line, at + 1, survey))
  }
}

spec fn meet_at_a_pin(left: Line, right: Line, survey: Survey) -> Bool {
  left.crosses(right) and any at in 0..survey.heights.size {
    is_pinned_at(left, at, survey) and is_pinned_at(right, at, survey)
  }
}

// A line along a stretch is under the chain, and touches it only along that stretch.
proof fn lies_under(line: Line, at: Int, chain: Chain) {
  require runs_along(line, chain) and 0 <= at <= chain.commission.span
  claim line.level_at(at) <= chain.heights[at]
  claim (line.level_at(at) == chain.heights[at])
    == (stretch_after(chain, at - 1) <= stretch_of(line, chain) <= stretch_after(chain, at))

  convexity.stays_above(chain, line.left.position, at)
}

proof fn lines_that_meet_are_neighbors(left: Line, right: Line, chain: Chain, survey: Survey) {
  require could_be(chain, survey) and runs_along(left, chain) and runs_along(right, chain)
  require meet_at_a_pin(left, right, survey)
  claim stretch_of(right, chain) <= stretch_of(left, chain) + 1

  prove every at in 0..survey.heights.size {
    if is_pinned_at(left, at, survey) and is_pinned_at(right, at, survey) {
      stretch_of(right, chain) <= stretch_of(left, chain) + 1
    }
  } by {
    lies_under(left, at, chain)
    lies_under(right, at, chain)
  }
}

proof fn none_is_skipped(lines: [Line], last: Int, chain: Chain, survey: Survey) {
  require could_be(chain, survey) and are_stretches(lines, chain, survey) and 0 <= last < lines.size
  require every i in 0..lines.size - 1 { meet_at_a_pin(lines[i], lines[i + 1], survey) }
  claim stretch_of(lines[last], chain) <= stretch_of(lines[0], chain) + last

  if last > 0 {
    none_is_skipped(lines, last - 1, chain, survey)
    lines_that_meet_are_neighbors(lines[last - 1], lines[last], chain, survey)
  }
}

// If both end stretches are known and another isn't, two of the lines aren't seen to meet.
proof fn some_corner_is_unseen(lines: [Line], chain: Chain, survey: Survey) {
  spec span = chain.commission.span

  require could_be(chain, survey) and are_stretches(lines, chain, survey)
  require lines.size <= chain.commission.weight_count
  require any line in lines { is_pinned_at(line, 0, survey) }
  require any line in lines { is_pinned_at(line, span, survey) }

  claim any i in 0..lines.size - 1 { not meet_at_a_pin(lines[i], lines[i + 1], survey) }

  prove every line in lines {
    if is_pinned_at(line, 0, survey) { stretch_of(line, chain) == 0 }
  } by {
    lies_under(line, 0, chain)
  }

  prove every line in lines {
    if is_pinned_at(line, span, survey) { stretch_of(line, chain) == chain.commission.weight_count }
  } by {
    lies_under(line, span, chain)
  }

  if every i in 0..lines.size - 1 { meet_at_a_pin(lines[i], lines[i + 1], survey) } {
    none_is_skipped(lines, lines.size - 1, chain, survey)
  }
}

// The crossing is worth reading, or if it's been read, the position after it is.
spec fn is_next_reading(
  left: Line,
  right: Line,
  crossing: Int,
  chain: Chain,
  survey: Survey,
) -> Bool {
  0 < crossing < survey.commission.span
    and if survey.heights[crossing] is none {
      purpose: Purpose = if meet_at_a_cross(left, right, survey) {
        :measure_cut
      } else {
        :test_crossing
      }

      is_worth_reading(crossing, purpose, chain, survey)
    } else {
      is_worth_reading(crossing + 1, :find_slope, chain, survey)
    }
}

// The lines of two stretches cross between those stretches.
proof fn cross_between(left: Line, right: Line, crossing: Int, chain: Chain) {
  require runs_along(left, chain)
    and runs_along(right, chain)
    and left.crosses_near(right, crossing)
  require left.climb() < right.climb()
  claim left.left.position < crossing <= right.left.position
  claim left.level_at(crossing) >= right.level_at(crossing)
  claim left.level_at(crossing + 1) < right.level_at(crossing + 1)

  (first, last) = (left.left.position + 1, right.left.position)
  lies_under(right, first, chain)
  lies_under(left, last, chain)

  // The steeper line would be on the wrong side of the other, if they crossed too early or too
  // late.
  if crossing < first { gains_on(left, right, crossing + 1, first) }
  if crossing > last { gains_on(left, right, last, crossing) }
}

proof fn gains_on(slow: Line, fast: Line, from: Int, to: Int) {
  require slow.climb() < fast.climb() and from <= to
  claim fast.level_at(to) - slow.level_at(to)
    >= fast.level_at(from) - slow.level_at(from) + (to - from)
}

proof fn later_is_steeper(left: Line, right: Line, chain: Chain) {
  require runs_along(left, chain) and runs_along(right, chain)
  require stretch_of(left, chain) < stretch_of(right, chain)
  claim left.left.position < right.left.position and left.climb() < right.climb()

  (a, b) = (left.left.position, right.left.position)
  convexity.steepens(chain, min(a, b), max(a, b))
}

spec fn are_neighbors(left: Line, right: Line, lines: [Line]) -> Bool {
  any i in 0..lines.size - 1 { lines[i] == left and lines[i + 1] == right }
}

// The chain misses a cross, and never goes below the line of a stretch.
proof fn cross_is_cut(left: Line, right: Line, crossing: Int, chain: Chain, survey: Survey) {
  require could_be(chain, survey) and runs_along(left, chain) and left.crosses_near(right, crossing)
  require 0 < crossing < chain.commission.span and meet_at_a_cross(left, right, survey)
  claim left.level_at(crossing) == right.level_at(crossing) < chain.heights[crossing]

  lies_under(left, crossing, chain)
  if left.corner_with(right) is some(corner) {
    cross_once(left, right, crossing, corner.point.position)
    sides_are_true(corner.point, chain, survey)
  }
}

proof fn crossing_is_worth_reading(
  lines: [Line],
  left: Line,
  right: Line,
  crossing: Int,
  chain: Chain,
  survey: Survey,
) {
  require could_be(chain, survey) and are_stretches(lines, chain, survey)
  require every at in 0..survey.commission.span { has_step(lines, at, survey) }
  require are_neighbors(left, right, lines) and not meet_at_a_pin(left, right, survey)
  require left.crosses_near(right, crossing)
  claim is_next_reading(left, right, crossing, chain, survey)

  later_is_steeper(left, right, chain)
  cross_between(left, right, crossing, chain)
  if survey.heights[crossing] is none {
    if meet_at_a_cross(left, right, survey) { cross_is_cut(left, right, crossing, chain, survey) }

    return
  }

  // The chain leaves the crossing along neither line, so it's on a stretch between theirs.
  convexity.steepens(chain, left.left.position, crossing)
  convexity.steepens(chain, crossing, right.left.position)
  convexity.bends_at(chain, crossing)
  lies_under(left, crossing, chain)
  lies_under(right, crossing + 1, chain)
  prove stretch_of(left, chain) < stretch_after(chain, crossing) < stretch_of(right, chain)

  // None of the lines is on that stretch, so the next position can't have been read.
  prove every line in lines {
    not (is_pinned_at(line, crossing, survey) and is_pinned_at(line, crossing + 1, survey))
  } by {
    lies_under(line, crossing, chain)
  }

  prove has_step(lines, crossing, survey)
}

spec fn are_corners_between(corners: [Corner], lines: [Line]) -> Bool {
  (every corner in corners {
    any i in 0..lines.size - 1 { corner.joins(lines[i], lines[i + 1]) }
  })
    and every i in 0..lines.size - 1 {
      every at: Int {
        if lines[i].crosses(lines[i + 1]) and lines[i].level_at(at) == lines[i + 1].level_at(at) {
          any corner in corners { corner.point.position == at }
        }
      }
    }
}

proof fn stretches_count_up(lines: [Line], from: Int, to: Int, chain: Chain, survey: Survey) {
  require are_stretches(lines, chain, survey) and 0 <= from <= to < lines.size
  decreases to - from
  claim stretch_of(lines[to], chain) - stretch_of(lines[from], chain) >= to - from

  if from < to { stretches_count_up(lines, from, to - 1, chain, survey) }
}

// With more lines than weights, there's no room for a stretch to have been skipped.
proof fn has_every_stretch(lines: [Line], index: Int, chain: Chain, survey: Survey) {
  require are_stretches(lines, chain, survey) and lines.size > chain.commission.weight_count
  require 0 <= index < lines.size
  claim stretch_of(lines[index], chain) == index

  stretches_count_up(lines, 0, index, chain, survey)
  stretches_count_up(lines, index, lines.size - 1, chain, survey)
  convexity.stretches_at_hooks(chain)
}

// Somewhere before `end`, the weight hangs that begins this stretch.
proof fn stretch_begins(chain: Chain, stretch: Int, end: Int) {
  require 0 <= end < chain.commission.span and 0 < stretch <= stretch_after(chain, end)
  claim any at in 1..end + 1 { begins(chain, stretch, at) }

  if stretch <= stretch_after(chain, end - 1) { stretch_begins(chain, stretch, end - 1) }
}

spec fn begins(chain: Chain, stretch: Int, at: Int) -> Bool {
  0 < at < chain.commission.span
    and stretch_after(chain, at - 1) == stretch - 1
    and stretch_after(chain, at) == stretch
}

// The lines of neighboring stretches meet at the weight between them.
proof fn meet_at_their_kink(left: Line, right: Line, at: Int, chain: Chain) {
  require runs_along(left, chain) and runs_along(right, chain)
  require stretch_of(right, chain) == stretch_of(left, chain) + 1
    and begins(chain, stretch_of(right, chain), at)
  claim left.crosses(right) and left.level_at(at) == right.level_at(at)
  claim every corner: Corner {
    if corner.joins(left, right) { is_kink(corner, chain) }
  }

  (first, second) = (left.left.position, right.left.position)
  later_is_steeper(left, right, chain)
  lies_under(left, at, chain)
  lies_under(right, at, chain)
  convexity.steepens(chain, min(first, at - 1), max(first, at - 1))
  convexity.steepens(chain, min(second, at), max(second, at))
  prove every corner: Corner {
    if corner.joins(left, right) { corner.point.position == at }
  } by {
    gains_on(left, right, min(at, corner.point.position), max(at, corner.point.position))
  }
}

proof fn corner_is_a_kink(corner: Corner, left: Line, right: Line, chain: Chain) {
  require runs_along(left, chain) and runs_along(right, chain) and corner.joins(left, right)

  spec stretch = stretch_of(right, chain)

  require stretch == stretch_of(left, chain) + 1

  claim is_kink(corner, chain)

  stretch_begins(chain, stretch, right.left.position)
  prove every at in 1..right.left.position + 1 {
    if begins(chain, stretch, at) { is_kink(corner, chain) }
  } by {
    meet_at_their_kink(left, right, at, chain)
  }
}

proof fn kink_has_a_corner(
  lines: [Line],
  corners: [Corner],
  at: Int,
  chain: Chain,
  survey: Survey,
) {
  require are_stretches(lines, chain, survey) and lines.size > chain.commission.weight_count
  require are_corners_between(corners, lines)
    and 0 < at < chain.commission.span
    and chain.weights[at] > 0
  claim any corner in corners { corner.point.position == at }

  before = stretch_after(chain, at - 1)

  // The stretches on both sides of the kink are among the lines.
  has_every_stretch(lines, before, chain, survey)
  has_every_stretch(lines, before + 1, chain, survey)
  meet_at_their_kink(lines[before], lines[before + 1], at, chain)
}

spec fn are_all_kinks(corners: [Corner], chain: Chain) -> Bool {
  (every corner in corners { is_kink(corner, chain) }) and every at in 1..chain.commission.span {
    if chain.weights[at] > 0 {
      any corner in corners { corner.point.position == at }
    }
  }
}

proof fn all_stretches_give_all_kinks(
  lines: [Line],
  corners: [Corner],
  chain: Chain,
  survey: Survey,
) {
  require are_stretches(lines, chain, survey) and lines.size > chain.commission.weight_count
  require are_corners_between(corners, lines)
  claim are_all_kinks(corners, chain)

  prove every corner in corners {
    every i in 0..lines.size - 1 {
      if corner.joins(lines[i], lines[i + 1]) { is_kink(corner, chain) }
    }
  } by {
    has_every_stretch(lines, i, chain, survey)
    corner_is_a_kink(corner, lines[i], lines[i + 1], chain)
  }

  prove every at in 1..chain.commission.span {
    if chain.weights[at] > 0 {
      any corner in corners { corner.point.position == at }
    }
  } by {
    kink_has_a_corner(lines, corners, at, chain, survey)
  }
}
