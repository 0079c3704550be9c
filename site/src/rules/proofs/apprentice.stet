// Why the apprentice is always right.
part of apprentice

// The line joins two neighboring pins, or has a third pin further along it.
spec fn is_certain(line: Line, survey: Survey) -> Bool {
  survey.has_pin(line.left)
    and survey.has_pin(line.right)
    and (line.right.position == line.left.position + 1 or any third: Point {
      survey.has_pin(third) and third.position > line.right.position and are_in_line(line, third)
    })
}

spec fn is_level_with(line: Line, point: Point) -> Bool {
  line.level_at(point.position) == point.height
}

// The lines are in order, and none lies along an earlier one.
spec fn are_distinct(lines: [Line]) -> Bool {
  every later in 0..lines.size {
    every earlier in 0..later {
      (a, b) = (lines[earlier], lines[later])
      a.left.position < b.left.position
        and not (a.is_whole() and is_level_with(a, b.left) and is_level_with(a, b.right))
    }
  }
}

// Each line runs along a different stretch of the chain, from left to right.
spec fn are_stretches(lines: [Line], chain: Chain, survey: Survey) -> Bool {
  (every line in lines { is_straight(line, chain, survey) }) and every later in 0..lines.size {
    every earlier in 0..later {
      stretch_of(lines[earlier], chain) < stretch_of(lines[later], chain)
    }
  }
}

spec fn stretch_of(line: Line, chain: Chain) -> Int {
  require 0 <= line.left.position <= chain.commission.span

  stretch_after(chain, line.left.position)
}

proof fn certain_line_is_straight(line: Line, chain: Chain, survey: Survey) {
  require could_be(chain, survey) and is_certain(line, survey)
  claim is_straight(line, chain, survey)

  prove every third: Point {
    if survey.has_pin(third) and third.position > line.right.position and are_in_line(line, third) {
      runs_along(line, chain)
    }
  } by {
    convexity.three_in_line(chain, line, third)
  }

  prove runs_along(line, chain)

  convexity.stays_above(chain, line.left.position, line.right.position)
  convexity.steepens(chain, line.left.position, line.right.position - 1)
}

proof fn another_line_is_another_stretch(a: Line, b: Line, chain: Chain) {
  require runs_along(a, chain) and runs_along(b, chain) and a.left.position < b.left.position
  require not (is_level_with(a, b.left) and is_level_with(a, b.right))
  claim stretch_of(a, chain) < stretch_of(b, chain)

  convexity.steepens(chain, a.left.position, b.left.position)
  convexity.bends_at(chain, b.left.position)
  convexity.stays_above(chain, a.left.position, b.left.position)
  convexity.stays_above(chain, a.left.position, b.right.position)
  convexity.stays_above(chain, b.left.position, b.right.position)
}

proof fn certain_lines_are_stretches(lines: [Line], chain: Chain, survey: Survey) {
  require could_be(chain, survey) and are_distinct(lines)
  require every line in lines { is_certain(line, survey) }
  claim are_stretches(lines, chain, survey)

  prove every line in lines { is_straight(line, chain, survey) } by {
    certain_line_is_straight(line, chain, survey)
  }

  prove every later in 0..lines.size {
    every earlier in 0..later {
      stretch_of(lines[earlier], chain) < stretch_of(lines[later], chain)
    }
  } by {
    another_line_is_another_stretch(lines[earlier], lines[later], chain)
  }
}
