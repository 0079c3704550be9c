// The algebra of two lines whose slopes are whole.
part of line

proof fn never_parallel(a: Line, b: Line, closing_speed: Int) {
  require a.crosses(b) and closing_speed == rise_of(a) * run_of(b) - rise_of(b) * run_of(a)
  claim closing_speed == (a.climb() - b.climb()) * (run_of(a) * run_of(b)) and closing_speed != 0

  prove rise_of(a) == a.climb() * run_of(a) and rise_of(b) == b.climb() * run_of(b)
}

spec fn run_of(line: Line) -> Int { line.right.position - line.left.position }

spec fn rise_of(line: Line) -> Int { line.right.height - line.left.height }

proof fn gap_closes(a: Line, b: Line, closing_speed: Int, gap: Int, steps: Int) {
  require a.crosses(b) and closing_speed == (a.climb() - b.climb()) * (run_of(a) * run_of(b))
  require gap
    == (
      (b.left.height - a.left.height) * run_of(b) + rise_of(b) * (a.left.position - b.left.position)
    ) * run_of(a)
  require closing_speed != 0 and steps == if closing_speed > 0 { gap } else { -gap }
  claim a.crosses_near(b, a.left.position + steps.floor_div(closing_speed.abs()))

  (runs, speed) = (run_of(a) * run_of(b), a.climb() - b.climb())
  lead = b.level_at(a.left.position) - a.left.height
  prove gap == lead * runs and runs > 0
  whole_steps = steps.floor_div(closing_speed.abs())
  if speed > 0 {
    common_factor_cancels(lead, speed, runs, whole_steps)
  } else {
    common_factor_cancels(-lead, -speed, runs, whole_steps)
  }
}

proof fn common_factor_cancels(above: Int, below: Int, factor: Int, quotient: Int) {
  require below > 0 and factor > 0 and quotient == (above * factor).floor_div(below * factor)
  claim quotient * below <= above < (quotient + 1) * below
}

pub proof fn cross_once(a: Line, b: Line, near: Int, at: Int) {
  require a.crosses_near(b, near) and a.level_at(at) == b.level_at(at)
  claim at == near
}
