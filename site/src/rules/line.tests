import ./examples { line_through }

test "lines meet beyond the points that they were ruled through" {
  corner = line_through((9, 13), (7, 11)).corner_with(line_through((0, 34), (2, 24)))
  expect corner == Corner { point: Point { position: 5, height: 9 }, slope_in: -5, slope_out: 1 }
  expect corner?.weight() == 6
}

test "there's no corner between positions, on parallel lines or on a slope that isn't whole" {
  falling = line_through((0, 34), (1, 29))
  expect falling.corner_with(line_through((7, 12), (8, 13))) is none
  expect falling.corner_with(line_through((0, 30), (1, 25))) is none
  expect falling.corner_with(line_through((2, 24), (9, 13))) is none
}

test "any two whole slopes through a point have their corner there" (at: i8, a: i8, b: i8) {
  if a == b { return }
  (position, slope, other) = (Int(at), Int(a), Int(b))
  first = line_through((position - 5, -5 * slope), (position - 2, -2 * slope))
  second = line_through((position + 1, other), (position + 3, 3 * other))
  expect first.corner_with(second)?.point == Point { position, height: 0 }
  expect first.corner_with(second)?.slope_in == min(slope, other)
  expect first.corner_with(second)?.weight() == (slope - other).abs()
  expect second.corner_with(first) == first.corner_with(second)
}
