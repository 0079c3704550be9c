import ./examples { line_through, weights_at }

test "a line is ruled only once, whichever of its points are used" {
  var sketch = Sketch {}
  expect sketch.rule(line_through((0, 34), (1, 29)))
  expect not sketch.rule(line_through((4, 14), (2, 24)))
  sketch.erase(line_through((0, 34), (1, 29)))
  expect sketch == Sketch {}
}

test "a weight replaces the one at its position" {
  var sketch = Sketch {}
  sketch.hang(11, 9)
  sketch.hang(5, 6)
  sketch.hang(8, 2)
  sketch.hang(11, 4)
  sketch.hang(8, 0)
  expect sketch.guesses.map(guess => guess.position) == [5, 11]
  expect sketch.answer(:footbridge) == weights_at(:footbridge, [(5, 6), (11, 4)])
}

test "a corner that's off the curtain is left out" {
  // The first and last lines cross at 8, but 6 cm under the floor.
  lines: List<Line> = [
    line_through((0, 34), (1, 29)), line_through((7, 11), (8, 12)), line_through((10, 4), (11, 9)),
  ]
  expect Sketch { lines }.corners(:footbridge).map(corner => corner.point.position) == [5]
}
