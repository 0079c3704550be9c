import ./examples { handmade_read_at, line_through }
import ./sketch { Sketch }

test "a line snaps to a kink only once it's been read, or drawn as a corner" {
  kink = Point { position: 5, height: 9 }
  nearby = Spot { position: 5.1, height: 10.2 }
  unread = handmade_read_at([]).survey
  expect snap(nearby, 2.0, unread, Corners {}) == Point { position: 5, height: 10 }
  expect snap(nearby, 2.0, handmade_read_at([5]).survey, Corners {}) == kink

  sketch = Sketch { lines: [line_through((0, 34), (1, 29)), line_through((7, 11), (8, 12))] }
  corners = Corners(sketch.corners(:footbridge), unread)
  expect snap(nearby, 2.0, unread, corners) == kink
  expect snap(nearby, 1.0, unread, corners) != kink
}

test "a line that's dragged off the curtain stops at its edge" {
  far_away = Spot { position: 99.0, height: -50.0 }
  expect snap(far_away, 2.0, handmade_read_at([]).survey, Corners {})
    == Point { position: 16, height: 0 }
}
