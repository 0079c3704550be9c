import ./examples { handmade_chain, weights_at }

test "a chain runs straight between its weights, and its higher hook is at the ceiling" {
  expect handmade_chain().heights
    == [34, 29, 24, 19, 14, 9, 10, 11, 12, 13, 14, 15, 20, 25, 30, 35, 40]
  falling = Chain.hang(:gate, weights_at(:gate, [(5, 8)]), -5)
  expect falling?.heights == [30, 25, 20, 15, 10, 5, 8, 11, 14, 17, 20, 23, 26]
}

test "a kink of one centimeter is too slight" {
  expect Chain.hang(:gate, weights_at(:gate, [(6, 1)]), -1) is none
  expect Chain.hang(:gate, weights_at(:gate, [(6, 2)]), -1) is not none
}

test "a weight that shows on a gentle stretch is too slight on a steep one" {
  // From -7 to -5 the chain turns by 9.5 degrees, and from -8 to -6 by only 7.8.
  weights = weights_at(:footbridge, [(2, 2), (8, 9)])
  expect Chain.hang(:footbridge, weights, -7) is not none
  expect Chain.hang(:footbridge, weights, -8) is none
}

test "the weights have to suit the commission" {
  expect Chain.hang(:gate, weights_at(:gate, [(3, 5), (8, 5)]), -5) is none
  expect Chain.hang(:gate, weights_at(:gate, [(0, 5)]), -5) is none
  expect Chain.hang(:gate, [], -5) is none
}
