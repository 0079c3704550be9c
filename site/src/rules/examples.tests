// Chains that were worked out by hand, for the other tests to share.
import ./chain { Chain, Kilograms }
import ./commission { Commission }
import ./game { Game }
import ./line { Line }
import ./survey { Point }

// Turns pairs of a position and a weight into a list that has a weight for each position.
pub fn weights_at(commission: Commission, hung: [(Int, Kilograms)]) -> List<Kilograms> {
  var weights = List<Kilograms>.filled(commission.span + 1, 0)
  for (position, weight) in hung { weights[position] = weight }
  weights
}

// A chain of a Footbridge's size, which isn't one of the puzzles that the page tests open. It has
// 6 kg at 5 and 4 kg at 11, so its slopes are -5, 1 and 5.
pub fn handmade_chain() -> Chain {
  weights = weights_at(:footbridge, [(5, 6), (11, 4)])
  Chain.hang(:footbridge, weights, -5) else panic("the example doesn't hang")
}

pub fn handmade_read_at(positions: [Int]) -> Game {
  var game = Game(handmade_chain())
  for position in positions { game.play(:lift(position)) }
  game
}

// Each end is a position and a height.
pub fn line_through(a: (Int, Int), b: (Int, Int)) -> Line {
  line = Line.through(Point { position: a.0, height: a.1 }, Point { position: b.0, height: b.1 })
  line else panic("the example is upright")
}
