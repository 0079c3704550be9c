// This works in newtons and meters, as a textbook would, and shares no arithmetic with the game.
fn textbook_height(chain: Chain, position: Int) -> F64 {
  gravity = 9.81
  meters_a_step = F64(chain.commission.step()) / 100.0
  span = F64(chain.commission.span) * meters_a_step
  x = F64(position) * meters_a_step
  var moment = 0.0
  for at, weight in chain.weights {
    load_x = F64(at) * meters_a_step
    moment += F64(weight) * gravity * min(x, load_x) * (span - max(x, load_x)) / span
  }

  (left, right) = (F64(chain.heights[0]), F64(chain.heights[chain.commission.span]))
  sag = moment / (F64(chain.commission.pull) * gravity)
  left + (right - left) * x / span - sag * 100.0
}

fn degrees_turned(chain: Chain, at: Int) -> F64 {
  step = F64(chain.commission.step())
  before = (F64(chain.heights[at] - chain.heights[at - 1]) / step).atan()
  after = (F64(chain.heights[at + 1] - chain.heights[at]) / step).atan()
  (after - before) * 57.29578
}

test "every puzzle has a chain that obeys statics, clears the floor and has plain kinks" {
  set_time_limit(120s)
  commission = each(Commission.all)
  for number in 1..=chains_per_commission {
    chain = Puzzle { commission, number }.chain()
    for at, height in chain.heights {
      expect (textbook_height(chain, at) - F64(height)).abs() < 0.000001
      expect 5 <= height <= commission.ceiling()
      if chain.weights[at] == 0 { continue }
      expect degrees_turned(chain, at) > 8.0
      expect 2 <= at <= commission.span - 2 and chain.weights[at + 1] == 0
    }
  }
}

// Saved games and shared links hold only the number, so the generator mustn't change its answers.
test "a puzzle keeps the chain that it's always had" {
  weights = Puzzle { commission: :cathedral, number: 2 }.chain().weights
  expect [4, 7, 12, 18, 23, 26].map(position => Int(weights[position])) == [5, 2, 2, 7, 9, 7]
}
