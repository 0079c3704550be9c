import ./chain { Kilograms }
import ./commission { Commission }
import ./examples { handmade_read_at }
import ./game { Game }
import ./puzzle { ChainNumber, Puzzle }

fn follow_advice(edit game: Game, take sketch: Sketch) {
  for _ in 0..60 {
    match advise(game.survey, sketch) {
      :lift(position, _) => game.play(:lift(position))
      :rule(line) => sketch.rule(line)
      :hang(kink) => sketch.hang(kink.point.position, kink.weight())
      :take_off(position) => sketch.hang(position, 0)
      :name => return game.play(:name(sketch.answer(game.survey.commission)))
    }
  }
}

test "she reads beside the hooks, and then where their lines cross" {
  // The lines 34 - 5x and 5x - 40 cross at 7.4.
  expect next_reading(handmade_read_at([]).survey) == (1, :find_end_stretch)
  expect next_reading(handmade_read_at([2, 4]).survey) == (15, :find_end_stretch)
  expect next_reading(handmade_read_at([1, 15]).survey) == (7, :test_crossing)
  expect next_reading(handmade_read_at([1, 15, 7]).survey) == (8, :find_slope)
  expect next_reading(handmade_read_at([1, 15, 7, 8]).survey) is none
}

test "her method solves any puzzle in par" (commission: Commission, number: ChainNumber) {
  var game = Game(Puzzle { commission, number }.chain())
  follow_advice(edit game, Sketch {})
  expect game.is_solved and game.cost() <= 2 * commission.weight_count and game.stars() == 3
}

test "she finishes a muddled game with no wrong answer" (
  puzzle: Puzzle,
  read: List<u8>,
  hung: List<(u8, Kilograms)>,
) {
  var game = Game(puzzle.chain()), sketch = Sketch {}
  span = puzzle.commission.span
  for position in read { game.play(:lift(Int(position) % span)) }
  for (position, weight) in hung { sketch.hang(Int(position) % span, weight) }
  follow_advice(edit game, sketch)
  expect game.is_solved and game.corrections.is_empty()
}
