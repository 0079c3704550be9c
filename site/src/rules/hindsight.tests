import ./commission { Commission }
import ./examples { handmade_read_at, weights_at }
import ./game { Move }
import ./puzzle { Puzzle }

fn lifts(positions: [Int]) -> List<Move> { positions.map(position => Move.lift(position)) }

// Plays the moves, names the right weights, and looks back over it all.
fn steps_of(commission: Commission, number: Int, moves: [Move]) -> List<Step> {
  chain = Puzzle { commission, number }.chain()
  var game = Game(chain).replay(moves)
  game.play(:name(chain.weights))
  var steps = List<Step>()
  while step_after(steps, game) is some(step) { steps.push(step) }
  steps
}

fn counts(steps: [Step]) -> List<Int> { steps.map(step => step.census.count) }

// Each mark, with the position of its reading.
fn marks(steps: [Step]) -> List<Text> {
  steps.flat_map(step => step.marks.map(mark => "{step.reading?.position else 0} {mark.name}"))
}

test "there's nothing to look back on until the win" {
  expect step_after([], handmade_read_at([1, 15, 8])) is none
}

test "the steps follow the order of the readings, and leave out moves that showed nothing" {
  steps =
    steps_of(:footbridge, 1, lifts([1, 15, 1, 16]) + [:ask_for_hint, :light_lantern, :lift(8)])
  expect steps.map(step => step.survey.readings().map(point => point.position))
    == [[], [1], [1, 15], [1, 8, 15]]
  expect counts(steps) == [414, 69, 11, 1] and marks(steps) == ["8 left_one_chain"]
  expect steps.all(step => step.rival is none)
}

test "only the last step of a lucky win has a rival" {
  steps = steps_of(:footbridge, 1, lifts([8, 4, 12]))
  expect counts(steps) == [414, 41, 4, 2] and marks(steps).is_empty()
  expect steps[..3].all(step => step.rival is none)
  expect steps[3].rival == weights_at(:footbridge, [(2, 8), (11, 6)])
}

test "only the first reading to leave one chain is marked so" {
  steps = steps_of(:cathedral, 17, lifts([1, 27, 14, 15, 7, 8, 21, 22, 11, 12, 18, 19]))
  expect marks(steps) == ["18 left_one_chain", "19 ruled_nothing_out"]
}

// Only an old save can have this answer. Its slopes aren't whole, so it was never a possible chain,
// and the page no longer lets it be named.
test "a reading can show up a wrong answer, and still rule nothing out" {
  steps = steps_of(:gate, 4, [:lift(6), :name(weights_at(:gate, [(7, 8)]))])
  expect marks(steps) == ["6 left_one_chain", "5 showed_up_an_answer", "5 ruled_nothing_out"]
}
