import random
import ../rules/census { first_rival }
import ../rules/commission { Commission }
import ../rules/cord { Cord }
import ../rules/game { Game }
import ../rules/line { Line }
import ../rules/puzzle { Puzzle }
import ./masonry { hanging_nodes }

test "a stem grows only when it has to, and turns down if there's no room above" {
  (middle, high) = (Place { x: 500.0, y: 300.0 }, Place { x: 110.0, y: 90.0 })
  expect stem_lengths([middle, high], []) == [50.0, 50.0]
  expect stem_lengths([middle, middle.offset(30.0, 0.0)], []) == [50.0, 95.0]
  expect stem_lengths([high, high.offset(30.0, 0.0)], []) == [50.0, -50.0]
}

test "there's room for every rival's weights, in sampled games with up to twelve lines" {
  set_time_limit(120s)
  commission = each(Commission.all)
  projection = Projection { commission }
  var rng = random.new(3)
  for number in 1..=60 {
    chain = Puzzle { commission, number }.chain()
    var game = Game(chain), sketch = Sketch {}
    for _ in 0..=number % commission.par() { game.play(:lift(rng.between(1, commission.span - 1))) }
    pins = game.survey.points()
    for _ in 0..number % 13 {
      sketch.rule(
        Line.through(pins[rng.below(pins.size)], pins[rng.below(pins.size)]) else continue
      )
    }

    weights = first_rival(chain.weights, game.survey) else continue
    cord = Cord(game.survey, weights)
    kinks = List
      .filled_by(weights.size, at => at)
      .filter(at => weights[at] > 0)
      .map(at => Place { x: projection.x(at), y: projection.exact_y(cord.height_at(at)) })
    taken = lettered_patches(game.survey, sketch, hanging_nodes(chain), projection)
    for i, length in stem_lengths(kinks, taken) {
      expect room_at(kinks[i].offset(0.0, -length), taken) >= least_edge_gap
    }
  }
}
