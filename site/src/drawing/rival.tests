import random
import ../rules/census { first_rival }
import ../rules/commission { Commission }
import ../rules/game { Game }
import ../rules/line { Line }
import ../rules/puzzle { Puzzle }

test "a stem grows only when it has to, and turns down if there's no room above" {
  (middle, high) = (Place { x: 500.0, y: 300.0 }, Place { x: 110.0, y: 90.0 })
  expect stem_lengths([middle, high], []) == [50.0, 50.0]
  expect stem_lengths([middle, middle.offset(30.0, 0.0)], []) == [50.0, 95.0]
  expect stem_lengths([high, high.offset(30.0, 0.0)], []) == [50.0, -50.0]
}

test "there's room for every rival's weights, in sampled games with up to twelve lines" {
  set_time_limit(120s)
  commission = each(Commission.all)
  projection = Projection { commission }
  var rng = random.new(3)
  for number in 1..=60 {
    chain = Puzzle { commission, number }.chain()
    var game = Game(chain), sketch = Sketch {}
    for _ in 0..=number % commission.par() { game.play(:lift(rng.between(1, commission.span - 1))) }
    pins = game.survey.points()
    for _ in 0..number % 13 {
      sketch.rule(
        Line.through(pins[rng.below(pins.size)], pins[rng.below(pins.size)]) else continue
      )
    }

    weights = first_rival(chain.weights, game.survey) else continue
    stems = lay_out_rival(weights, chain, game.survey, sketch).stems
    expect stems.size == commission.weight_count
    taken = lettered_patches(game.survey, sketch, hanging_nodes(chain), projection)
    for stem in stems {
      expect room_at(stem.kink.offset(0.0, -stem.length), taken) >= least_edge_gap
    }
  }
}
