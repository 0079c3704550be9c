import random
import ./commission { Commission }
import ./examples { handmade_read_at, line_through }
import ./game { Game }
import ./line { Line }
import ./puzzle { Puzzle }
import ./sketch { Sketch }

test "of two corners at one position, the higher is the one that counts" {
  lines: List<Line> = [
    line_through((0, 10), (5, 5)), line_through((0, 0), (5, 5)),
    line_through((0, 30), (5, 20)), line_through((0, 20), (5, 20)),
  ]
  corners = Corners(Sketch { lines }.corners(:footbridge), handmade_read_at([]).survey)
  expect corners.highest_diamond_at(5)?.point.height == 20 and corners.highest_cross_at(5) is none
}

// The chain's height at 5 has been read, and is 9 cm.
fn around_a_pin(heights: [Int]) -> Corners {
  drawn = heights.map(height => Corner {
    point: Point { position: 5, height },
    slope_in: 0,
    slope_out: 1,
  })

  Corners(drawn, handmade_read_at([5]).survey)
}

test "with crosses on both sides of the chain, the highest is one that it passes below" {
  expect around_a_pin([8, 12, 10]).highest_cross_at(5)
    == Cross { point: Point { position: 5, height: 12 }, chain_passes: :below }
  expect around_a_pin([8, 2]).highest_cross_at(5)?.chain_passes == :above
}

test "a corner on a pin is a diamond, even with slopes that no weight could join" {
  expect around_a_pin([8, 9, 10]).diamonds.map(corner => corner.point.height) == [9]
}

test "with every stretch ruled, each cross is true, and once all is read so is each diamond" {
  set_time_limit(120s)
  commission = each(Commission.all)
  var rng = random.new(4)
  for number in 1..=40 {
    chain = Puzzle { commission, number }.chain()
    var game = Game(chain), sketch = Sketch {}
    for _ in 0..number { game.play(:lift(rng.between(1, commission.span - 1))) }
    for at in 0..commission.span {
      sketch.rule(line_through((at, chain.heights[at]), (at + 1, chain.heights[at + 1])))
    }

    // A level line makes corners on the chain where it doesn't kink.
    sketch.rule(line_through((0, chain.heights[1]), (1, chain.heights[1])))
    corners = Corners(sketch.corners(commission), game.survey)
    for cross in corners.crosses {
      gap = chain.heights[cross.point.position] - cross.point.height
      expect gap != 0 and (cross.chain_passes == :above) == (gap > 0)
    }

    for at in 1..commission.span { game.play(:lift(at)) }
    diamonds = Corners(sketch.corners(commission), game.survey).diamonds
    expect diamonds.all(kept => chain.heights[kept.point.position] == kept.point.height)
  }
}

// The slow model knows nothing of rulers or weights, only that a chain never bends downward.
fn could_sag_through(point: Point, survey: Survey) -> Bool {
  if survey.point_at(point.position) is some(pin) { return pin == point }
  points = (survey.points() + [point]).sorted_by(it => it.position)
  every i in 2..points.size {
    (before, middle, after) = (points[i - 2], points[i - 1], points[i])
    (middle.height - before.height) * (after.position - middle.position)
      <= (after.height - middle.height) * (middle.position - before.position)
  }
}

test "a cross tells no more, and no less, than that a chain sags" (puzzle: Puzzle, read: List<u8>) {
  set_time_limit(120s)
  (chain, commission) = (puzzle.chain(), puzzle.commission)
  var game = Game(chain)
  for at in read { game.play(:lift(Int(at) % commission.span)) }
  for position in 1..commission.span {
    drawn = List.filled_by(commission.ceiling() + 1, height => Corner {
      point: Point { position, height },
      slope_in: 0,
      slope_out: 1,
    })

    corners = Corners(drawn, game.survey)
    expect corners.diamonds == drawn.filter(corner => could_sag_through(corner.point, game.survey))
    expect corners.diamonds.size + corners.crosses.size == drawn.size
    for cross in corners.crosses {
      gap = chain.heights[position] - cross.point.height
      expect gap != 0 and (cross.chain_passes == :above) == (gap > 0)
    }
  }
}
