import random
import ./commission { Commission }
import ./examples { weights_at }
import ./game { Game }
import ./puzzle { Puzzle }

fn survey_of(commission: Commission, number: Int, positions: [Int]) -> Survey {
  var game = Game(Puzzle { commission, number }.chain())
  for position in positions { game.play(:lift(position)) }
  game.survey
}

test "the first Footbridge has 414 possible chains, and 41 once its middle has been read" {
  untouched = Census(survey_of(:footbridge, 1, []))
  expect untouched.count == 414 and untouched.ranges()[8] == Range { lowest: 0, highest: 36 }
  read = Census(survey_of(:footbridge, 1, [8]))
  expect read.count == 41 and read.ranges()[4] == Range { lowest: 12, highest: 28 }
}

test "a chain that's the only one possible isn't spelled out" {
  census = Census(survey_of(:footbridge, 1, [1, 15, 8]))
  expect census.count == 1 and census.ranges().is_empty()
}

test "twelve readings bring a Cathedral down from 1.7 billion chains to one" {
  positions = [1, 27, 14, 15, 7, 8, 21, 22, 11, 12, 18, 19]
  counts = List.filled_by(13, taken => Census(survey_of(:cathedral, 17, positions[..taken])).count)
  expect counts
    == [1_727_708_673, 147_174_510, 13_461_113, 282_753, 36_874, 1_730, 1_710, 93, 29, 6, 3, 1, 1]
}

// The slow model tries every way to hang the weights, and balances each by its moments.
data Hanging { loads: List<(Int, Kilograms)>, heights: List<Int> }

// Each load is a position and a weight. This adds the rest of them to the right of those.
fn try_every_way(survey: Survey, edit loads: List<(Int, Kilograms)>, edit possible: List<Hanging>) {
  if loads.size == survey.commission.weight_count {
    if heights_under(loads, survey) is some(heights) { possible.push(Hanging { loads, heights }) }
    return
  }

  for position in (loads.last()?.0 else 0) + 1..survey.commission.span {
    for weight in 2..=9 {
      loads.push((position, weight))
      try_every_way(survey, edit loads, edit possible)
      _ = loads.pop()
    }
  }
}

// It's none if a height isn't whole, is under the floor, or misses a reading.
fn heights_under(loads: [(Int, Kilograms)], survey: Survey) -> List<Int>? {
  span = survey.commission.span
  (left, right) = survey.hooks()
  var heights = List<Int>()
  for at, known in survey.heights {
    moment =
      loads.sum(((position, weight)) => weight * min(at, position) * (span - max(at, position)))
    scaled = left * (span - at) + right * at - moment
    if scaled < 0 or scaled % span != 0 { return none }
    if known is some(height) and height * span != scaled { return none }
    heights.push(scaled / span)
  }

  heights
}

fn expect_the_model(survey: Survey) {
  var loads = List<(Int, Kilograms)>(), possible = List<Hanging>()
  try_every_way(survey, edit loads, edit possible)
  census = Census(survey)
  expect census.count == possible.size
  expect census.ranges().size == if possible.size > 1 { survey.heights.size } else { 0 }
  for at, range in census.ranges() {
    heights = possible.map(hanging => hanging.heights[at])
    expect range.lowest == heights.min() and range.highest == heights.max()
  }

  // The model finds the chains in their order, so the first is every other's rival.
  for rank, hanging in possible[..min(possible.size, 4)] {
    rival = possible.get(if rank == 0 { 1 } else { 0 })
    expect first_rival(weights_at(survey.commission, hanging.loads), survey)
      == rival.map(other => weights_at(survey.commission, other.loads))
  }
}

test "the smaller commissions match the slow model, after any few readings" {
  set_time_limit(120s)
  (commission, puzzles) =
    each((Commission.gate, 200), (Commission.footbridge, 200), (Commission.cloister, 12))
  var rng = random.new(1)
  for number in 1..=puzzles {
    positions = List.filled_by(number % commission.par(), _ => rng.between(1, commission.span - 1))
    expect_the_model(survey_of(commission, number, positions))
  }
}

test "so do hooks that no puzzle has, on the floor or far out of level" {
  set_time_limit(120s)
  commission = each(Commission.gate, Commission.footbridge)
  var heights = List<Int?>.filled(commission.span + 1, none)
  heights[0] = each(0, 2, 9, 40, 140)
  heights[commission.span] = each(0, 2, 9, 40, 140)
  if each(false, true) { heights[5] = 0 }
  expect_the_model(Survey { commission, heights })
}

test "an untouched Cathedral's rival has its weights as far left, and as light, as they can be" {
  hidden = Puzzle { commission: :cathedral, number: 17 }.chain()
  expect first_rival(hidden.weights, survey_of(:cathedral, 17, []))
    == weights_at(:cathedral, [(1, 2), (2, 2), (3, 2), (4, 2), (5, 2), (11, 6)])
}

// The larger commissions have too many chains for the model to list, but it can judge one of them.
test "in every commission, there's a possible rival just when more than one chain is counted" {
  set_time_limit(120s)
  commission = each(Commission.all)
  var rng = random.new(2)
  for number in 1..=40 {
    hidden = Puzzle { commission, number }.chain()
    positions = List.filled_by(number / 2, _ => rng.between(1, commission.span - 1))
    survey = survey_of(commission, number, positions)
    rival = first_rival(hidden.weights, survey)
    expect (rival is none) == (Census(survey).count == 1)
    weights = rival else continue
    loads = List.filled_by(weights.size, at => (Int(at), weights[at])).filter(load => load.1 > 0)
    expect loads.size == commission.weight_count and loads.all(load => load.1 >= 2)
    expect heights_under(loads, survey) is some(heights) and heights != hidden.heights
  }
}
