// Reads each hint, and the words about each diamond, as a player would, and holds what they say
// against the hidden chain.
import ../rules/apprentice { advise }
import ../rules/chain { Chain, Kilograms }
import ../rules/commission { Commission }
import ../rules/corners { Corners }
import ../rules/game { Game }
import ../rules/line { Line }
import ../rules/puzzle { Puzzle }
import ../rules/survey { Survey }

// Takes the numbers out of the words, and leaves a # for each.
fn take_apart(words: Str) -> (Text, List<Int>) {
  var pattern = List<Text>(), numbers = List<Int>()
  for word in words.words() {
    bare = word.trim_chars(".").trim_chars(",")
    if bare.replace("−", "-").to_int() is some(number) {
      numbers.push(number)
      pattern.push(word.replace(bare, "#"))
    } else {
      pattern.push(word)
    }
  }

  (pattern.join(" "), numbers)
}

fn slope_after(chain: Chain, at: Int) -> Int { chain.heights[at + 1] - chain.heights[at] }

// The height at `at` of the line along the stretch that starts at `start`.
fn extended(chain: Chain, start: Int, at: Int) -> Int {
  chain.heights[start] + slope_after(chain, start) * (at - start)
}

// Where each stretch starts that has two neighboring pins on it, or any three.
fn found_stretches(chain: Chain, pins: [Int]) -> List<Int> {
  var found = List<Int>(), start = 0
  for end in 1..=chain.commission.span {
    if chain.weights[end] == 0 and end < chain.commission.span { continue }
    on_it = pins.filter(pin => start <= pin <= end)
    if on_it.size >= 3 or (on_it.size == 2 and on_it[1] == on_it[0] + 1) { found.push(start) }
    start = end
  }

  found
}

// Whether two found stretches, with no other found between them, cross within a step after `at`.
fn cross_near(chain: Chain, found: [Int], at: Int) -> Bool {
  any i in 1..found.size {
    extended(chain, found[i - 1], at) >= extended(chain, found[i], at)
      and extended(chain, found[i - 1], at + 1) < extended(chain, found[i], at + 1)
  }
}

// Whether the stage has a cross at `at`, where two found stretches meet with no other between them.
fn is_crossed_out(chain: Chain, found: [Int], at: Int, survey: Survey, sketch: Sketch) -> Bool {
  crosses = Corners(sketch.corners(survey.commission), survey).crosses
  any i in 1..found.size {
    point = Point { position: at, height: extended(chain, found[i], at) }
    extended(chain, found[i - 1], at) == point.height and crosses.any(cross => cross.point == point)
  }
}

// A sentence that isn't listed here counts as false, so that a new one has to be checked too.
fn is_true(words: Str, chain: Chain, survey: Survey, sketch: Sketch) -> Bool {
  span = chain.commission.span
  pins = survey.points().map(point => point.position)
  found = found_stretches(chain, pins)
  (pattern, numbers) = take_apart(words)
  (fact, request) = pattern.cut_text(". ")
  match (fact, numbers[..]) {
    ("The hidden chain runs straight from each hook to a weight", [at]) => request
        == "Lift the curtain at tassel # to see its height."
      and (at == 1 or at == span - 1)
      and not pins.has(at)
    ("Two stretches’ lines cross near #, but the chain may cut that corner", [near, at]) => request
        == "Lift the curtain at # to see."
      and cross_near(chain, found, near)
      and not is_crossed_out(chain, found, near, survey, sketch)
      and at == near
      and not pins.has(at)
    ("Two stretches’ lines cross at #, but the chain cuts that corner", [corner, at]) => request
        == "Lift the curtain at # to see by how much."
      and is_crossed_out(chain, found, corner, survey, sketch)
      and found.all(start => extended(chain, start, corner) < chain.heights[corner])
      and at == corner
      and not pins.has(at)
    ("The chain cuts the corner, so there’s a stretch that you haven’t found", [at]) => request
        == "Lift the curtain at # to get its slope."
      and cross_near(chain, found, at - 1)
      and found.all(start => slope_after(chain, start) != slope_after(chain, at - 1))
      and pins.has(at - 1)
      and not pins.has(at)
    ("The chain must be straight from # to #", [from, to]) => request
        == "Drag from one ringed pin to the other, to see where that stretch is heading."
      and pins.has(from)
      and pins.has(to)
      and chain.weights[from + 1..to].all(weight => weight == 0)
    ("At # the slope goes from # to #, and each kilogram adds #", [at, before, after, 1, weight]) =>
      request == "So drag the # kg weight from the tray to that corner."
        and (before, after) == (slope_after(chain, at - 1), slope_after(chain, at))
        and weight == chain.weights[at]
    ("The chain is straight at #, so take your weight off there.", [at]) =>
      chain.weights[at] == 0 and sketch.guesses.any(guess => guess.position == at)
    ("Every kink is accounted for, and your cord passes through every pin", []) => request
        == "Name the weights."
      and sketch.guesses.size == chain.commission.weight_count
      and sketch.guesses.all(guess => guess.weight == chain.weights[guess.position])
    else => false
  }
}

// Follows the hints to the end of the game, and returns the first that isn't true.
fn first_false_hint(chain: Chain, read: [Int], take sketch: Sketch) -> Text? {
  var game = Game(chain)
  for position in read { game.play(:lift(position)) }
  for _ in 0..100 {
    advice = advise(game.survey, sketch)
    if not is_true(put_in_words(advice), chain, game.survey, sketch) { return put_in_words(advice) }
    match advice {
      :lift(position, _) => game.play(:lift(position))
      :rule(line) => sketch.rule(line)
      :hang(kink) => sketch.hang(kink.point.position, kink.weight())
      :take_off(position) => sketch.hang(position, 0)
      :name => return none
    }
  }

  panic("the hints go round in circles")
}

test "each hint is true when it's said, from the start of every puzzle" {
  set_time_limit(120s)
  commission = each(Commission.all)
  for number in 1..=999 {
    expect first_false_hint(Puzzle { commission, number }.chain(), [], Sketch {}) == none
  }
}

test "each hint is true after any set of readings of any gate" {
  set_time_limit(120s)
  var tried = List<Chain>()
  for number in 1..=999 {
    chain = Puzzle { commission: :gate, number }.chain()
    if tried.has(chain) { continue }
    tried.push(chain)
    for choice in 0..1 << 11 {
      read = List.filled_by(11, i => i + 1).filter(at => ((choice >> (at - 1)) & 1) == 1)
      expect first_false_hint(chain, read, Sketch {}) == none
    }
  }
}

test "each hint is true in a muddled game" (
  puzzle: Puzzle,
  read: List<u8>,
  ruled: List<(u8, u8)>,
  hung: List<(u8, Kilograms)>,
) {
  (chain, span) = (puzzle.chain(), puzzle.commission.span)
  on_chain =
    List.filled_by(span + 1, position => Point { position, height: chain.heights[position] })
  var sketch = Sketch {}
  for (position, weight) in hung { sketch.hang(Int(position) % span, weight) }
  for (from, to) in ruled {
    sketch.rule(
      Line.through(on_chain[Int(from) % (span + 1)], on_chain[Int(to) % (span + 1)]) else continue
    )
  }

  expect first_false_hint(chain, read.map(at => Int(at) % span), sketch) == none
}

// The whole slopes for which a line through the point has been ruled, lowest first.
fn ruled_slopes(point: Point, sketch: Sketch) -> List<Int> {
  List.filled_by(301, i => i - 150).filter(slope => sketch.lines.any(line => {
    [line.left, line.right].all(end => {
      end.height - point.height == slope * (end.position - point.position)
    })
  }))
}

// Whether the weight that the words promise, if any, is the chain's. As with the hints, a sentence
// that isn't listed here counts as false.
fn gives_true_weight(words: Str, point: Point, chain: Chain) -> Bool {
  (pattern, numbers) = take_apart(words)
  (at, slopes) = (numbers[0], numbers[1..])
  (before, after) = (slope_after(chain, at - 1), slope_after(chain, at))
  runs_along = chain.heights[at] == point.height and slopes.has(before) and slopes.has(after)
  at == point.position
    and pattern.cut_text(". ").1
      == "If the chain runs in along one and out along another, their difference is its weight."
    and (not runs_along or chain.weights[at] == after - before)
}

// Besides the stretches, each line runs from a point of the chain to one that's on it or near it.
test "whichever lines are ruled, the words about a diamond list them all and give no false weight" (
  puzzle: Puzzle,
  ruled: List<(u8, u8, i8)>,
) {
  set_time_limit(120s)
  (chain, span) = (puzzle.chain(), puzzle.commission.span)
  on_chain =
    List.filled_by(span + 1, position => Point { position, height: chain.heights[position] })
  var sketch = Sketch {}
  for at in 0..span {
    sketch.rule(Line { left: on_chain[at], right: on_chain[at + 1] })
  }

  for (from, to, offset) in ruled {
    near = on_chain[Int(to) % (span + 1)]
    end = Point { ..near, height: near.height + Int(offset) % 4 }
    sketch.rule(Line.through(on_chain[Int(from) % (span + 1)], end) else continue)
  }

  corners = Corners(sketch.corners(puzzle.commission), Game(chain).survey)
  for position in 1..span {
    diamond = corners.highest_diamond_at(position) else continue
    words = about_diamond(diamond.point, sketch)
    expect gives_true_weight(words, diamond.point, chain)
    expect take_apart(words).1[1..] == ruled_slopes(diamond.point, sketch)
  }
}
