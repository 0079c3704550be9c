import ./examples { handmade_chain, handmade_read_at, weights_at }
import ./puzzle { Puzzle }

fn known(game: Game) -> List<(Int, Int)> {
  game.survey.points().map(point => (point.position, point.height))
}

test "the player knows the hooks, and each place where they've lifted the curtain" {
  expect known(handmade_read_at([])) == [(0, 34), (16, 40)]
  expect known(handmade_read_at([9, 2, 9, -1, 16, 17])) == [(0, 34), (2, 24), (9, 13), (16, 40)]
}

test "the right answer reveals the chain, and ends the game" {
  var game = handmade_read_at([2])
  expect game.revealed() is none
  game.play(:name(weights_at(:footbridge, [(5, 6), (11, 4)])))
  expect game.revealed() == handmade_chain()
  game.play(:lift(7))
  game.play(:ask_for_hint)
  expect game.survey.readings().size == 1 and game.hints == 0
}

test "a wrong answer is shown up where it's furthest out, and counts only once" {
  // These weights have the same first and last stretches, but touch the floor at 8.
  answer = weights_at(:footbridge, [(2, 1), (8, 9)])
  var game = handmade_read_at([1, 15])
  game.play(:name(answer))
  game.play(:name(answer))
  expect not game.is_solved and game.corrections == [8]
  expect known(game) == [(0, 34), (1, 29), (8, 12), (15, 35), (16, 40)]
}

test "an answer costs nothing if it's incomplete, or a reading rules it out" {
  var game = handmade_read_at([1])
  game.play(:name(weights_at(:footbridge, [(5, 6)])))
  game.play(:name(weights_at(:footbridge, [(5, 4), (11, 6)])))
  game.play(:name([]))
  expect game == handmade_read_at([1])
}

test "a cord needn't hang at whole heights" {
  // The hooks' midpoint is at 37, and 3 kg in the middle of 16 steps sags by 3 * 8 * 8 / 16.
  cord = Cord(handmade_read_at([]).survey, weights_at(:footbridge, [(8, 3)]))
  expect [0, 1, 8, 16].map(at => cord.height_at(at)) == [34.0, 32.875, 25.0, 40.0]
}

test "par earns three stars, and up to three more earns two" {
  (hints, stars) = each((0, 3), (1, 2), (3, 2), (4, 1))
  var game = handmade_read_at([1, 15])
  game.play(:name(weights_at(:footbridge, [(2, 1), (8, 9)])))
  for _ in 0..hints { game.play(:ask_for_hint) }
  expect game.stars() == 0
  game.play(:name(weights_at(:footbridge, [(5, 6), (11, 4)])))
  expect game.cost() == 4 + hints and game.stars() == stars
}

test "a lantern is paid for once, and outlasts every move that shows nothing" {
  moves: List<Move> = [
    :light_lantern,
    :ask_for_hint,
    :lift(1),
    :lift(16),
    :name([]),
    :light_lantern,
  ]
  game = handmade_read_at([1]).replay(moves)
  expect game.is_lantern_lit and game.lanterns == 1 and game.cost() == 3
}

test "a reading or an answer puts the lantern out, and it can be bought again until the win" {
  var game = handmade_read_at([1, 15])
  game.play(:light_lantern)
  game.play(
    each(
      Move.lift(3),
      Move.name(weights_at(:footbridge, [(2, 1), (8, 9)])),
      Move.name(weights_at(:footbridge, [(5, 6), (11, 4)])),
    )
  )
  expect not game.is_lantern_lit
  game.play(:light_lantern)
  expect game.lanterns == if game.is_solved { 1 } else { 2 }
}

test "a hint, a lantern or a wrong answer forfeits the seal, even from a proof that's under par" {
  chain = Puzzle { commission: :cathedral, number: 17 }.chain()
  near_miss = weights_at(:cathedral, [(2, 8), (10, 4), (14, 4), (17, 4), (20, 3), (24, 7)])
  aid = each(none, some(Move.ask_for_hint), some(Move.light_lantern), some(Move.name(near_miss)))
  var game = Game(chain)
  if aid is some(move) { game.play(move) }
  for position in [2, 3, 10, 11, 16, 19, 21, 24] { game.play(:lift(position)) }
  expect game.verdict() is none and not game.has_seal()
  game.play(:name(chain.weights))
  expect game.verdict() == :proved and game.cost() < 12
  expect game.has_seal() == (aid is none)
}

// A guess has the chain's own weights, with the first moved or changed. So it often fits the
// readings, whether or not it's a possible chain.
type SavedMove = read(u8) | hint | lantern | guess(position: u8, weight: Kilograms) | win

// The slow model keeps its own accounts, and balances each answer by its moments.
test "a replay keeps each reading and charge, even for an answer that can no longer be named" (
  puzzle: Puzzle,
  saved: List<SavedMove>,
) {
  set_time_limit(120s)
  (chain, span) = (puzzle.chain(), puzzle.commission.span)
  var moves = List<Move>(), read = List<Int>(), aids = 0, is_lit = false, is_won = false
  for entry in saved {
    var weights = chain.weights
    if entry is :guess(position, weight) {
      weights[weights.find_where(it => it > 0) else panic("a chain has a weight")] = 0
      weights[1 + Int(position) % (span - 1)] = weight
    }

    move: Move = match entry {
      :read(at) => :lift(1 + Int(at) % (span - 1))
      :hint => :ask_for_hint
      :lantern => :light_lantern
      else => :name(weights)
    }

    moves.push(move)
    if is_won { continue }
    known = read.size
    match move {
      :lift(at) => if not read.has(at) { read.push(at) }
      :ask_for_hint => aids += 1
      :light_lantern => aids += Int(not is_lit)
      :name(_) => {
        gaps = List.filled_by(span + 1, at => {
          (moment(weights, at) - moment(chain.weights, at)).abs()
        })

        is_won = weights == chain.weights
        is_full = weights.count(it => it > 0) == puzzle.commission.weight_count
        if not is_won and is_full and read.all(at => gaps[at] == 0) {
          aids += 1
          read.push(gaps.find_where(gap => gap == gaps.max()) else panic("one gap is widest"))
        }
      }
    }

    is_lit = (is_lit or move == :light_lantern) and read.size == known
  }

  game = Game(chain).replay(moves)
  expect game.read_order == read and game.cost() == read.size + aids and game.is_solved == is_won
  expect game.survey.readings().map(point => point.position) == read.sorted()
  if is_won {
    is_earned = aids == 0 and read.size < puzzle.commission.par() and game.verdict() == :proved
    expect game.has_seal() == is_earned
  }
}

// How far the weights make a chain sag at a position, multiplied by the span.
fn moment(weights: [Kilograms], at: Int) -> Int {
  span = weights.size - 1
  List.filled_by(span + 1, i => weights[i] * min(at, i) * (span - max(at, i))).sum()
}
