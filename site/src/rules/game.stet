// One attempt at one chain. This is the only module that can see the chain before it's been named.
import ./chain { Chain, Kilograms, is_full_set }
import ./cord { Cord, only_the_answer_fits }
import ./survey { Survey }

// A move that makes no sense, such as lifting the curtain twice in one place, changes nothing.
pub type Move = lift(Int) | name(List<Kilograms>) | ask_for_hint

pub type Game {
  chain: Chain,
  pub readonly survey: Survey,
  // For each wrong answer, the position at which the architect showed it up.
  pub readonly corrections: List<Int> = [],
  pub readonly hints: Int = 0,
  pub readonly is_solved: Bool = false,
}
  claim @survey.commission == @chain.commission
  // Every height that the player has been given is the chain's.
  claim every at, known in @survey.heights { known is none or known == @chain.heights[at] }

pub fn Game.new(take chain: Chain) -> Game {
  claim result.chain == chain and not result.is_solved
  claim every at in 1..chain.commission.span { result.survey.heights[at] is none }

  (commission, span) = (chain.commission, chain.commission.span)
  var heights = List<Int?>.filled(span + 1, none)
  heights[0] = chain.heights[0]
  heights[span] = chain.heights[span]
  Game { chain, survey: Survey { commission, heights } }
}

pub fn Game.replay(chain: Chain, moves: [Move]) -> Game {
  claim result.chain == chain

  var game = Game(chain)
  for move in moves { game.play(move) }
  game
}

// The chain, once the player has named all of it.
pub fn Game.revealed(self) -> Chain? {
  claim (result is not none) == @is_solved
  claim result is none or result == @chain

  if @is_solved { @chain } else { none }
}

// A wrong answer costs two, since the reading that shows it up is counted as well.
pub fn Game.cost(self) -> Int { @survey.readings().size + @corrections.size + @hints }

pub fn Game.stars(self) -> Int {
  if not @is_solved { return 0 }
  over_par = @cost() - @survey.commission.par()
  if over_par <= 0 { 3 } else if over_par <= 3 { 2 } else { 1 }
}

pub fn Game.play(edit self, move: Move) {
  // No move changes the chain, or takes back a reading.
  claim identical(@chain, old @chain)
  claim every at, known in old @survey.heights { known is none or @survey.heights[at] == known }

  // Lifting the curtain in one place shows nothing anywhere else.
  claim if move is :lift(position) {
    every at, known in @survey.heights { at == position or known == old @survey.heights[at] }
  }

  // The game is won by naming every weight and position, and in no other way.
  claim @is_solved == (old @is_solved or move == :name(@chain.weights))

  if @is_solved { return }
  match move {
    :lift(position) => @lift(position)
    :name(weights) => @name(weights)
    :ask_for_hint => @hints += 1
  }
}

fn Game.lift(edit self, position: Int) {
  claim identical(self, Game { ..old self, survey: @survey })

  // Lifting the curtain gives the height there, and no other.
  claim every at, known in @survey.heights {
    if at == position { known == @chain.heights[at] } else { known == old @survey.heights[at] }
  }

  if not @survey.commission.is_between_hooks(position) { return }
  @survey.heights[position] = @chain.heights[position]
}

// An answer that the readings already rule out tells the player nothing, so it costs nothing. For
// any other wrong answer, the architect lifts the curtain where it's furthest out.
fn Game.name(edit self, weights: [Kilograms]) {
  // A player is never left with an answer that's been refused, and yet fits all that they've seen.
  claim if is_full_set(@survey.commission, weights) and not @is_solved {
    not Cord(@survey, weights).fits(@survey)
  }

  if not is_full_set(@survey.commission, weights) { return }
  cord = Cord(@survey, weights)
  proof only_the_answer_fits(@chain, @survey, weights, cord)
  if not cord.fits(@survey) { return }
  if weights == @chain.weights {
    @is_solved = true
  } else {
    position = widest_gap(cord, @chain)
    @corrections.push(position)
    @lift(position)
  }
}

fn widest_gap(cord: Cord, chain: Chain) -> Int {
  claim 0 <= result < chain.heights.size
  claim every at, height in chain.heights {
    cord.gap(at, height) <= cord.gap(result, chain.heights[result])
  }

  var widest = 0
  for at, height in chain.heights {
    if cord.gap(at, height) > cord.gap(widest, chain.heights[widest]) { widest = at }
  }

  widest
}
