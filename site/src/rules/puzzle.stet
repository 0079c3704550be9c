// A puzzle is a commission and a number, and those alone decide its chain.
import random { Rng }
import ./apprentice { next_reading }
import ./chain { Chain, Kilograms, heaviest, lightest, trace_heights }
import ./commission { Commission }
import ./game { Game }

pub const chains_per_commission = 999

// Weights hang at least this many steps from each other, and from the hooks.
const least_gap = 2

pub type ChainNumber = Int where 1 <= it <= chains_per_commission
pub data Puzzle { commission: Commission, number: ChainNumber }

// Draws chains from the puzzle's own random numbers, until one is fit to play. package.stet keeps
// this from the state and the views.
pub fn Puzzle.chain(self) -> Chain {
  claim result.commission == @commission and result.clears_the_floor()

  var rng = random.stream(@number, Int(@commission))
  loop {
    chain = propose(@commission, edit rng) else continue
    if is_shapely(chain) and is_fair(chain) { return chain }
  }
}

pub fn Puzzle.start(self) -> Game { Game(@chain()) }

// Whether two puzzles look the same before the curtain is lifted. It tells nothing that's hidden.
pub fn Puzzle.looks_like(self, other: Puzzle) -> Bool {
  claim result == have_same_hooks(@chain(), other.chain())

  @start().survey == other.start().survey
}

spec fn have_same_hooks(a: Chain, b: Chain) -> Bool {
  span = a.commission.span
  a.commission == b.commission
    and a.heights[0] == b.heights[0]
    and a.heights[span] == b.heights[span]
}

fn propose(commission: Commission, edit rng: Rng) -> Chain? {
  var weights = List<Kilograms>.filled(commission.span + 1, 0)
  for position in choose_positions(commission, edit rng) {
    weights[position] = rng.between(lightest, heaviest)
  }

  // This is the whole slope that leaves the hooks most nearly level.
  climb = trace_heights(weights, 0, 0)[commission.span]
  first_slope = -((climb + commission.span / 2) / commission.span)
  Chain.hang(commission, weights, first_slope)
}

// Gives each stretch the least length, and then deals out the rest of the span a step at a time.
fn choose_positions(commission: Commission, edit rng: Rng) -> List<Int> {
  var lengths = List.filled(commission.weight_count + 1, least_gap)
  for _ in 0..commission.span - lengths.sum() { lengths[rng.below(lengths.size)] += 1 }
  List.filled_by(commission.weight_count, i => lengths[..=i].sum())
}

// A chain has to sag enough to make a handsome arch, and still hold its weights off the floor.
fn is_shapely(chain: Chain) -> Bool {
  ceiling = chain.commission.ceiling()
  lowest = chain.heights.min() else panic("a chain always has its hooks")
  ceiling <= 6 * lowest and 5 * lowest <= 2 * ceiling
}

// The apprentice has to make par, so a player can too without knowing anything that's hidden.
fn is_fair(chain: Chain) -> Bool {
  var game = Game(chain)
  for _ in 0..chain.commission.par() {
    if next_reading(game.survey) is some((position, _)) { game.play(:lift(position)) }
  }

  next_reading(game.survey) is none
}
