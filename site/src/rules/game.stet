// One attempt at one chain. The page gets its chain inside a Game, which gives it out only once
// it's been named. package.stet limits the other ways to get one.
import ./census {
  Census, counts_the_hidden_chain, is_possible_chain, lists_each_once, possible_chains,
}
import ./chain { Chain, Kilograms, is_full_set }
import ./cord { Cord, only_the_answer_fits }
import ./survey { Survey }

// A move that makes no sense, such as lifting the curtain twice in one place, changes nothing.
pub type Move = lift(Int) | name(List<Kilograms>) | ask_for_hint | light_lantern

// `others` is how many more chains were possible when the right one was named.
pub type Verdict = proved | lucky(others: Int)

pub type Game {
  chain: Chain,
  pub readonly survey: Survey,
  // The readings' positions, in the order that they were taken.
  pub readonly read_order: List<Int> = [],
  // For each wrong answer, the position at which the architect showed it up.
  pub readonly corrections: List<Int> = [],
  pub readonly hints: Int = 0,
  pub readonly lanterns: Int = 0,
  pub readonly is_lantern_lit: Bool = false,
  pub readonly is_solved: Bool = false,
}
  claim @survey.commission == @chain.commission
  // Every height that the player has been given is the chain's.
  claim every at, known in @survey.heights { known is none or known == @chain.heights[at] }

pub fn Game.new(take chain: Chain) -> Game {
  claim result.chain == chain and not result.is_solved
  claim result.hints == 0 and result.corrections.is_empty()
  claim result.lanterns == 0 and not result.is_lantern_lit and result.read_order.is_empty()
  claim every at in 1..chain.commission.span { result.survey.heights[at] is none }

  (commission, span) = (chain.commission, chain.commission.span)
  var heights = List<Int?>.filled(span + 1, none)
  heights[0] = chain.heights[0]
  heights[span] = chain.heights[span]
  Game { chain, survey: Survey { commission, heights } }
}

// The game as it stands once these moves have been played.
pub fn Game.replay(self, moves: [Move]) -> Game {
  claim result.chain == @chain
  claim result.is_solved == (@is_solved or any move in moves { move == :name(@chain.weights) })

  // A saved game shows only the heights that its moves earned.
  claim every at, known in result.survey.heights {
    known == @survey.heights[at] or moves.has(:lift(at)) or result.corrections.has(at)
  }

  // Until it's won, it loses none of its readings, and is charged for each of its hints.
  claim if not result.is_solved {
    every at, known in result.survey.heights { known is not none or not moves.has(:lift(at)) }
  }

  claim result.is_solved or result.hints == @hints + moves.count(move => move == :ask_for_hint)

  var game = copy self
  for move in moves { game.play(move) }
  game
}

// The chain, once the player has named all of it.
pub fn Game.revealed(self) -> Chain? {
  claim (result is not none) == @is_solved
  claim result is none or result == @chain

  if @is_solved { @chain } else { none }
}

// A wrong answer costs two, since the reading that shows it up is counted as well.
pub fn Game.cost(self) -> Int {
  // Every height that's known is paid for, apart from the two hooks'.
  claim result
    == @survey.heights[1..@survey.commission.span].count(known => known is not none)
      + @corrections.size
      + @hints
      + @lanterns

  @survey.readings().size + @corrections.size + @hints + @lanterns
}

pub fn Game.stars(self) -> Int {
  claim (result > 0) == @is_solved

  if not @is_solved { return 0 }
  over_par = @cost() - @survey.commission.par()
  if over_par <= 0 { 3 } else if over_par <= 3 { 2 } else { 1 }
}

// No move does anything after the win, so the survey is still the one that the answer was given on.
pub fn Game.verdict(self) -> Verdict? {
  claim (result is not none) == @is_solved
  claim (result == :proved) == (@is_solved and possible_chains(@survey).size == 1)
  claim if result is some(:lucky(others)) { others == possible_chains(@survey).size - 1 }

  // "Proved" is never said while another chain fits. Every puzzle's chain clears the floor.
  claim if result == :proved and @chain.clears_the_floor() {
    every heights: List<Int> {
      if is_possible_chain(heights, @survey) { heights == @chain.heights }
    }
  }

  if not @is_solved { return none }
  count = Census(@survey).count
  prove every heights: List<Int> {
    if count == 1 and @chain.clears_the_floor() and is_possible_chain(heights, @survey) {
      heights == @chain.heights
    }
  } by {
    counts_the_hidden_chain(@chain, @survey)
    lists_each_once(heights, @survey)
  }

  if count == 1 { :proved } else { :lucky(count - 1) }
}

pub fn Game.has_seal(self) -> Bool {
  claim result
    == (@verdict() == :proved
      and @cost() < @survey.commission.par()
      and @hints == 0
      and @lanterns == 0
      and @corrections.is_empty())

  is_unaided = @hints == 0 and @lanterns == 0 and @corrections.is_empty()
  is_unaided and @cost() < @survey.commission.par() and @verdict() == :proved
}

// This game knows the height at the position, and elsewhere just what the earlier one knew.
spec fn Game.adds_only(self, position: Int, earlier: Game) -> Bool {
  @survey.heights.size == earlier.survey.heights.size and every at, known in @survey.heights {
    if at == position { known is not none } else { known == earlier.survey.heights[at] }
  }
}

// The answer has the right number of weights, and its cord passes through every pin. That's less
// than being a possible chain, which answer.stet asks of an answer before it can be named.
spec fn is_full_and_fits(weights: [Kilograms], survey: Survey) -> Bool {
  is_full_set(survey.commission, weights) and Cord(survey, weights).fits(survey)
}

pub fn Game.play(edit self, move: Move) {
  // No move changes the chain, or takes back a reading, and none does anything after the win.
  claim identical(@chain, old @chain)
  claim every at, known in old @survey.heights { known is none or @survey.heights[at] == known }
  claim if old @is_solved { identical(self, old self) }

  // Lifting the curtain shows the height there, and nothing anywhere else.
  claim if not old @is_solved and move is :lift(position) {
    @adds_only(position, old self) and @corrections == old @corrections
  }

  // A hint shows no height, and only a hint is counted as one.
  claim if move is :ask_for_hint { @survey == old @survey and @corrections == old @corrections }
  claim @hints == old @hints + if move is :ask_for_hint and not old @is_solved { 1 } else { 0 }

  // Nor does a lantern show a height. It's paid for just when it's lit, and it stays lit until
  // there's a new reading or a win.
  claim if move is :light_lantern { @survey == old @survey and @corrections == old @corrections }
  claim @lanterns == old @lanterns + if @is_lantern_lit and not old @is_lantern_lit { 1 } else { 0 }
  claim if not old @is_solved {
    @is_lantern_lit
      == (move is :light_lantern
        or (old @is_lantern_lit and @survey == old @survey and not @is_solved))
  }

  // A wrong answer that's full and fits the readings is counted, and shows one new height, where
  // it's furthest out. Any other answer shows nothing and costs nothing.
  claim if move is :name(weights) {
    if not @is_solved and is_full_and_fits(weights, old @survey) {
      @corrections.last() is some(position)
        and @corrections == old @corrections + [position]
        and (old @survey).is_unread(position)
        and @adds_only(position, old self)
        and is_widest_gap(position, Cord(old @survey, weights), @chain)
    } else {
      @survey == old @survey and @corrections == old @corrections
    }
  }

  // A player is never left with an answer that's been refused, and yet fits all that they've seen.
  claim if move is :name(weights) and not @is_solved { not is_full_and_fits(weights, @survey) }

  // Whatever the move, even a kind that's added later, it never shows two heights.
  claim every first in 0..@survey.heights.size {
    every second in 0..first {
      @survey.heights[first] == old @survey.heights[first]
        or @survey.heights[second] == old @survey.heights[second]
    }
  }

  // Each new reading goes at the end of their order, which nothing else changes.
  claim if @survey == old @survey { @read_order == old @read_order }
  claim every at, known in @survey.heights {
    known == old @survey.heights[at] or @read_order == old @read_order + [at]
  }

  // The game is won by naming every weight and position, and in no other way.
  claim @is_solved == (old @is_solved or move == :name(@chain.weights))

  if @is_solved { return }
  match move {
    :lift(position) => @lift(position)
    :name(weights) => @name(weights)
    :ask_for_hint => @hints += 1
    :light_lantern => if not @is_lantern_lit {
      @lanterns += 1
      @is_lantern_lit = true
    }
  }
}

fn Game.lift(edit self, position: Int) {
  claim identical(self, Game {
    ..old self,
    survey: @survey,
    read_order: @read_order,
    is_lantern_lit: @is_lantern_lit,
  })

  // Lifting the curtain gives the height there, and no other.
  claim every at, known in @survey.heights {
    if at == position { known == @chain.heights[at] } else { known == old @survey.heights[at] }
  }

  if not @survey.commission.is_between_hooks(position) { return }
  if @survey.heights[position] is not none { return }
  @survey.heights[position] = @chain.heights[position]
  @read_order.push(position)
  @is_lantern_lit = false
}

// An answer that the readings already rule out tells the player nothing, so it costs nothing. For
// any other wrong answer, the architect lifts the curtain where it's furthest out. The page lets
// only a possible chain be named, but an old save may have any that fitted, and those still count.
fn Game.name(edit self, weights: [Kilograms]) {
  if not is_full_set(@survey.commission, weights) { return }
  cord = Cord(@survey, weights)
  proof only_the_answer_fits(@chain, @survey, weights, cord)
  if not cord.fits(@survey) { return }
  if weights == @chain.weights {
    @is_solved = true
    @is_lantern_lit = false
  } else {
    position = widest_gap(cord, @chain)
    @corrections.push(position)
    @lift(position)
  }
}

// A tie goes to the leftmost. Saved games are replayed, so that mustn't change.
spec fn is_widest_gap(position: Int, cord: Cord, chain: Chain) -> Bool {
  if not 0 <= position < chain.heights.size { return false }
  widest = cord.gap(position, chain.heights[position])
  (every at, height in chain.heights { cord.gap(at, height) <= widest })
    and (every at in 0..position { cord.gap(at, chain.heights[at]) < widest })
}

fn widest_gap(cord: Cord, chain: Chain) -> Int {
  claim is_widest_gap(result, cord, chain)

  var widest = 0
  for at, height in chain.heights {
    if cord.gap(at, height) > cord.gap(widest, chain.heights[widest]) { widest = at }
  }

  widest
}

// Two games are the same in every field that other modules can read.
spec fn Game.looks_like(self, other: Game) -> Bool {
  @survey == other.survey
    and @read_order == other.read_order
    and @corrections == other.corrections
    and @hints == other.hints
    and @lanterns == other.lanterns
    and @is_lantern_lit == other.is_lantern_lit
    and @is_solved == other.is_solved
}

// The move reads where the two chains differ, or gives a full answer that fits the readings.
spec fn could_tell_apart(move: Move, game: Game, twin: Game) -> Bool {
  match move {
    :lift(at) => game.chain.heights.get(at) != twin.chain.heights.get(at)
    :name(weights) => is_full_and_fits(weights, game.survey)
    :ask_for_hint | :light_lantern => false
  }
}

// After any other move, two games that looked alike still do, whatever their chains. Nothing calls
// this, which is here to be proved.
pub fn keeps_its_secret(edit game: Game, edit twin: Game, move: Move) {
  claim if (old game).looks_like(old twin) and not could_tell_apart(move, old game, old twin) {
    game.looks_like(twin)
  }

  game.play(move)
  twin.play(move)
}
