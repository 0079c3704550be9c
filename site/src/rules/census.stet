// Counts the chains that are still possible. It works from a Survey alone, so all that it finds
// follows from the hooks and the readings.
import ./chain { Chain, Kilograms, heaviest, lightest }
import ./survey { Survey, could_be }

part proofs/census

// The weight that a chain with these heights holds in balance at a position.
pub spec fn load_at(heights: [Int], at: Int) -> Int {
  if 0 < at < heights.size - 1 { heights[at - 1] - 2 * heights[at] + heights[at + 1] } else { 0 }
}

// The height isn't under the floor, and doesn't miss a hook or a reading.
spec fn may_pass(at: Int, height: Int, survey: Survey) -> Bool {
  require 0 <= at <= survey.commission.span

  height >= 0 and if survey.heights[at] is some(known) { height == known } else { true }
}

// A chain is given by its whole height at each position, so its slopes are whole too.
pub spec fn is_possible_chain(heights: [Int], survey: Survey) -> Bool {
  span = survey.commission.span
  heights.size == span + 1
    and (every at in 0..span + 1 { may_pass(at, heights[at], survey) })
    and (every at in 1..span { load_at(heights, at) == 0 or 2 <= load_at(heights, at) <= 9 })
    and range_list(1, span).count(at => load_at(heights, at) > 0) == survey.commission.weight_count
}

pub spec fn possible_chains(survey: Survey) -> [[Int]] { endings(first_tip(survey), survey) }

// That list has every possible chain just once, and nothing else.
pub proof fn lists_each_once(heights: [Int], survey: Survey) {
  claim possible_chains(survey).count_of(heights) == Int(is_possible_chain(heights, survey))

  each_ending_once(heights, first_tip(survey), survey)
  whole_endings_are_possible(heights, survey)
}

// Heights that hold up these weights are loaded at as many positions as there are weights.
pub proof fn counts_agree(heights: [Int], weights: [Kilograms], end: Int) {
  require 1 <= end < weights.size and weights[0] == 0
  require every at in 1..end { load_at(heights, at) == weights[at] }
  claim range_list(1, end).count(at => load_at(heights, at) > 0)
    == weights[..end].count(weight => weight > 0)

  if end > 1 { counts_agree(heights, weights, end - 1) }
}

pub proof fn counts_the_hidden_chain(chain: Chain, survey: Survey) {
  require could_be(chain, survey) and chain.clears_the_floor()
  claim is_possible_chain(chain.heights, survey) and possible_chains(survey).has(chain.heights)

  counts_agree(chain.heights, chain.weights, chain.commission.span)
  lists_each_once(chain.heights, survey)
}

spec fn any_passes(chains: [[Int]], at: Int, height: Int) -> Bool {
  any i in 0..chains.size { 0 <= at < chains[i].size and chains[i][at] == height }
}

pub data Range { lowest: Int, highest: Int }

// `bounds` has the possible chains' heights at each position. It's private, since it spells the
// chain out if only one is possible.
pub type Census { pub readonly count: Int, bounds: List<Range> }

pub fn Census.new(survey: Survey) -> Census {
  spec chains = possible_chains(survey)
  claim result.count == chains.size
  claim result.bounds.size == if chains.size > 0 { survey.commission.span + 1 } else { 0 }

  // A possible chain reaches each end of each range, and none goes outside it.
  claim every at, range in result.bounds {
    any_passes(chains, at, range.lowest)
      and any_passes(chains, at, range.highest)
      and every heights in chains {
        if at < heights.size { range.lowest <= heights[at] <= range.highest }
      }
  }

  var tally = Tally(survey)
  count = tally.count_from(left_hook(survey))
  if count == 0 { return Census { count, bounds: [] } }
  Census { count, bounds: tally.ranges.map(range => range else panic("a chain has no gaps")) }
}

// The ranges that may be shown.
pub fn Census.ranges(self) -> List<Range> {
  claim if @count > 1 { result == @bounds } else { result.is_empty() }

  if @count > 1 { @bounds } else { [] }
}

// The end of a chain that's been followed from the left hook, and the slope at which it arrived.
// How the chain can go on depends on nothing else, so the Cathedral's billions of chains come down
// to about 100,000 tips.
data Tip { position: Int, height: Int, slope: Int, weights_left: Int }

// The chain can't leave the hook more steeply than this, which takes it straight to the floor.
fn left_hook(survey: Survey) -> Tip {
  height = survey.hooks().0
  Tip { position: 0, height, slope: -height, weights_left: survey.commission.weight_count }
}

fn higher_hook(survey: Survey) -> Int { max(survey.hooks().0, survey.hooks().1) }

// A bend is what's added to the slope. Between the hooks, that's the weight that hangs there. The
// left hook needs no weight, and can aim the chain at any height up to the higher hook's.
fn sharpest_bend(position: Int, survey: Survey) -> Int {
  if position == 0 { higher_hook(survey) } else { heaviest }
}

fn Tip.after(self, bend: Int) -> Tip {
  Tip {
    position: @position + 1,
    height: @height + @slope + bend,
    slope: @slope + bend,
    weights_left: @weights_left - Int(@position > 0 and bend > 0),
  }
}

// Tips that differ only in height share a row of the tally. In a browser, that's much faster than
// a Map of whole tips.
fn Tip.row(self) -> Int {
  require 0 <= @position < 100 and 0 <= @weights_left < 10
  claim tip_in(result, @height) == @exact()

  (@slope * 100 + @position) * 10 + @weights_left
}

// How many chains go on from each tip that's been tried, and the heights that they've reached.
type Tally { survey: Survey, rows: Map<Int, List<Int?>>, ranges: List<Range?> }
  claim every row, counts in @rows {
    every height, known in counts {
      if known is some(count) { is_tallied(tip_in(row, height), count, @ranges, @survey) }
    }
  }

fn Tally.new(survey: Survey) -> Tally {
  Tally { survey, rows: Map(), ranges: List<Range?>.filled(survey.heights.size, none) }
}

// The number of ways to get from this tip to the right hook.
fn Tally.count_from(edit self, tip: Tip) -> Int {
  claim @survey == old @survey and result == endings(tip.exact(), @survey).size
  claim is_widened(@ranges, old @ranges, endings(tip.exact(), @survey), tip.position)

  if is_hopeless(tip, @survey) { return 0 }
  if @rows.get(tip.row()) is some(counts) and counts[tip.height] is some(known) { return known }
  count = if tip.position == @survey.commission.span { 1 } else { @count_after(tip) }
  spec middle = @ranges
  if count > 0 { @widen(tip.position, tip.height) }
  proof if count > 0 and tip.position < @survey.commission.span {
    rests = onward(tip.exact(), sharpest_bend(tip.position, @survey) + 1, @survey)
    widened_at_tip(@ranges, middle, old @ranges, rests, tip.exact())
  }

  @record(tip, count)
  count
}

fn Tally.count_after(edit self, tip: Tip) -> Int {
  proved require 0 <= tip.position < @survey.commission.span

  spec rests = onward(tip.exact(), sharpest_bend(tip.position, old @survey) + 1, old @survey)
  claim @survey == old @survey and result == rests.size
  claim is_widened(@ranges, old @ranges, rests, tip.position + 1)

  var count = 0
  for bend in 0..sharpest_bend(tip.position, @survey) + 1 {
    invariant @survey == old @survey and count == onward(tip.exact(), bend, @survey).size

    // The ranges have taken in the chains that go on by the gentler bends, and no others.
    invariant is_widened(@ranges, old @ranges, onward(tip.exact(), bend, @survey), tip.position + 1)

    if tip.position > 0 and 0 < bend < lightest { continue }
    spec (middle, done) = (@ranges, onward(tip.exact(), bend, @survey))
    count += @count_from(tip.after(bend))
    proof widened_twice(
      @ranges,
      middle,
      old @ranges,
      done,
      endings(tip.exact().after(bend), @survey),
      tip.position + 1,
    )
  }

  count
}

fn Tally.record(edit self, tip: Tip, count: Int) {
  proved require is_tallied(tip.exact(), count, @ranges, @survey)
  claim @survey == old @survey and @ranges == old @ranges

  row = tip.row()
  if not @rows.has(row) {
    @rows[row] = List<Int?>.filled(higher_hook(@survey) + 1, none)
  }

  @rows[row][tip.height] = count
}

fn Tally.widen(edit self, position: Int, height: Int) {
  claim @survey == old @survey and is_widened(@ranges, old @ranges, [[height]], position)

  range = @ranges[position] else Range { lowest: height, highest: height }
  @ranges[position] = Range {
    lowest: min(range.lowest, height),
    highest: max(range.highest, height),
  }
}

fn is_hopeless(tip: Tip, survey: Survey) -> Bool {
  claim if result { endings(tip.exact(), survey).size == 0 } else { tip.exact().is_allowed(survey) }
  claim if not result and tip.position == survey.commission.span { tip.weights_left == 0 }

  proof nothing_out_of_reach(tip.exact(), survey)
  if tip.height < 0 { return true }
  if survey.heights[tip.position] is some(known) and known != tip.height { return true }
  if tip.position == 0 { return false }
  if tip.weights_left < 0 { return true }

  // Going straight on, the chain would pass this far under the right hook. Each weight that's left
  // makes up its kilograms at every later step.
  steps = survey.commission.span - tip.position
  shortfall = survey.hooks().1 - (tip.height + tip.slope * steps)
  not lightest * tip.weights_left <= shortfall <= heaviest * tip.weights_left * steps
}

// The weights of the first possible chain that doesn't have these, comparing weights from the left,
// each by position and then kilograms.
pub fn first_rival(weights: [Kilograms], survey: Survey) -> List<Kilograms>? {
  var tally = Tally(survey)
  for rank in 0..tally.count_from(left_hook(survey)) {
    candidate = tally.weights_ranked(rank)
    if candidate != weights { return candidate }
  }

  none
}

// A chain that has nothing at a position has its next weight further right, and so comes last.
const in_rank_order: List<Kilograms> = [2, 3, 4, 5, 6, 7, 8, 9, 0]

// The weights of the possible chain that has `rank` others before it.
fn Tally.weights_ranked(edit self, rank: Int) -> List<Kilograms> {
  // The first slope depends on all of the weights, so every one is followed side by side.
  var tips = List.filled_by(sharpest_bend(0, @survey) + 1, bend => left_hook(@survey).after(bend))
  var weights = List<Kilograms>.filled(@survey.heights.size, 0), to_skip = rank
  for position in 1..@survey.commission.span {
    tips.retain(tip => not is_hopeless(tip, @survey))
    for weight in in_rank_order {
      onward = tips.map(tip => tip.after(weight))
      count = onward.sum(tip => @count_from(tip))
      if to_skip < count {
        weights[position] = weight
        tips = onward
        break
      }

      to_skip -= count
    }
  }

  weights
}
