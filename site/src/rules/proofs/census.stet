// Why the census is exact. `endings` lists the ways to go on from a tip, with no shortcuts. First,
// the list from the left hook has each possible chain just once. Second, a hopeless tip's list is
// empty. Last, the tally holds each list's size and heights.
part of census

// A Tip whose numbers can't overflow.
spec data ExactTip { position: Int, height: Int, slope: Int, weights_left: Int }

spec fn Tip.exact(self) -> ExactTip {
  ExactTip { position: @position, height: @height, slope: @slope, weights_left: @weights_left }
}

spec fn first_tip(survey: Survey) -> ExactTip {
  height = survey.hooks().0
  ExactTip { position: 0, height, slope: -height, weights_left: survey.commission.weight_count }
}

spec fn ExactTip.after(self, bend: Int) -> ExactTip {
  ExactTip {
    position: @position + 1,
    height: @height + @slope + bend,
    slope: @slope + bend,
    weights_left: @weights_left - Int(@position > 0 and bend > 0),
  }
}

spec fn ExactTip.is_allowed(self, survey: Survey) -> Bool {
  0 <= @position <= survey.commission.span and may_pass(@position, @height, survey)
}

spec fn ExactTip.can_bend(self, bend: Int) -> Bool { @position == 0 or bend == 0 or bend >= 2 }

// Each ending is a chain's heights from this tip to the right hook.
spec fn endings(tip: ExactTip, survey: Survey) -> [[Int]] {
  decreases (max(survey.commission.span - tip.position, 0), 1, 0)

  if not tip.is_allowed(survey) { return [] }
  if tip.position == survey.commission.span {
    return if tip.weights_left == 0 { [[tip.height]] } else { [] }
  }

  led_by(tip.height, onward(tip, sharpest_bend(tip.position, survey) + 1, survey))
}

// The endings that begin one step further on, after any bend that's less than `bends`.
spec fn onward(tip: ExactTip, bends: Int, survey: Survey) -> [[Int]] {
  decreases (max(survey.commission.span - tip.position, 0), 0, max(bends, 0))

  if bends <= 0 or tip.position >= survey.commission.span { return [] }
  if not tip.can_bend(bends - 1) { return onward(tip, bends - 1, survey) }
  onward(tip, bends - 1, survey) + endings(tip.after(bends - 1), survey)
}

spec fn led_by(height: Int, rests: [[Int]]) -> [[Int]] {
  claim result.size == rests.size
  claim every i in 0..rests.size { result[i] == [height] + rests[i] }

  if rests.size == 0 { return [] }
  led_by(height, rests[..rests.size - 1]) + [[height] + rests[rests.size - 1]]
}

spec fn is_ending(heights: [Int], tip: ExactTip, survey: Survey) -> Bool {
  decreases heights.size
  claim if result { heights.size == survey.commission.span + 1 - tip.position }

  if not tip.is_allowed(survey) or heights.size == 0 or heights[0] != tip.height { return false }

  if tip.position == survey.commission.span { return heights.size == 1 and tip.weights_left == 0 }

  if heights.size == 1 { return false }
  bend = heights[1] - tip.height - tip.slope
  0 <= bend <= sharpest_bend(tip.position, survey)
    and tip.can_bend(bend)
    and is_ending(heights[1..], tip.after(bend), survey)
}

proof fn each_ending_once(heights: [Int], tip: ExactTip, survey: Survey) {
  decreases (heights.size, 0, 0)
  claim endings(tip, survey).count_of(heights) == Int(is_ending(heights, tip, survey))

  if tip.is_allowed(survey) and tip.position < survey.commission.span {
    bends = sharpest_bend(tip.position, survey) + 1
    count_of_led(heights, tip.height, onward(tip, bends, survey))
    if heights.size > 0 { each_onward_once(heights[1..], tip, bends, survey) }
  }
}

// An ending's first height says which bend led to it.
proof fn each_onward_once(rest: [Int], tip: ExactTip, bends: Int, survey: Survey) {
  require tip.position < survey.commission.span

  spec bend = if rest.size == 0 { -1 } else { rest[0] - tip.height - tip.slope }

  decreases (rest.size, 1, max(bends, 0))

  claim onward(tip, bends, survey).count_of(rest)
    == Int(0 <= bend < bends and tip.can_bend(bend) and is_ending(rest, tip.after(bend), survey))

  if bends > 0 {
    each_onward_once(rest, tip, bends - 1, survey)
    each_ending_once(rest, tip.after(bends - 1), survey)
  }
}

proof fn count_of_led(heights: [Int], first: Int, rests: [[Int]]) {
  claim led_by(first, rests).count_of(heights)
    == if heights.size > 0 and heights[0] == first { rests.count_of(heights[1..]) } else { 0 }

  if rests.size > 0 { count_of_led(heights, first, rests[..rests.size - 1]) }
}

// What `is_possible_chain` asks of a chain, from one position on.
spec fn is_possible_from(heights: [Int], from: Int, weights: Int, survey: Survey) -> Bool {
  require heights.size == survey.commission.span + 1 and 1 <= from <= survey.commission.span

  span = survey.commission.span
  (every at in from..span + 1 { may_pass(at, heights[at], survey) })
    and (every at in from..span { load_at(heights, at) == 0 or 2 <= load_at(heights, at) <= 9 })
    and range_list(from, span).count(at => load_at(heights, at) > 0) == weights
}

spec fn tip_on(heights: [Int], position: Int, weights_left: Int) -> ExactTip {
  require 1 <= position < heights.size

  height = heights[position]
  ExactTip { position, height, slope: height - heights[position - 1], weights_left }
}

proof fn endings_are_possible(heights: [Int], from: Int, weights: Int, survey: Survey) {
  require heights.size == survey.commission.span + 1 and 1 <= from <= survey.commission.span
  decreases survey.commission.span - from
  claim is_ending(heights[from..], tip_on(heights, from, weights), survey)
    == is_possible_from(heights, from, weights, survey)

  span = survey.commission.span
  if from < span {
    load = load_at(heights, from)
    left = weights - Int(load > 0)
    endings_are_possible(heights, from + 1, left, survey)
  }
}

proof fn whole_endings_are_possible(heights: [Int], survey: Survey) {
  claim is_ending(heights, first_tip(survey), survey) == is_possible_chain(heights, survey)

  if heights.size == survey.commission.span + 1 and heights[0] == survey.hooks().0 {
    weights = survey.commission.weight_count
    second = tip_on(heights, 1, weights)
    endings_are_possible(heights, 1, weights, survey)

    // A chain that set off above both hooks could never come down again.
    if is_ending(heights[1..], second, survey) {
      ending_is_in_reach(heights[1..], second, survey)
      prove 0 <= heights[1] <= higher_hook(survey)
    }
  }
}

spec fn ExactTip.shortfall(self, survey: Survey) -> Int {
  survey.hooks().1 - (@height + @slope * (survey.commission.span - @position))
}

spec fn ExactTip.is_in_reach(self, survey: Survey) -> Bool {
  0
    <= 2 * @weights_left
    <= @shortfall(survey)
    <= 9 * @weights_left * (survey.commission.span - @position)
}

proof fn ending_is_in_reach(heights: [Int], tip: ExactTip, survey: Survey) {
  require is_ending(heights, tip, survey) and tip.position > 0
  decreases heights.size
  claim tip.is_in_reach(survey)

  steps = survey.commission.span - tip.position
  if steps > 0 {
    bend = heights[1] - tip.height - tip.slope
    ending_is_in_reach(heights[1..], tip.after(bend), survey)

    // The weight here lifts the chain by its kilograms at each step that's left.
    prove tip.shortfall(survey) == tip.after(bend).shortfall(survey) + bend * steps
    prove bend <= bend * steps <= 9 * steps
  }
}

proof fn nothing_out_of_reach(tip: ExactTip, survey: Survey) {
  claim if tip.position > 0 and not tip.is_in_reach(survey) { endings(tip, survey).size == 0 }

  if tip.position > 0 and endings(tip, survey).size > 0 {
    first = endings(tip, survey)[0]
    each_ending_once(first, tip, survey)
    ending_is_in_reach(first, tip, survey)
  }
}

// Every height of these endings, which begin at `from`, is within its range.
spec fn covers(ranges: [Range?], chains: [[Int]], from: Int) -> Bool {
  every i in 0..chains.size {
    every at in from..from + chains[i].size {
      0 <= at < ranges.size
        and ranges[at] is some(range)
        and range.lowest <= chains[i][at - from] <= range.highest
    }
  }
}

spec fn includes(ranges: [Range?], earlier: [Range?]) -> Bool {
  ranges.size == earlier.size and every at in 0..ranges.size {
    if earlier[at] is some(was) {
      ranges[at] is some(range) and range.lowest <= was.lowest and was.highest <= range.highest
    }
  }
}

// An end of a range has moved only to a height of one of these endings.
spec fn moves_only_to(ranges: [Range?], earlier: [Range?], chains: [[Int]], from: Int) -> Bool {
  ranges.size == earlier.size and every at in 0..ranges.size {
    if ranges[at] is some(range) {
      (earlier[at]?.lowest == range.lowest or any_passes(chains, at - from, range.lowest))
        and (earlier[at]?.highest == range.highest or any_passes(chains, at - from, range.highest))
    }
  }
}

// The ranges have grown just enough to take in these endings.
spec fn is_widened(ranges: [Range?], earlier: [Range?], chains: [[Int]], from: Int) -> Bool {
  includes(ranges, earlier)
    and covers(ranges, chains, from)
    and moves_only_to(ranges, earlier, chains, from)
}

proof fn widened_twice(
  last: [Range?],
  middle: [Range?],
  first: [Range?],
  some_chains: [[Int]],
  more: [[Int]],
  from: Int,
) {
  require is_widened(middle, first, some_chains, from) and is_widened(last, middle, more, from)
  claim is_widened(last, first, some_chains + more, from)
}

proof fn widened_at_tip(
  last: [Range?],
  middle: [Range?],
  first: [Range?],
  rests: [[Int]],
  tip: ExactTip,
) {
  require rests.size > 0 and is_widened(middle, first, rests, tip.position + 1)
  require is_widened(last, middle, [[tip.height]], tip.position)
  claim is_widened(last, first, led_by(tip.height, rests), tip.position)
}

// This undoes Tip.row.
spec fn tip_in(row: Int, height: Int) -> ExactTip {
  ExactTip {
    position: row.floor_div(10).floor_mod(100),
    height,
    slope: row.floor_div(1000),
    weights_left: row.floor_mod(10),
  }
}

spec fn is_tallied(tip: ExactTip, count: Int, ranges: [Range?], survey: Survey) -> Bool {
  count == endings(tip, survey).size and covers(ranges, endings(tip, survey), tip.position)
}
