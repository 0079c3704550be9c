// Counts the chains that are still possible. It works from a Survey alone, so all that it finds
// follows from the hooks and the readings.
import ./chain { Kilograms, heaviest, lightest }
import ./survey { Survey }

pub data Range { lowest: Int, highest: Int }

// `ranges` has the possible chains' heights at each position. It's empty if only one chain is
// possible, since it would then spell that chain out.
pub data Census { count: Int, ranges: List<Range> }

pub fn Census.new(survey: Survey) -> Census {
  var tally = Tally(survey)
  count = tally.count_from(left_hook(survey), survey)
  if count <= 1 { return Census { count, ranges: [] } }
  Census { count, ranges: tally.ranges.map(range => range else panic("a chain has no gaps")) }
}

// The end of a chain that's been followed from the left hook, and the slope at which it arrived.
// How the chain can go on depends on nothing else, so the Cathedral's billions of chains come down
// to about 100,000 tips.
data Tip { position: Int, height: Int, slope: Int, weights_left: Int }

// The chain can't leave the hook more steeply than this, which takes it straight to the floor.
fn left_hook(survey: Survey) -> Tip {
  height = survey.hooks().0
  Tip { position: 0, height, slope: -height, weights_left: survey.commission.weight_count }
}

fn higher_hook(survey: Survey) -> Int { max(survey.hooks().0, survey.hooks().1) }

// A bend is what's added to the slope. Between the hooks, that's the weight that hangs there. The
// left hook needs no weight, and can aim the chain at any height up to the higher hook's.
fn sharpest_bend(position: Int, survey: Survey) -> Int {
  if position == 0 { higher_hook(survey) } else { heaviest }
}

fn Tip.after(self, bend: Int) -> Tip {
  Tip {
    position: @position + 1,
    height: @height + @slope + bend,
    slope: @slope + bend,
    weights_left: @weights_left - Int(@position > 0 and bend > 0),
  }
}

// Tips that differ only in height share a row of the tally. In a browser, that's much faster than
// a Map of whole tips.
fn Tip.row(self) -> Int {
  require 0 <= @position < 100 and 0 <= @weights_left < 10

  (@slope * 100 + @position) * 10 + @weights_left
}

// How many chains go on from each tip that's been tried, and the heights that they've reached.
type Tally { rows: Map<Int, List<Int?>>, ranges: List<Range?> }

fn Tally.new(survey: Survey) -> Tally {
  Tally { rows: Map(), ranges: List<Range?>.filled(survey.heights.size, none) }
}

// The number of ways to get from this tip to the right hook.
fn Tally.count_from(edit self, tip: Tip, survey: Survey) -> Int {
  if is_hopeless(tip, survey) { return 0 }
  row = tip.row()
  if @rows.get(row) is some(counts) and counts[tip.height] is some(known) { return known }

  count = if tip.position == survey.commission.span { 1 } else { @count_after(tip, survey) }
  if count > 0 { @widen(tip.position, tip.height) }
  if not @rows.has(row) {
    @rows[row] = List<Int?>.filled(higher_hook(survey) + 1, none)
  }

  @rows[row][tip.height] = count
  count
}

fn Tally.count_after(edit self, tip: Tip, survey: Survey) -> Int {
  var count = 0
  for bend in 0..sharpest_bend(tip.position, survey) + 1 {
    if tip.position > 0 and 0 < bend < lightest { continue }
    count += @count_from(tip.after(bend), survey)
  }

  count
}

fn Tally.widen(edit self, position: Int, height: Int) {
  range = @ranges[position] else Range { lowest: height, highest: height }
  @ranges[position] = Range {
    lowest: min(range.lowest, height),
    highest: max(range.highest, height),
  }
}

fn is_hopeless(tip: Tip, survey: Survey) -> Bool {
  if tip.height < 0 or tip.weights_left < 0 { return true }
  if survey.heights[tip.position] is some(known) and known != tip.height { return true }
  if tip.position == 0 { return false }

  // Going straight on, the chain would pass this far under the right hook. Each weight that's left
  // makes up its kilograms at every later step.
  steps = survey.commission.span - tip.position
  shortfall = survey.hooks().1 - (tip.height + tip.slope * steps)
  not lightest * tip.weights_left <= shortfall <= heaviest * tip.weights_left * steps
}

// The weights of the first possible chain that doesn't have these, comparing weights from the left,
// each by position and then kilograms.
pub fn first_rival(weights: [Kilograms], survey: Survey) -> List<Kilograms>? {
  var tally = Tally(survey)
  for rank in 0..tally.count_from(left_hook(survey), survey) {
    candidate = tally.weights_ranked(rank, survey)
    if candidate != weights { return candidate }
  }

  none
}

// A chain that has nothing at a position has its next weight further right, and so comes last.
const in_rank_order: List<Kilograms> = [2, 3, 4, 5, 6, 7, 8, 9, 0]

// The weights of the possible chain that has `rank` others before it.
fn Tally.weights_ranked(edit self, rank: Int, survey: Survey) -> List<Kilograms> {
  // The first slope depends on all of the weights, so every one is followed side by side.
  var tips = List.filled_by(sharpest_bend(0, survey) + 1, bend => left_hook(survey).after(bend))
  var weights = List<Kilograms>.filled(survey.heights.size, 0), to_skip = rank
  for position in 1..survey.commission.span {
    tips.retain(tip => not is_hopeless(tip, survey))
    for weight in in_rank_order {
      onward = tips.map(tip => tip.after(weight))
      count = onward.sum(tip => @count_from(tip, survey))
      if to_skip < count {
        weights[position] = weight
        tips = onward
        break
      }

      to_skip -= count
    }
  }

  weights
}
