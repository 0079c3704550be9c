import random
import test_tabs { css, open_tab }
import ./app
import ./player {
  caption, click_at, cost, drag_line, hang, name_by_keys, name_footbridge_by_mouse, open_footbridge,
  open_fourth_footbridge, press_at, pull_tassels, read_by_keys, reward, store_game, verdict,
  weights, x_of, y_of,
}
import ./rules/commission { Commission }
import ./rules/game { Game, Move }
import ./rules/journal { Attempt }
import ./rules/puzzle { Puzzle }
import ./rules/sketch { Sketch }
import ./rules/survey { Survey }

with test_tabs

test "a weight hangs from the corner that was clicked, and can be swapped or taken off" {
  tab = open_footbridge()
  pull_tassels(tab, [2, 7, 9])
  drag_line(tab, (0.0, 40.0), (2.0, 30.0))
  drag_line(tab, (7.0, 17.0), (9.0, 15.0))
  click_at(tab, 4.0, 20.0)
  expect caption(tab).starts_with("Two lines meet at 4, with slopes of −5 and −1.")
  tab.click("Hang 7 kg")
  tab.click("Hang 4 kg")
  expect weights(tab) == ["4 kg at 4"] and tab.is_visible("1 of 2 hung")
  expect tab.attribute(css(".guess", text: "4"), "transform") == "translate(290)"
  expect tab.attribute(css(".hoist"), "style") == "translate: 0px 295px;"
  tab.click("Hang 4 kg")
  expect weights(tab).is_empty()
}

test "weights can't be named while there are too few, too many, or their cord misses a pin" {
  tab = open_footbridge()
  pull_tassels(tab, [8])
  hang(tab, 4, 4)
  expect tab.is_disabled("Name the weights") and tab.count(css(".cord")) == 0

  // Each of these sags the middle by 4 * 4 * 8 / 16, from 39 cm to 23, but the chain is at 16.
  hang(tab, 4, 12)
  expect caption(tab) == "With these weights, your cord misses the reading at 8."
  expect tab.attribute(css(".miss"), "d") == "M 500.0,337.0 L 500.0,263.5"
  expect tab.is_disabled("Name the weights")

  hang(tab, 6, 11)
  expect caption(tab) == "This chain carries only 2 weights, and you’ve hung 3."
  expect tab.is_disabled("Name the weights")
  tab.click("Take off the 4 kg at 12")
  expect tab.is_enabled("Name the weights") and tab.count(css(".cord.fits")) == 1
  heights = [40, 35, 30, 25, 20, 19, 18, 17, 16, 15, 14, 13, 18, 23, 28, 33, 38]
  places =
    List.filled_by(17, at => "{x_of(F64(at)).to_fixed(1)},{y_of(F64(heights[at])).to_fixed(1)}")
  expect tab.attribute(css(".cord"), "points") == places.join(" ")
}

test "a wrong answer that fits the readings earns one that it doesn't fit" {
  tab = open_footbridge()
  pull_tassels(tab, [1, 15])

  // These share the chain's first and last stretches, but sag to 5 cm at 7, where it's at 17.
  hang(tab, 6, 7)
  hang(tab, 4, 10)
  tab.double_click("Name the weights")
  expect caption(tab).starts_with("Not quite. The architect lifts the curtain at 7,")
  expect tab.texts(css(".pin")) == ["40", "35", "17", "33", "38"]
  expect tab.is_disabled("Name the weights")
}

test "the chain is drawn only once it's named, and its arch has a pinnacle for each weight" {
  tab = open_footbridge()
  expect tab.count(css(".links, .stone")) == 0
  name_footbridge_by_mouse(tab)
  expect tab.attribute(css(".open-links"), "points")
    == "80.0,85.0 290.0,295.0 657.5,368.5 920.0,106.0"

  // The kink at 11 hung 283.5 below the left hook, and stands as far above the left pier.
  expect tab.count(css(".pier[transform='translate(80.0,480.0)']")) == 1
  expect tab.attribute(css(".medallion", text: "6"), "transform") == "translate(657.5,196.5)"
  expect tab.count(css("[transform='translate(657.5,196.5)'] .course")) == 6
  expect tab.count(css(".pinnacle")) == 2
}

test "in the end the curtain is gone, and the chain has turned over to lie inside the stones" {
  tab = open_footbridge()
  tab.set_reduced_motion(true)
  expect tab.is_visible(css(".tassel"))
  name_footbridge_by_mouse(tab)
  expect not tab.is_visible(css(".tassel"))
  crown = tab.bounding_box(css(".medallion", text: "6"))
  expect crown.y < tab.bounding_box(css(".links")).y < crown.y + crown.height
}

const fits_but = "Your cord passes through every pin, but "
const not_whole = fits_but + "its slopes aren’t whole, so these weights can’t be named."
const too_low = fits_but + "it dips below 0 cm, so these weights can’t be named."

test "when the lantern says that one chain is possible, no other answer can be named" {
  set_time_limit(120s)
  tab = open_tab("/?arch=gate&chain=1")
  name_by_keys(tab, [(8, 6)])
  tab.visit("/?arch=gate&chain=4")
  read_by_keys(tab, [6])
  tab.press("c")
  press_at(tab, 7, "8")
  expect tab.is_visible("Position 6, 8 cm") and caption(tab) == not_whole
  expect tab.is_disabled("Name the weights") and cost(tab) == 2
  tab.press("backspace")
  name_by_keys(tab, [(8, 5)])
  expect verdict(tab).starts_with("Proved") and cost(tab) == 2
  expect reward(tab) == "★★★ Level with par"
  expect tab.count(css(".curtain-call .seal")) == 0
}

test "a cord that dips below the floor can't be named, and slopes that aren't whole come first" {
  (second, said) = each((12, too_low), (8, not_whole))
  tab = open_fourth_footbridge()
  for position in [6, second] { press_at(tab, position, "9") }
  expect caption(tab) == said and tab.is_disabled("Name the weights") and cost(tab) == 0
}

test "a possible chain can be named with nothing read, and costs 2 if it's wrong" {
  tab = open_fourth_footbridge()
  name_by_keys(tab, [(4, 4), (6, 11)])
  expect caption(tab).starts_with("Not quite. The architect lifts the curtain at 11,")
  expect tab.is_visible("Position 11, 23 cm") and cost(tab) == 2
}

type Standing = misses_a_pin | slopes_not_whole | under_the_floor | too_light | possible

// The slow model balances the weights by their moments, and goes by README.md's possible chain.
fn standing_of(sketch: Sketch, survey: Survey) -> Standing {
  span = survey.commission.span
  (left, right) = survey.hooks()
  scaled = List.filled_by(span + 1, at => {
    sag = sketch.guesses.sum(it => it.weight * min(at, it.position) * (span - max(at, it.position)))
    left * (span - at) + right * at - sag
  })

  if survey.points().any(pin => scaled[pin.position] != pin.height * span) { return :misses_a_pin }
  if scaled.any(height => height % span != 0) { return :slopes_not_whole }
  if scaled.any(height => height < 0) { return :under_the_floor }
  if sketch.guesses.any(guess => guess.weight < 2) { :too_light } else { :possible }
}

// Only a save that's been edited by hand can have a weight of 1 kg.
test "an answer is invited, and can be named, just when it's a possible chain" {
  set_time_limit(240s)
  commission = each(Commission.footbridge, Commission.cloister, Commission.cathedral)
  var rng = random.new(3), seen = List<Standing>()
  tab = open_tab("/?arch={commission.name}&chain=4")
  puzzle = Puzzle { commission, number: 4 }
  start = Game(puzzle.chain())
  for _ in 0..20_000 {
    var sketch = Sketch {}
    while sketch.guesses.size < commission.weight_count {
      sketch.hang(rng.between(1, commission.span - 1), rng.between(1, 9))
    }

    moves = List.filled_by(rng.below(2), _ => Move.lift(rng.between(1, commission.span - 1)))
    standing = standing_of(sketch, start.replay(moves).survey)
    if seen.count(it => it == standing) == 5 { continue }
    seen.push(standing)
    store_game(tab, Attempt { puzzle, moves, sketch })
    expect tab.is_enabled("Name the weights") == (standing == :possible)
    expect caption(tab).contains(match standing {
      :misses_a_pin => "your cord misses"
      :slopes_not_whole => not_whole
      :under_the_floor => too_low
      :too_light => "no weight is under 2 kg"
      :possible => "Name them if you’re sure."
    })
  }

  expect Standing.all.all(standing => seen.has(standing))
}
