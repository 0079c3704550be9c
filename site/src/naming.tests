import test_tabs { css }
import ./app
import ./player {
  caption, click_at, drag_line, hang, open_footbridge, pull_tassels, solve_footbridge, weights,
  x_of, y_of,
}

with test_tabs

test "a weight hangs from the corner that was clicked, and can be swapped or taken off" {
  tab = open_footbridge()
  pull_tassels(tab, [2, 7, 9])
  drag_line(tab, (0.0, 40.0), (2.0, 30.0))
  drag_line(tab, (7.0, 17.0), (9.0, 15.0))
  click_at(tab, 4.0, 20.0)
  expect caption(tab).starts_with("Two lines meet at 4, with slopes of −5 and −1.")
  tab.click("Hang 7 kg")
  tab.click("Hang 4 kg")
  expect weights(tab) == ["4 kg at 4"] and tab.is_visible("1 of 2 hung")
  expect tab.attribute(css(".guess", text: "4"), "transform") == "translate(290)"
  expect tab.attribute(css(".hoist"), "style") == "translate: 0px 295px;"
  tab.click("Hang 4 kg")
  expect weights(tab).is_empty()
}

test "weights can't be named while there are too few, too many, or their cord misses a pin" {
  tab = open_footbridge()
  pull_tassels(tab, [8])
  hang(tab, 4, 4)
  expect tab.is_disabled("Name the weights") and tab.count(css(".cord")) == 0

  // Each of these sags the middle by 4 * 4 * 8 / 16, from 39 cm to 23, but the chain is at 16.
  hang(tab, 4, 12)
  expect caption(tab) == "With these weights, your cord misses the reading at 8."
  expect tab.attribute(css(".miss"), "d") == "M 500.0,337.0 L 500.0,263.5"
  expect tab.is_disabled("Name the weights")

  hang(tab, 6, 11)
  expect caption(tab) == "This chain carries only 2 weights, and you’ve hung 3."
  expect tab.is_disabled("Name the weights")
  tab.click("Take off the 4 kg at 12")
  expect tab.is_enabled("Name the weights") and tab.count(css(".cord.fits")) == 1
  heights = [40, 35, 30, 25, 20, 19, 18, 17, 16, 15, 14, 13, 18, 23, 28, 33, 38]
  places =
    List.filled_by(17, at => "{x_of(F64(at)).to_fixed(1)},{y_of(F64(heights[at])).to_fixed(1)}")
  expect tab.attribute(css(".cord"), "points") == places.join(" ")
}

test "a wrong answer that fits the readings earns one that it doesn't fit" {
  tab = open_footbridge()
  pull_tassels(tab, [1, 15])

  // These share the chain's first and last stretches, but sag to 5 cm at 7, where it's at 17.
  hang(tab, 6, 7)
  hang(tab, 4, 10)
  tab.double_click("Name the weights")
  expect caption(tab).starts_with("Not quite. The architect lifts the curtain at 7,")
  expect tab.texts(css(".pin")) == ["40", "35", "17", "33", "38"]
  expect tab.is_disabled("Name the weights")
}

test "the chain is drawn only once it's named, and its arch has a pinnacle for each weight" {
  tab = open_footbridge()
  expect tab.count(css(".links, .stone")) == 0
  solve_footbridge(tab)
  expect tab.attribute(css(".open-links"), "points")
    == "80.0,85.0 290.0,295.0 657.5,368.5 920.0,106.0"

  // The kink at 11 hung 283.5 below the left hook, and stands as far above the left pier.
  expect tab.count(css(".pier[transform='translate(80.0,480.0)']")) == 1
  expect tab.attribute(css(".medallion", text: "6"), "transform") == "translate(657.5,196.5)"
  expect tab.count(css("[transform='translate(657.5,196.5)'] .course")) == 6
  expect tab.count(css(".pinnacle")) == 2
}

test "in the end the curtain is gone, and the chain has turned over to lie inside the stones" {
  tab = open_footbridge()
  tab.set_reduced_motion(true)
  expect tab.is_visible(css(".tassel"))
  solve_footbridge(tab)
  expect not tab.is_visible(css(".tassel"))
  crown = tab.bounding_box(css(".medallion", text: "6"))
  expect crown.y < tab.bounding_box(css(".links")).y < crown.y + crown.height
}
