// The paid hints, and the first Gate's free lesson.
import test_tabs { css, open_tab }
import ./app
import ./player {
  caption, cost, diamonds, drag_line, hang, open_footbridge, press_at, pull_tassels, read_by_keys,
  reward, rule_both_ends, score,
}

with test_tabs

test "a newcomer who does as the captions say builds the gate in par" {
  tab = open_tab("/")
  expect caption(tab).contains("Lift the curtain at tassel 1 ")
  tab.click("Lift here")
  expect caption(tab).starts_with("The chain must be straight from 0 to 1.")
  for pin in ["80.0,85.0", "150.0,155.0"] {
    expect tab.count(css(".beacon[transform='translate({pin})']")) == 1
  }

  tab.click("Position 0, 30 cm")
  tab.click("Position 1, 25 cm")
  expect caption(tab).contains("Lift the curtain at tassel 11 ")
  expect tab.attribute(css(".beacon"), "transform") == "translate(850.0,526.0)"
  for _ in 1..11 { tab.click("Move right") }
  tab.click("Lift here")
  tab.click("Position 11, 23 cm")
  tab.click("Position 12, 26 cm")
  expect caption(tab).starts_with("At 5 the slope goes from −5 to +3")
  expect caption(tab).contains("drag the 8 kg weight")
  for _ in 5..11 { tab.click("Move left") }
  tab.click("Hang 8 kg")
  tab.click("Name the weights")
  expect reward(tab) == "★★★ Level with par"

  tab.click("New chain")
  expect tab.count(css(".beacon")) == 0 and tab.is_enabled("Hint (+1)")
}

test "a hint costs one, and lasts until the next reading" {
  tab = open_footbridge()
  pull_tassels(tab, [1])
  tab.double_click("Hint (+1)")
  expect score(tab) == ["Cost 2 Par 4", "1 reading + 1 hint"]
  drag_line(tab, (0.0, 40.0), (1.0, 35.0))
  expect caption(tab).contains("tassel 15")
  pull_tassels(tab, [15])
  expect tab.count(css(".beacon")) == 0
}

test "the hints find the corner that the chain cuts, and a weight where it's straight" {
  tab = open_footbridge()
  pull_tassels(tab, [1, 15])
  drag_line(tab, (0.0, 40.0), (1.0, 35.0))
  drag_line(tab, (15.0, 33.0), (16.0, 38.0))

  // The lines 40 - 5x and 5x - 42 cross at 8.2.
  tab.click("Hint (+1)")
  expect caption(tab).starts_with("Two stretches’ lines cross near 8,")
  pull_tassels(tab, [8])
  tab.click("Hint (+1)")
  expect caption(tab).starts_with("The chain cuts the corner,") and caption(tab).contains(" at 9 ")
  pull_tassels(tab, [9])
  tab.click("Hint (+1)")
  expect caption(tab).starts_with("The chain must be straight from 8 to 9.")
  drag_line(tab, (8.0, 16.0), (9.0, 15.0))
  hang(tab, 9, 8)
  expect caption(tab).starts_with("The chain is straight at 8,")
  tab.click("Take off the 9 kg at 8")
  expect caption(tab).starts_with("At 4 the slope goes from −5 to −1,")
  expect tab.attribute(css(".beacon"), "transform") == "translate(290.0,295.0)"
}

test "a hint doubts a diamond, but says that the chain cuts a corner that's crossed out" {
  set_time_limit(120s)
  tab = rule_both_ends([])
  tab.click("Hint (+1)")
  expect diamonds(tab) == [(5, 5)]
  expect caption(tab)
    == "Two stretches’ lines cross near 5, but the chain may cut that corner. "
      + "Lift the curtain at 5 to see."

  read_by_keys(tab, [8])
  press_at(tab, 5, "escape")
  expect caption(tab) == "Two lines meet at 5, but the chain passes above the cross at 5 cm."
  tab.click("Hint (+1)")
  expect caption(tab)
    == "Two stretches’ lines cross at 5, but the chain cuts that corner. "
      + "Lift the curtain at 5 to see by how much."

  expect cost(tab) == 5
}
