// Short visits, each played from an empty browser, that go through several rules at once.
import test_tabs { css, open_tab }
import ./app
import ./player {
  caption, cathedral_answer, click_at, cost, diamonds, drag_line, look_to_the_end, name_by_keys,
  open_and_win_footbridge, open_cathedral, open_footbridge, open_fourth_footbridge, press_at,
  pull_tassels, read_by_keys, reward, rule_by_keys, slopes, verdict,
}

with test_tabs

test "README.md's worked game runs as it's shown" {
  set_time_limit(120s)
  tab = open_footbridge()
  expect tab.texts(css(".pin")) == ["40", "38"]
  pull_tassels(tab, [1, 15, 8, 9])
  expect tab.texts(css(".heights li"))
    == ["at 0 40", "at 1 35", "at 8 16", "at 9 15", "at 15 33", "at 16 38"]
  drag_line(tab, (0.0, 40.0), (1.0, 35.0))
  drag_line(tab, (8.0, 16.0), (9.0, 15.0))
  drag_line(tab, (15.0, 33.0), (16.0, 38.0))
  expect slopes(tab) == ["−5", "−1", "+5"] and diamonds(tab) == [(4, 20), (11, 13)]
  click_at(tab, 4.0, 20.0)
  expect caption(tab).starts_with("Two lines meet at 4, with slopes of −5 and −1.")
  tab.click("Hang 4 kg")
  click_at(tab, 11.0, 13.0)
  expect caption(tab).starts_with("Two lines meet at 11, with slopes of −1 and +5.")
  tab.click("Hang 6 kg")
  expect tab.count(css(".cord.fits")) == 1
  tab.click("Name the weights")
  expect verdict(tab) == "Proved: no other chain was possible." and cost(tab) == 4
  expect reward(tab) == "★★★ Level with par" and tab.count(css(".seal")) == 0
  expect tab.count(css(".pinnacle")) == 2
}

test "the lesson keeps the caption from a cord that can't be named, and doesn't forfeit the seal" {
  tab = open_tab("/")
  expect tab.address() == "/?arch=gate&chain=4"
  read_by_keys(tab, [6])
  press_at(tab, 7, "8")
  expect tab.is_disabled("Name the weights")
  expect caption(tab).ends_with("Lift the curtain at tassel 1 to see its height.")
  tab.press("backspace")
  name_by_keys(tab, [(8, 5)])
  expect verdict(tab).starts_with("Proved") and cost(tab) == 1
  expect reward(tab) == "★★★ 1 under par, with the architect’s seal"
  expect tab.is_visible("Gate, 3 of 3 stars, with the architect’s seal")
}

test "a cord that misses several readings has each one marked, and costs nothing" {
  tab = open_footbridge()
  read_by_keys(tab, [1, 15, 8])
  for position in [4, 12] { press_at(tab, position, "4") }
  expect caption(tab) == "With these weights, your cord misses 3 of your readings."
  expect tab.count(css(".miss")) == 3 and tab.is_disabled("Name the weights") and cost(tab) == 3
}

test "the news of a wrong answer outlasts a lantern and a reload, but not a change of weights" {
  tab = open_fourth_footbridge()
  name_by_keys(tab, [(4, 4), (6, 11)])
  tab.click("Lantern (+1)")
  for _ in 0..2 {
    expect tab.is_visible("49 possible chains") and cost(tab) == 3
    expect caption(tab).starts_with("Not quite. The architect lifts the curtain at 11,")
    tab.reload()
  }

  tab.click("Take off the 6 kg at 11")
  expect caption(tab).starts_with("The chain behind this curtain carries 2 weights.")
  expect tab.is_visible("49 possible chains")
}

test "a line whose slope isn't whole is in the notebook, but not among a diamond's slopes" {
  set_time_limit(120s)
  tab = open_fourth_footbridge()
  read_by_keys(tab, [8, 9, 15])
  rule_by_keys(tab, [(8, 9), (15, 16), (0, 9)])
  expect slopes(tab) == ["+1", "+3", "−2.56"] and diamonds(tab) == [(9, 17)]
  press_at(tab, 9, "escape")
  expect caption(tab).starts_with("Two lines meet at 9, with slopes of +1 and +3.")
}

test "eight readings in a row can leave a rival, and the look back marks those that were wasted" {
  set_time_limit(120s)
  tab = open_and_win_footbridge([1, 2, 3, 4, 5, 6, 7, 8])
  expect verdict(tab) == "Lucky: 1 other chain was possible."
  expect cost(tab) == 8 and reward(tab) == "★☆☆ 4 over par"
  look_to_the_end(tab)
  expect tab.texts(css(".steps li")) == [
    "The hooks alone 414",
    "35 cm at 1 69",
    "30 cm at 2 60",
    "25 cm at 3 51",
    "20 cm at 4 51 ruled nothing out",
    "19 cm at 5 3",
    "18 cm at 6 3 ruled nothing out",
    "17 cm at 7 2",
    "16 cm at 8 2 ruled nothing out",
  ]
  expect tab.is_visible("The rival has 4 kg at 4 and 5 kg at 10.")
}

test "a Cathedral that's named with nothing read keeps its stars, and leads on to another" {
  set_time_limit(120s)
  tab = open_cathedral()
  expect tab.texts(css(".pin")) == ["140", "128"]
  name_by_keys(tab, cathedral_answer)
  expect verdict(tab) == "Lucky: 1,727,708,672 other chains were possible."
  expect reward(tab) == "★★★ 12 under par"
  tab.click("Build another")
  expect tab.is_visible("The Cathedral") and cost(tab) == 0
  expect tab.texts(css(".pin")) != ["140", "128"] and tab.is_visible("Cathedral, 3 of 3 stars")
}
