import test_tabs { BrowserTab, css }
import ./app
import ./player {
  caption, cathedral_answer, cathedral_proof, click_at, cost, crosses, diamonds, drag_line,
  look_to_the_end, marks, name_by_keys, open_cathedral, open_footbridge, open_fourth_footbridge,
  pick_pin, pick_typed, press_at, read_by_keys, reward, rule_both_ends, rule_by_keys, slopes,
  verdict,
}

with test_tabs

fn listed(tab: BrowserTab) -> List<Text> { tab.texts(css(".notebook [aria-label^='Corner at']")) }

test "the chain passes above a cross that's under a pin, and a weight hangs from the pin" {
  set_time_limit(120s)
  tab = rule_both_ends([5])
  expect tab.texts(css(".pin")) == ["40", "33", "13", "35", "38"]
  expect crosses(tab) == [(5, 5)] and diamonds(tab).is_empty() and listed(tab).is_empty()
  expect caption(tab) == "Two lines meet at 5, but the chain passes above the cross at 5 cm."
  tab.press("4")
  expect tab.attribute(css(".hoist"), "style") == "translate: 0px 368.5px;"
  expect cost(tab) == 3
}

test "with no pin or diamond, a weight stands on the floor under a cross" {
  set_time_limit(120s)
  tab = rule_both_ends([8])
  press_at(tab, 5, "3")
  expect crosses(tab) == [(5, 5)]
  expect tab.attribute(css(".hoist"), "style") == "translate: 0px 461px;"
}

test "a diamond counts before a higher cross, until its line is erased" {
  set_time_limit(120s)
  tab = open_footbridge()
  read_by_keys(tab, [1, 4, 7, 8])
  rule_by_keys(tab, [(0, 1), (7, 8)])
  for position in [0, 8] {
    pick_typed(tab, 4, 32)
    pick_pin(tab, position)
  }

  expect crosses(tab) == [(4, 32)] and diamonds(tab) == [(4, 20), (8, 16)]
  press_at(tab, 4, "4")
  expect caption(tab).starts_with("Two lines meet at 4, with slopes of −5 and −1.")
  expect tab.attribute(css(".hoist"), "style") == "translate: 0px 295px;"
  tab.click("Erase the −1 line through 7 and 8")
  expect caption(tab) == "Two lines meet at 4, but the chain passes below the cross at 32 cm."
}

test "crosses outlast a reload, and come and go with their lines" {
  set_time_limit(120s)
  tab = rule_both_ends([5, 4, 6, 9])
  rule_by_keys(tab, [(5, 6)])
  expect diamonds(tab) == [(4, 12), (9, 17)] and crosses(tab) == [(5, 5)]
  tab.reload()
  expect diamonds(tab) == [(4, 12), (9, 17)] and crosses(tab) == [(5, 5)]
  tab.click("Erase the −7 line through 0 and 1")
  expect diamonds(tab) == [(9, 17)] and crosses(tab).is_empty()
  tab.press("ctrl+z")
  expect diamonds(tab) == [(4, 12), (9, 17)] and crosses(tab) == [(5, 5)]
}

test "a corner is crossed out without a reading at its position, for free" {
  set_time_limit(120s)
  tab = open_fourth_footbridge()
  read_by_keys(tab, [1, 15, 7, 8])
  rule_by_keys(tab, [(7, 8), (0, 1), (15, 16)])
  expect diamonds(tab) == [(4, 12), (9, 17)] and crosses(tab) == [(5, 5)]
  expect cost(tab) == 4
}

test "a Cathedral has the same crosses in play and at the end of its look back" {
  set_time_limit(240s)
  tab = open_cathedral()
  read_by_keys(tab, cathedral_proof)
  rule_by_keys(tab, [0, 7, 11, 14, 18, 21, 27].map(from => (from, from + 1)))
  (kept, crossed) = (marks(tab, ".corner", :cathedral), marks(tab, ".cross", :cathedral))
  expect kept.map(mark => mark.0) == [2, 10, 14, 17, 20, 24] and crossed == [(7, 28), (12, 28)]
  name_by_keys(tab, cathedral_answer)
  expect verdict(tab).starts_with("Proved")
  expect reward(tab) == "★★★ Level with par"
  look_to_the_end(tab)
  expect marks(tab, ".corner", :cathedral) == kept and marks(tab, ".cross", :cathedral) == crossed
}

test "a look back crosses a corner out at the reading that did so in play" {
  set_time_limit(120s)
  tab = rule_both_ends([8])
  name_by_keys(tab, [(2, 9), (8, 4)])
  tab.click("Look back")
  for _ in 0..3 {
    expect diamonds(tab) == [(5, 5)] and crosses(tab).is_empty()
    tab.click("Later step")
  }

  // The ruler through the pins at 8 and 15 is nearly 8 cm up at 5.
  expect diamonds(tab).is_empty() and crosses(tab) == [(5, 5)]
}

test "a line that's let go just over a cross ends there" {
  set_time_limit(120s)
  tab = rule_both_ends([5])
  drag_line(tab, (0.0, 40.0), (5.0, 6.0))
  expect slopes(tab) == ["−7", "+3", "−6.80"]
}

test "a click can end a line at a diamond, and a drag can start one there, but not at a cross" {
  set_time_limit(120s)
  tab = rule_both_ends([7, 8])
  rule_by_keys(tab, [(7, 8)])
  click_at(tab, 7.0, 15.0)
  click_at(tab, 5.0, 5.0)
  drag_line(tab, (5.0, 5.0), (10.0, 30.0))
  expect slopes(tab) == ["−7", "+3", "+1"]
  click_at(tab, 1.0, 33.0)
  click_at(tab, 9.0, 17.0)
  drag_line(tab, (4.0, 12.0), (10.0, 36.0))
  expect slopes(tab) == ["−7", "+3", "+1", "−2", "+4"]
}

test "the notebook lists a diamond at the plumb line, but not a cross" {
  set_time_limit(120s)
  tab = rule_both_ends([6, 5])
  rule_by_keys(tab, [(5, 6)])
  expect crosses(tab) == [(5, 5)] and listed(tab).is_empty()
  tab.press("left")
  expect listed(tab) == ["12"]
}

// Rules two lines through typed points, and rubs them out once it's seen what the corner is.
fn try_corner(tab: BrowserTab, position: Int, height: Int) -> Text {
  for climb in [0, 1] {
    pick_typed(tab, position, height)
    pick_typed(tab, position + 1, height + climb)
  }

  press_at(tab, position, "escape")
  (kept, crossed, said) = (diamonds(tab), crosses(tab), caption(tab))
  for _ in 0..2 { tab.click("Undo") }
  expect kept + crossed == [(position, height)]
  if crossed.is_empty() { return "diamond" }
  side = ["above", "below"].first_where(it => said.contains("{it} the cross at {height} cm."))
  side else panic("the caption gives no side")
}

test "with one chain left, a corner is still a diamond unless a ruler through two pins rules it out" {
  set_time_limit(120s)
  tab = open_footbridge()
  read_by_keys(tab, [1, 15, 8])
  (position, heights) = each((4, [19, 20, 21, 26, 27]), (11, [12, 13, 14, 23, 24]))
  expect heights.map(height => try_corner(tab, position, height))
    == ["above", "diamond", "diamond", "diamond", "below"]
}

test "a corner that's on the ruler between two pins is a diamond" {
  set_time_limit(120s)
  tab = open_footbridge()
  read_by_keys(tab, [1, 15])
  expect [29, 34, 35].map(height => try_corner(tab, 8, height)) == ["diamond", "diamond", "below"]
}
