import test_tabs { BrowserTab, css }
import ./app
import ./player {
  click_at, drag_line, open_footbridge, pick_pin, press_at, pull_tassels, read_by_keys,
  rule_by_keys, slopes, stage, x_of, y_of,
}

with test_tabs

test "lines run on through their pins to both posts, and their corner is marked" {
  tab = open_footbridge()
  pull_tassels(tab, [2, 7, 9])
  expect tab.texts(css(".heights li")) == ["at 0 40", "at 2 30", "at 7 17", "at 9 15", "at 16 38"]
  drag_line(tab, (0.1, 39.5), (2.1, 30.9))
  drag_line(tab, (9.0, 15.0), (7.0, 17.0))
  expect slopes(tab) == ["−5", "−1"] and tab.texts(css(".slope-tag")) == ["−5", "−1"]

  // The second line is 24 cm up the left post and 8 up the right. The corner is at 4, 20 cm up.
  expect tab.count(css(".chalk-line[d='M 80.0,253.0 L 920.0,421.0']")) == 1
  expect tab.attribute(css(".corner"), "transform") == "translate(290.0,295.0)"

  // The second tag stands 66 square off its line, from halfway between its pins.
  expect tab.attribute(css(".slope-tag", text: "−1"), "transform") == "translate(512.9,272.3)"
  expect tab.count(css(".slope-tag rect[y='-0.62em'][height='1.24em'][rx='0.62em']")) == 2
  expect tab.count(css(".leader[d='M 500.0,337.0 L 512.9,272.3']")) == 1
  tab.click("Erase the −5 line through 0 and 2")
  expect slopes(tab) == ["−1"] and tab.count(css(".corner")) == 0
}

test "two clicks rule a line, on the curtain or in the notebook" {
  tab = open_footbridge()
  pull_tassels(tab, [7, 14])
  click_at(tab, 16.0, 38.0)
  click_at(tab, 14.0, 28.0)
  tab.click("Position 0, 40 cm")
  tab.click("Position 7, 17 cm")
  expect slopes(tab) == ["+5", "−3.29"] and tab.count(css(".chalk-line.fractional")) == 1
}

test "a line that's dropped beside a hidden kink doesn't snap to it" {
  tab = open_footbridge()
  drag_line(tab, (0.0, 40.0), (4.0, 20.8))
  expect slopes(tab) == ["−4.75"]
  pull_tassels(tab, [4])
  drag_line(tab, (0.0, 40.0), (4.0, 20.8))
  expect slopes(tab) == ["−4.75", "−5"]
}

test "a line is dropped by a second click on its pin, a click on the cloth, or a drag off stage" {
  tab = open_footbridge()
  click_at(tab, 0.0, 40.0)
  expect tab.count(css(".ring")) == 1
  click_at(tab, 0.0, 40.0)
  expect tab.count(css(".ring")) == 0
  click_at(tab, 0.0, 40.0)
  click_at(tab, 8.0, 30.0)
  expect tab.count(css(".ring")) == 0
  drag_line(tab, (0.0, 40.0), (8.0, -9.0))
  expect slopes(tab).is_empty() and tab.count(css(".ring")) == 0
}

test "a second finger doesn't disturb a line, and an interrupted touch rules none" {
  tab = open_footbridge()
  tab.finger_down(stage(), x_of(0.0), y_of(40.0))
  tab.finger_move(stage(), x_of(5.0), y_of(30.0))
  tab.finger_down(stage(), x_of(9.0), y_of(5.0), finger: 2)
  tab.finger_move(stage(), x_of(10.0), y_of(5.0), finger: 2)
  tab.finger_up(finger: 2)
  expect tab.texts(css(".preview")) == ["−2"]
  tab.cancel_touch()
  expect slopes(tab).is_empty() and tab.count(css(".preview")) == 0
  drag_line(tab, (0.0, 40.0), (5.0, 30.0))
  expect slopes(tab) == ["−2"]
}

test "a click that slips off the edge of a pin is still a click" {
  tab = open_footbridge()
  drag_line(tab, (0.3, 40.0), (0.4, 40.0))
  expect tab.attribute("Position 0, 40 cm", "aria-pressed") == "true"
}

test "going Back with a finger down doesn't leave the stage waiting for it" {
  tab = open_footbridge()
  tab.click("New chain")
  tab.finger_down(stage(), x_of(8.0), y_of(30.0))
  tab.back()
  drag_line(tab, (0.0, 40.0), (5.0, 30.0))
  expect slopes(tab) == ["−2"]
}

test "the plumb line and a half-ruled line don't carry over to another puzzle" {
  tab = open_footbridge()
  click_at(tab, 16.0, 38.0)
  expect tab.texts(css("output")) == ["Position 15"] and tab.count(css(".ring")) == 1
  tab.click("Gate")
  expect tab.texts(css("output")) == ["Position 1"] and tab.count(css(".ring")) == 0
}

// The tab has read 1, and has the right weights hung and a line ruled, so every step does
// something.
fn half_rule_a_line() -> BrowserTab {
  tab = open_footbridge()
  read_by_keys(tab, [1])
  press_at(tab, 11, "6")
  press_at(tab, 4, "4")
  rule_by_keys(tab, [(0, 1)])
  pick_pin(tab, 16)
  tab
}

fn is_half_ruled(tab: BrowserTab) -> Bool {
  tab.attribute("Position 16, 38 cm", "aria-pressed") == "true"
}

test "a half-ruled line is dropped by a move, a change of weights, or a pull on a read tassel" {
  set_time_limit(120s)
  tab = half_rule_a_line()
  expect is_half_ruled(tab)
  match each("press", "drag", "pull again") {
    "press" =>
      tab.click(each("Lift here", "Hint (+1)", "Lantern (+1)", "Name the weights", "Hang 3 kg"))
    "drag" => tab.drag("Hang 3 kg", stage())
    else => pull_tassels(tab, [1])
  }

  expect not is_half_ruled(tab)
}

test "a half-ruled line outlasts the plumb line, Undo, Redo, erasing, and a lantern that's already lit" {
  set_time_limit(120s)
  tab = half_rule_a_line()
  tab.press("c")
  pick_pin(tab, 16)
  for label in ["Move right", "Undo", "Redo", "Erase the −5 line through 0 and 1"] {
    tab.click(label)
  }

  tab.press("c")
  expect is_half_ruled(tab)
}
