import test_tabs { BrowserTab, css, open_tab, role }
import ./app
import ./player {
  cost, drag_line, open_footbridge, point_to, press_at, saved_text, slopes, weights,
}

with test_tabs

test "a game can be played by keys, which do nothing once it's won" {
  tab = open_footbridge()
  for key in ["left", "l", "9", "backspace", "right", "right", "right", "4"] { tab.press(key) }
  for _ in 4..11 { tab.press("right") }
  tab.press("6")
  expect tab.texts(css(".pin")) == ["40", "35", "38"]
  tab.press_in("Name the weights", "enter")
  for key in ["l", "9", "ctrl+z"] { tab.press(key) }
  expect weights(tab) == ["4 kg at 4", "6 kg at 11"] and cost(tab) == 1
}

test "Undo takes back lines and weights, but not readings" {
  tab = open_footbridge()
  tab.click("Lift here")
  tab.click("Position 0, 40 cm")
  tab.click("Position 1, 35 cm")
  tab.click("Hang 3 kg")
  tab.click("Undo")
  expect weights(tab).is_empty() and slopes(tab) == ["−5"]
  tab.click("Undo")
  expect slopes(tab).is_empty() and tab.is_disabled("Undo") and cost(tab) == 1
  tab.press("ctrl+shift+z")
  expect slopes(tab) == ["−5"]
}

test "Undo doesn't reach past another tab's work, or into another puzzle" {
  (tab, other) = (open_footbridge(), open_footbridge())
  tab.click("Hang 3 kg")
  other.click("Hang 5 kg")
  expect weights(tab) == ["5 kg at 1"] and tab.is_disabled("Undo")
  tab.click("Hang 3 kg")
  tab.click("Citadel")
  expect tab.is_disabled("Undo")
}

test "Undo outlasts a reading of another chain in another tab" {
  (tab, other) = (open_footbridge(), open_tab("/?arch=citadel&chain=1"))
  tab.click("Hang 3 kg")
  tab.click("Take off the 3 kg at 1")
  other.click("Lift here")
  tab.press("ctrl+z")
  expect weights(tab) == ["3 kg at 1"]
}

test "whatever another tab does, Undo is lost just if that changes this sketch" {
  (tab, other) = (open_footbridge(), open_footbridge())
  tab.click("Hang 3 kg")
  other.click(each("Footbridge", "Citadel", "New chain"))
  other.click(each("Lift here", "Hint (+1)", "Hang 3 kg", "Hang 5 kg"))
  other.reload()
  expect tab.is_enabled("Undo") == (weights(tab) == ["3 kg at 1"])
}

test "Escape drops a line in the middle of a drag" {
  tab = open_footbridge()
  point_to(tab, 0.0, 40.0)
  tab.pointer_down()
  point_to(tab, 5.0, 30.0)
  tab.press("escape")
  tab.pointer_up()
  expect slopes(tab).is_empty()
}

test "keys don't reach the game through the help" {
  tab = open_footbridge()
  tab.click("How to play")
  expect tab.is_visible(role(:dialog))
  tab.press("l")
  tab.press("escape")
  expect not tab.is_visible(role(:dialog)) and cost(tab) == 0
}

// The lines make a corner at 4, 20 cm up, where the curtain hasn't been lifted.
fn rule_two_stretches(tab: BrowserTab) {
  for position in [2, 7, 9] { press_at(tab, position, "l") }
  for pin in ["0, 40", "2, 30", "7, 17", "9, 15"] { tab.press_in("Position {pin} cm", "enter") }
}

test "the keyboard can rule a line from a corner" {
  tab = open_footbridge()
  rule_two_stretches(tab)
  for _ in 4..9 { tab.press("left") }
  tab.press_in("Corner at 4, 20 cm", "enter")
  tab.press_in("Position 16, 38 cm", "enter")
  expect slopes(tab) == ["−5", "−1", "+1.50"] and cost(tab) == 3
}

test "wherever a dragged line can end, the keyboard can end it too" {
  set_time_limit(240s)
  (by_keys, by_mouse) = (open_footbridge(), open_tab("/?arch=footbridge&chain=1", browser: "mouse"))
  for tab in [by_keys, by_mouse] { rule_two_stretches(tab) }

  // These are marks on the cloth and on both posts, a hook, a reading, a corner and an upright.
  for (position, height) in [(12, 7), (0, 0), (16, 40), (16, 38), (2, 30), (4, 20), (9, 3)] {
    drag_line(by_mouse, (9.0, 15.0), (F64(position), F64(height)))
    by_keys.press_in("Position 9, 15 cm", "enter")
    by_keys.type("Position of another point", "{position}")
    by_keys.type("Its height in cm", "{height}")
    by_keys.press("enter")
    expect saved_text(by_keys) == saved_text(by_mouse)
  }

  expect slopes(by_keys) == ["−5", "−1", "−2.67", "+1.67", "+3.57", "+3.29", "−2.14"]
}

test "a point that's off the curtain can't be picked, and typing one hangs no weight" {
  tab = open_footbridge()
  (position, height) =
    each(("17", "5"), ("-1", "5"), ("3", "41"), ("3", "-1"), ("3", "2.5"), ("", "5"))
  tab.press_in("Position of another point", "3")
  tab.type("Position of another point", position)
  tab.type("Its height in cm", height)
  tab.press("enter")
  expect tab.is_disabled("Pick") and tab.count(css(".ring")) == 0 and weights(tab).is_empty()
}
