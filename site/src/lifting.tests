import test_tabs { css, open_tab }
import ./app
import ./player {
  click_at, cost, drag_line, open_footbridge, pick_typed, point_to, press_at, pull_tassels, score,
  stage, store_game, x_of, y_of,
}
import ./rules/examples { line_through }
import ./rules/journal { Attempt }
import ./rules/puzzle { Puzzle }
import ./rules/sketch { Sketch }

with test_tabs

test "pulling a tassel pins the chain's height there, in line with the posts' graduations" {
  tab = open_footbridge()
  expect tab.texts(css(".pin")) == ["40", "38"]
  pull_tassels(tab, [9, 2, 9, 2])
  expect tab.texts(css(".pin")) == ["40", "30", "15", "38"]
  expect tab.attribute(css(".pin", text: "30"), "transform") == "translate(185.0,190.0)"
  expect tab.attribute(css(".ruler-number[x='28']", text: "30"), "y") == "190"
}

test "a click on the curtain only moves the plumb line, and the button lifts it there" {
  tab = open_footbridge()
  click_at(tab, 6.3, 30.0)
  tab.click("Move right")
  expect tab.texts(css("output")) == ["Position 7"] and tab.count(css(".opening")) == 0
  tab.click("Lift here")
  expect tab.texts(css(".pin")) == ["40", "17", "38"] and tab.is_disabled("Lift here")
}

test "sliding off a tassel, missing the tassels or touching one spends no reading" {
  tab = open_footbridge()
  point_to(tab, 5.0, -2.0)
  tab.pointer_down()
  point_to(tab, 6.0, -2.0)
  tab.pointer_up()
  pull_tassels(tab, [0, 16])
  tab.finger_down(stage(), x_of(8.0), y_of(-2.0))
  tab.finger_up()
  expect tab.texts(css("output")) == ["Position 8"] and tab.count(css(".opening")) == 0
}

test "a finger pulls a tassel with its second tap" {
  tab = open_footbridge()
  for _ in 0..2 {
    tab.finger_down(stage(), x_of(8.0), y_of(-2.0))
    tab.finger_up()
  }

  expect tab.texts(css(".pin")) == ["40", "16", "38"]
}

test "the tassel's number, the plumb line and the opening all line up with the pin" {
  tab = open_footbridge()
  pull_tassels(tab, [2])
  expect tab.attribute(css(".tassel.read", text: "2"), "transform") == "translate(185 505)"
  expect tab.attribute(css(".plumb-line"), "d") == "M 185 0 V 505"
  expect tab.attribute(css("[transform='translate(185 505)'] .rod"), "d") == "M 0 0 V -315"
}

test "a double click on a tassel itself pulls it" {
  tab = open_footbridge()
  point_to(tab, 8.0, -2.0)
  tab.double_click(stage())
  expect tab.texts(css(".pin")) == ["40", "16", "38"]
}

test "a double click on the way to the next commission spends none of its readings" {
  tab = open_footbridge()
  tab.resize(360, 700)
  press_at(tab, 4, "4")
  press_at(tab, 11, "6")
  tab.click("Name the weights")
  tab.double_click("On to the Cloister")
  expect score(tab) == ["Cost 0 Par 6", "0 readings"]
}

// These are the buttons that scroll, each with the y in the window to which it brings the tassels.
test "no double click pulls a tassel that its first half brought under the pointer" {
  set_time_limit(240s)
  (button, y, spent) = each(("Name the weights", 297.0, 2), ("On to the Cloister", 425.0, 0))
  tab = open_footbridge()
  tab.resize(390, 500)
  press_at(tab, 11, "6")
  press_at(tab, 4, if button == "Name the weights" { "8" } else { "4" })
  if button != "Name the weights" { tab.click("Name the weights") }
  box = tab.bounding_box(button)
  tab.scroll_by(css("html"), 0.0, box.y + box.height / 2.0 - y)
  tab.point_at(button, box.width * each(0.4, 0.8), box.height / 2.0)
  tab.double_click(button)
  tassel = tab.bounding_box(css(".tassel.chosen"))
  expect tassel.y < y < tassel.y + tassel.height
  expect cost(tab) == spent
}

test "a click on a corner at the hem spends no reading" {
  tab = open_footbridge()
  pull_tassels(tab, [4])
  drag_line(tab, (0.0, 40.0), (4.0, 20.0))
  pick_typed(tab, 10, 14)
  pick_typed(tab, 9, 7)
  expect tab.attribute(css(".corner"), "transform") == "translate(500.0,505.0)"
  click_at(tab, 8.0, -0.2)
  expect cost(tab) == 1
}

test "a cross at the hem doesn't keep a click from the tassel" {
  tab = open_footbridge()
  pull_tassels(tab, [10])
  drag_line(tab, (0.0, 40.0), (4.0, 20.0))
  drag_line(tab, (10.0, 14.0), (9.0, 7.0))
  expect tab.attribute(css(".cross"), "transform") == "translate(500.0,505.0)"
  click_at(tab, 8.0, -0.2)
  expect tab.is_visible("Position 8, 16 cm")
}

test "every part of a corner's diamond is the corner, at the largest scale and the smallest" {
  set_time_limit(240s)

  // Between these puzzles' hooks, a chain could touch the floor at 6.
  puzzle =
    each(Puzzle { commission: :gate, number: 7 }, Puzzle { commission: :cathedral, number: 1 })
  tab = open_tab("/?arch={puzzle.commission.name}&chain={puzzle.number}")
  for height in reverse 0..=3 {
    lines = [-1, 1].map(slope => line_through((6, height), (6 + slope, height + 1)))
    store_game(tab, Attempt { puzzle, sketch: Sketch { lines } })
    (box, frame) = (tab.bounding_box(css(".corner")), tab.bounding_box(stage()))
    for (across, down) in [(0.5, 0.1), (0.2, 0.6), (0.8, 0.6), (0.5, 0.9)] {
      (x, y) = (box.x + box.width * across - frame.x, box.y + box.height * down - frame.y)
      tab.point_at(stage(), x * 1000.0 / frame.width, y * 1000.0 / frame.width)
      tab.pointer_down()
      tab.pointer_up()
      expect tab.texts(css("output")) == ["Position 6"] and cost(tab) == 0
    }
  }

  tab.click(css(".tassel.chosen path"))
  expect cost(tab) == 1
}
