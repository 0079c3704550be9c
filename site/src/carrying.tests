import test_tabs { BrowserTab, css, wait }
import ./app
import ./player { click_at, hang, open_footbridge, point_to, stage, weights, x_of, y_of }

with test_tabs

fn carry_from_tray(tab: BrowserTab, weight: Int, position: F64, height: F64) {
  tab.hover("Hang {weight} kg")
  tab.pointer_down()
  point_to(tab, position, height)
}

test "a weight is dragged from the tray to the nearest position" {
  tab = open_footbridge()
  carry_from_tray(tab, 7, 8.7, 20.0)
  expect tab.count(css(".carried")) == 1 and tab.texts(css("output")) == ["Position 9"]
  tab.pointer_up()
  expect weights(tab) == ["7 kg at 9"] and tab.count(css(".carried")) == 0
  tab.press_in("Hang 3 kg", "enter")
  expect weights(tab) == ["3 kg at 9"]
}

test "a finger can drag one weight, and then tap another" {
  tab = open_footbridge()
  tab.finger_down("Hang 7 kg", 10.0, 10.0)
  tab.finger_move(stage(), x_of(16.5), y_of(20.0))
  tab.finger_up()
  expect weights(tab) == ["7 kg at 15"]
  tab.tap("Hang 2 kg")
  expect weights(tab) == ["2 kg at 15"]
}

test "a drag that misses the stage, or is stopped by Escape, hangs nothing" {
  tab = open_footbridge()
  carry_from_tray(tab, 7, 18.5, 20.0)
  tab.pointer_up()
  carry_from_tray(tab, 7, 8.0, 20.0)
  tab.press("escape")
  tab.pointer_up()
  expect weights(tab).is_empty()
}

test "a hung weight stays when it's clicked, moves when it's dragged, and goes if it leaves the stage" {
  tab = open_footbridge()
  hang(tab, 5, 3)
  click_at(tab, 3.0, 1.5)
  expect weights(tab) == ["5 kg at 3"]
  tab.pointer_down()
  point_to(tab, 6.0, 10.0)
  tab.pointer_up()
  expect weights(tab) == ["5 kg at 6"]
  tab.click("Undo")
  expect weights(tab) == ["5 kg at 3"]
  point_to(tab, 3.0, 1.5)
  tab.pointer_down()
  point_to(tab, 3.0, -9.0)
  tab.pointer_up()
  expect weights(tab).is_empty()
}

test "a weight that's undone in the middle of its drag isn't left floating" {
  tab = open_footbridge()
  hang(tab, 5, 3)
  point_to(tab, 3.0, 1.5)
  tab.pointer_down()
  point_to(tab, 6.0, 10.0)
  tab.press("ctrl+z")
  tab.pointer_up()
  expect tab.count(css(".carried")) == 0 and weights(tab).is_empty()
}

test "no drag outlasts its release, whatever happens to the game meanwhile" {
  set_time_limit(240s)
  (other, tab) = (open_footbridge(), open_footbridge())
  hang(tab, 6, 11)
  hang(tab, 4, 4)
  wait(1s)
  tab.hover(each("Hang 7 kg", css(".guess text", text: "4")))
  tab.pointer_down()
  point_to(tab, 8.0, 30.0)
  expect tab.count(css(".carried")) == 1
  other.click(each("Take off the 4 kg at 4", "Take off the 6 kg at 11", "Name the weights"))
  tab.pointer_up()
  expect tab.count(css(".carried")) == 0
}
