import test_tabs { css }
import ./app
import ./player { click_at, open_footbridge, point_to, press_at, pull_tassels, stage, x_of, y_of }

with test_tabs

test "pulling a tassel pins the chain's height there, in line with the ruler" {
  tab = open_footbridge()
  expect tab.texts(css(".pin")) == ["40", "38"]
  pull_tassels(tab, [9, 2, 9, 2])
  expect tab.texts(css(".pin")) == ["40", "30", "15", "38"]
  expect tab.attribute(css(".pin", text: "30"), "transform") == "translate(185.0,190.0)"
  expect tab.attribute(css(".ruler-number[x='28']", text: "30"), "y") == "190"
}

test "a click on the curtain only moves the plumb line, and the button lifts it there" {
  tab = open_footbridge()
  click_at(tab, 6.3, 30.0)
  tab.click("Move right")
  expect tab.texts(css("output")) == ["Position 7"] and tab.count(css(".opening")) == 0
  tab.click("Lift here")
  expect tab.texts(css(".pin")) == ["40", "17", "38"] and tab.is_disabled("Lift here")
}

test "sliding off a tassel, missing the tassels or touching one spends no reading" {
  tab = open_footbridge()
  point_to(tab, 5.0, -2.0)
  tab.pointer_down()
  point_to(tab, 6.0, -2.0)
  tab.pointer_up()
  pull_tassels(tab, [0, 16])
  tab.finger_down(stage(), x_of(8.0), y_of(-2.0))
  tab.finger_up()
  expect tab.texts(css("output")) == ["Position 8"] and tab.count(css(".opening")) == 0
}

test "a finger pulls a tassel with its second tap" {
  tab = open_footbridge()
  for _ in 0..2 {
    tab.finger_down(stage(), x_of(8.0), y_of(-2.0))
    tab.finger_up()
  }

  expect tab.texts(css(".pin")) == ["40", "16", "38"]
}

test "the tassel's number, the plumb line and the opening all line up with the pin" {
  tab = open_footbridge()
  pull_tassels(tab, [2])
  expect tab.attribute(css(".tassel.read", text: "2"), "transform") == "translate(185 505)"
  expect tab.attribute(css(".plumb-line"), "d") == "M 185 0 V 505"
  expect tab.attribute(css("[transform='translate(185 505)'] .rod"), "d") == "M 0 0 V -315"
}

test "a double click on the way to the next commission spends none of its readings" {
  tab = open_footbridge()
  tab.resize(360, 700)
  press_at(tab, 4, "4")
  press_at(tab, 11, "6")
  tab.click("Name the weights")
  tab.double_click("On to the Cloister")
  expect tab.texts(css(".score p")) == ["Cost 0 Par 6", "0 readings"]
}
