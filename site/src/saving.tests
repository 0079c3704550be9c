// What's kept across puzzles, visits and tabs.
import test_tabs { css, open_tab }
import ./app
import ./player {
  drag_line, hang, name_by_keys, name_footbridge_by_mouse, open_footbridge, pull_tassels,
  read_by_keys, reward, score, slopes, verdict, weights,
}

with test_tabs

test "a game is still there after another commission, and on the next visit" {
  tab = open_footbridge()
  pull_tassels(tab, [2])
  drag_line(tab, (0.0, 40.0), (2.0, 30.0))
  hang(tab, 5, 9)
  tab.click("Citadel")
  expect tab.count(css(".pin")) == 2 and slopes(tab).is_empty() and weights(tab).is_empty()
  tab.click("Footbridge")
  tab.visit("/")
  expect tab.texts(css(".pin")) == ["40", "30", "38"]
  expect slopes(tab) == ["−5"] and weights(tab) == ["5 kg at 9"]
}

test "two tabs on one chain share their readings" {
  (first, second) = (open_footbridge(), open_footbridge())
  second.click("Move right")
  first.click("Lift here")
  second.click("Lift here")
  for tab in [first, second] { expect tab.texts(css(".pin")) == ["40", "35", "30", "38"] }
}

test "a finished arch stays in the gallery" {
  tab = open_footbridge()
  name_footbridge_by_mouse(tab)
  tab.click("New chain")
  tab.reload()
  expect tab.is_visible("Footbridge, 3 of 3 stars") and tab.texts(css("nav .stars")) == ["★★★"]
  expect tab.attribute(css("nav polyline"), "points")
    == "80.0,480.0 290.0,270.0 657.5,196.5 920.0,459.0"
}

test "leafing through new chains forgets no game" {
  set_time_limit(120s)
  tab = open_footbridge()
  tab.click("Lift here")
  tab.click("Gate")
  for _ in 0..100 { tab.click("New chain") }
  tab.click("Footbridge")
  expect tab.texts(css(".pin")) == ["40", "35", "38"]
}

test "a won game keeps its cost after a reload, and winning it loses no other" {
  set_time_limit(120s)
  tab = open_tab("/?arch=citadel&chain=5")
  read_by_keys(tab, [3])
  citadel = tab.texts(css(".heights li"))
  tab.visit("/?arch=footbridge&chain=1")
  read_by_keys(tab, [1, 15, 8])
  for aid in ["Hint (+1)", "Lantern (+1)"] { tab.click(aid) }
  name_by_keys(tab, [(4, 4), (6, 11)])
  for _ in 0..2 {
    expect verdict(tab).starts_with("Proved") and tab.count(css(".seal")) == 0
    expect score(tab) == ["Cost 5 Par 4", "3 readings + 1 hint + 1 lantern"]
    expect reward(tab) == "★★☆ 1 over par"
    tab.reload()
  }

  tab.click("Citadel")
  expect tab.address() == "/?arch=citadel&chain=5"
  expect citadel.size == 3 and tab.texts(css(".heights li")) == citadel
}
