import test_tabs { BrowserTab, css, open_tab }
import ./app
import ./player { name_by_keys, open_footbridge, press_at, read_by_keys, verdict, win_footbridge }

with test_tabs

fn reward(tab: BrowserTab) -> Text { tab.texts(css(".curtain-call p")).join("") }

test "a win is proved if the readings left no other chain" {
  tab = win_footbridge([1, 15, 8])
  expect verdict(tab) == "Proved: no other chain was possible." and tab.is_visible("Cost 3")
}

test "a lucky win says how many others there were, and keeps its stars" {
  tab = win_footbridge([8, 4, 12])
  expect verdict(tab) == "Lucky: 1 other chain was possible." and reward(tab) == "★★★ 1 under par"
  tab.visit("/?arch=gate&chain=1")
  name_by_keys(tab, [(8, 6)])
  expect verdict(tab) == "Lucky: 15 other chains were possible."
    and reward(tab) == "★★★ 2 under par"
}

test "the reading that shows up a wrong answer can complete the proof" {
  tab = open_footbridge()
  read_by_keys(tab, [8, 4, 12])
  name_by_keys(tab, [(8, 2), (6, 11)])
  expect verdict(tab) == "" and tab.is_visible("Position 2, 30 cm")
  press_at(tab, 2, "backspace")
  name_by_keys(tab, [(4, 4)])
  expect verdict(tab) == "Proved: no other chain was possible." and reward(tab) == "★★☆ 1 over par"
}
