import json
import test_tabs { BrowserTab, css, open_tab }
import ./app
import ./old_journals { journal_before_seals }
import ./player {
  cost, name_by_keys, open_and_win_footbridge, open_footbridge, press_at, read_by_keys, reward,
  saved_text, verdict,
}
import ./rules/journal { Journal }
import ./rules/puzzle { Puzzle }

with test_tabs

test "a win is proved if the readings left no other chain" {
  tab = open_and_win_footbridge([1, 15, 8])
  expect verdict(tab) == "Proved: no other chain was possible." and cost(tab) == 3
}

test "a lucky win says how many others there were, and keeps its stars" {
  set_time_limit(120s)
  tab = open_and_win_footbridge([8, 4, 12])
  expect verdict(tab) == "Lucky: 1 other chain was possible." and reward(tab) == "★★★ 1 under par"
  tab.visit("/?arch=gate&chain=1")
  name_by_keys(tab, [(8, 6)])
  expect verdict(tab) == "Lucky: 15 other chains were possible."
    and reward(tab) == "★★★ 2 under par"
}

test "the reading that shows up a wrong answer can complete the proof" {
  tab = open_footbridge()
  read_by_keys(tab, [8, 4, 12])
  name_by_keys(tab, [(8, 2), (6, 11)])
  expect verdict(tab) == "" and tab.is_visible("Position 2, 30 cm")
  press_at(tab, 2, "backspace")
  name_by_keys(tab, [(4, 4)])
  expect verdict(tab) == "Proved: no other chain was possible." and reward(tab) == "★★☆ 1 over par"
}

fn shows_the_sealed_first_footbridge(tab: BrowserTab) -> Bool {
  tab.is_visible("Footbridge, 3 of 3 stars, with the architect’s seal")
    and tab.count(css("nav .seal")) == 1
    and tab.attribute(css("nav polyline"), "points")
      == "80.0,480.0 290.0,270.0 657.5,196.5 920.0,459.0"
}

test "a proof under par earns the seal, which a later win by lantern doesn't displace" {
  set_time_limit(120s)
  tab = open_and_win_footbridge([1, 15, 8])
  expect reward(tab) == "★★★ 1 under par, with the architect’s seal"
  expect tab.count(css(".curtain-call .seal")) == 1 and shows_the_sealed_first_footbridge(tab)

  tab.visit("/?arch=footbridge&chain=2")
  read_by_keys(tab, [1, 15, 8])
  tab.press("c")
  name_by_keys(tab, [(3, 7), (8, 13)])
  expect verdict(tab).starts_with("Proved") and reward(tab) == "★★★ Level with par"
  expect tab.count(css(".curtain-call .seal")) == 0 and shows_the_sealed_first_footbridge(tab)
}

test "an old win brings its seal to the gallery when it's opened, and the seal outlasts the game" {
  set_time_limit(120s)
  tab = open_tab("/?arch=citadel&chain=1")
  tab.store(:local, "journal", journal_before_seals)
  expect tab.is_visible("Footbridge, 3 of 3 stars") and tab.count(css(".seal")) == 0
  if each(true, false) { tab.click("Footbridge, 3 of 3 stars") } else { tab.visit("/") }
  expect verdict(tab).starts_with("Proved") and tab.count(css(".curtain-call .seal")) == 1
  expect shows_the_sealed_first_footbridge(tab)

  var journal = json.decode<Journal>(saved_text(tab))
  for number in 1..=100 {
    journal.amend(Puzzle { commission: :gate, number }, it => it.sketch.hang(3, 4))
  }

  tab.store(:local, "journal", json.encode(journal))
  tab.reload()
  expect cost(tab) == 0 and tab.count(css(".curtain-call")) == 0
  expect shows_the_sealed_first_footbridge(tab)
}

test "a win that another tab is watching is sealed in both" {
  set_time_limit(120s)
  watcher = open_footbridge()
  tab = open_and_win_footbridge([1, 15, 8])
  watcher.reload()
  for either in [tab, watcher] { expect shows_the_sealed_first_footbridge(either) }
}
