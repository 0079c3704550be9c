// What the caption says as the game goes on. views/caption.tests holds its words against the chain.
import test_tabs { css, open_tab }
import ./app
import ./player {
  caption, diamonds, name_by_keys, open_footbridge, pick_pin, press_at, rule_both_ends,
  rule_by_keys,
}

with test_tabs

test "the caption lists each whole slope through a diamond, and doesn't guess which two are meant" {
  set_time_limit(120s)
  tab = rule_both_ends([8, 9])
  rule_by_keys(tab, [(8, 9), (1, 9)])
  condition =
    "If the chain runs in along one and out along another, their difference is its weight."
  expect caption(tab) == "Lines meet at 9, with slopes of −2, +1 and +3. {condition}"
  tab.click("Erase the +1 line through 8 and 9")
  expect caption(tab) == "Two lines meet at 9, with slopes of −2 and +3. {condition}"
}

test "a half-ruled line comes before a hint, which comes before the cord" {
  tab = open_footbridge()
  press_at(tab, 4, "4")
  press_at(tab, 11, "6")
  expect caption(tab).ends_with("Name them if you’re sure.")
  tab.click("Hint (+1)")
  hint = caption(tab)
  expect hint.contains("Lift the curtain at tassel 1 ")
  pick_pin(tab, 0)
  expect caption(tab) == "Choose a second point to rule the line through."
  tab.press("escape")
  expect caption(tab) == hint
}

test "the news of a wrong answer comes before the lesson, and before a half-ruled line" {
  tab = open_tab("/?arch=gate&chain=1")
  name_by_keys(tab, [(6, 2)])
  pick_pin(tab, 0)
  expect caption(tab).starts_with("Not quite.") and tab.count(css(".ring")) == 1
}

test "the cord, or too many weights, comes before the diamond at the plumb line" {
  set_time_limit(120s)
  tab = rule_both_ends([])
  press_at(tab, 9, "2")
  press_at(tab, 3, "2")
  press_at(tab, 5, "escape")
  expect caption(tab).starts_with("With these weights,")
  tab.press("2")
  expect caption(tab) == "This chain carries only 2 weights, and you’ve hung 3."
  expect diamonds(tab) == [(5, 5)]
}
