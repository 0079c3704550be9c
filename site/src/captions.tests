// What the caption says as the game goes on. views/caption.tests holds its words against the chain.
import test_tabs
import ./app
import ./player { caption, rule_both_ends, rule_by_keys }

with test_tabs

test "the caption lists each whole slope through a diamond, and doesn't guess which two are meant" {
  set_time_limit(120s)
  tab = rule_both_ends([8, 9])
  rule_by_keys(tab, [(8, 9), (1, 9)])
  condition =
    "If the chain runs in along one and out along another, their difference is its weight."
  expect caption(tab) == "Lines meet at 9, with slopes of −2, +1 and +3. {condition}"
  tab.click("Erase the +1 line through 8 and 9")
  expect caption(tab) == "Two lines meet at 9, with slopes of −2 and +3. {condition}"
}
