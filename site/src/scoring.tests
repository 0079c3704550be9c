import test_tabs { css, open_tab }
import ./app
import ./player { hang, name_footbridge_by_mouse, open_footbridge, pull_tassels, reward, score }

with test_tabs

test "a wrong answer costs two, and the stars follow the cost" {
  tab = open_footbridge()
  pull_tassels(tab, [1, 2, 15])
  hang(tab, 6, 7)
  hang(tab, 4, 10)
  tab.click("Name the weights")
  expect score(tab) == ["Cost 5 Par 4", "4 readings + 1 wrong answer"]
  expect tab.count(css(".tally .spent")) == 5 and tab.count(css(".tally .over")) == 1
  tab.click("Take off the 6 kg at 7")
  tab.click("Take off the 4 kg at 10")
  name_footbridge_by_mouse(tab)
  expect reward(tab) == "★★☆ 1 over par"
  tab.click("On to the Cloister")
  expect tab.is_visible("The Cloister") and tab.is_visible("Footbridge, 2 of 3 stars")
}

test "a friend who opens the link gets the same chain, still hidden" {
  tab = open_footbridge()
  name_footbridge_by_mouse(tab)
  expect reward(tab) == "★★★ 4 under par"
  tab.click("Challenge a friend")
  expect tab.copied() is some(link) and link.starts_with("http") and link.ends_with(tab.address())
  friend = open_tab(tab.address(), browser: "friend")
  expect friend.texts(css(".pin")) == ["40", "38"] and friend.count(css(".stone")) == 0
}
