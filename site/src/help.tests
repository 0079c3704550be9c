// What "How to play" says.
import test_tabs { css }
import ./app
import ./player { open_footbridge }

with test_tabs

test "the help explains proofs and lucky guesses, and lists the lantern's key" {
  tab = open_footbridge()
  tab.click("How to play")
  expect tab.texts(css(".help ul b"))
    == ["The lantern", "The verdict", "The architect’s seal", "Look back"]
  tab.click(css("summary", text: "Keys"))
  expect tab.is_visible("Light the lantern, to count the chains")
}

test "the help says when a corner is crossed out, what gives a weight, and what can't be named" {
  tab = open_footbridge()
  tab.click("How to play")
  expect tab.has_text(css(".help"), "crossed out when a ruler through two pins rules it out.")
  expect tab.has_text(css(".help"), "If the chain runs in along one and out along another,")
  expect tab.has_text(css(".help"), "or that dips below 0 cm, can’t be named, and costs nothing.")
}
