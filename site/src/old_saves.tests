// What earlier versions saved still opens. verdict.tests has the seal of an old win.
import test_tabs { css }
import ./app
import ./old_journals { first_version_journal, journal_with_impossible_answer }
import ./player { open_saved, score, slopes, weights }

with test_tabs

test "a game that the first version saved opens as it was left" {
  tab = open_saved(first_version_journal)
  expect tab.texts(css(".heights li")) == ["at 0 40", "at 1 35", "at 7 17", "at 16 38"]
  expect slopes(tab) == ["−5"] and weights(tab) == ["4 kg at 7", "6 kg at 9"]
  expect score(tab) == ["Cost 4 Par 4", "2 readings + 1 wrong answer + 1 hint"]
  expect tab.is_visible("Gate, 2 of 3 stars")
}

test "an impossible answer in an old save counts as it did" {
  tab = open_saved(journal_with_impossible_answer)
  expect tab.address() == "/?arch=gate&chain=4"
  expect tab.texts(css(".heights li")) == ["at 0 30", "at 5 5", "at 6 8", "at 12 26"]
  expect score(tab) == ["Cost 3 Par 2", "2 readings + 1 wrong answer"]
  expect not tab.has_text(css("body"), "starting afresh")
}
