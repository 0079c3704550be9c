import test_tabs { css, open_blank_tab, open_tab }
import ./player { caption, press_at, store_game }
import ./rules/examples { line_through }
import ./rules/journal { Attempt }
import ./rules/puzzle { Puzzle }
import ./rules/sketch { Sketch }

with test_tabs

test "the page fits its window, and a hint doesn't move the stage or spill onto it" {
  tab = open_tab("/?arch=cathedral&chain=1")
  tab.resize(each(360, 800, 1024, 1280), 800)
  stage = tab.bounding_box(css("#stage"))
  expect not tab.bounding_box(css(".caption p")).overlaps(stage)
  tab.click("Hint (+1)")
  expect tab.bounding_box(css("#stage")) == stage
  expect not tab.bounding_box(css(".caption p")).overlaps(stage)
  expect not tab.overflows_horizontally(css("html"))
}

test "a phone that's held sideways has room for the whole stage" {
  tab = open_tab("/")
  tab.resize(844, 340)
  expect tab.bounding_box(css("#stage")).height < 340.0
}

// A finger that's on the stage doesn't scroll the page.
test "in a window of any shape, the stage keeps its own and leaves a finger room to scroll" {
  set_time_limit(120s)
  tab = open_tab("/")
  for width in [320, 568, 667, 844, 1000, 1280] {
    for height in [280, 340, 420, 560, 800] {
      tab.resize(width, height)
      stage = tab.bounding_box(css("#stage"))
      expect stage.height + 44.0 <= F64(height)
      expect (stage.height - 0.58 * stage.width).abs() < 1.0
    }
  }
}

test "clicking, typing and reloading at random breaks nothing" {
  set_time_limit(120s)
  open_tab(each("/", "/?arch=cathedral&chain=7")).run_random_steps(80)
}

test "however many lines meet at a diamond, the caption keeps off the stage and the gallery" {
  set_time_limit(120s)
  lines = List.filled_by(each(3, 141), height => line_through((14, 40), (15, height)))
  attempt = Attempt {
    puzzle: Puzzle { commission: :cathedral, number: 1 },
    sketch: Sketch { lines },
  }

  tab = open_blank_tab()
  store_game(tab, attempt)
  tab.visit("/")
  press_at(tab, 14, "escape")
  expect caption(tab).starts_with("Lines meet at 14, with slopes of −40, −39")
  for width in [360, 390, 800, 1024, 1280] {
    tab.resize(width, 800)
    words = tab.bounding_box(css(".caption .words"))
    expect ["#stage", "nav"].all(part => not words.overlaps(tab.bounding_box(css(part))))
  }
}
