import test_tabs { BrowserTab, css, open_tab }
import ./app
import ./player {
  caption, click_at, cost, drag_line, open_cathedral, open_footbridge, press_at, read_by_keys,
  score, shaded_at, slopes, stage,
}

with test_tabs

fn sign(tab: BrowserTab) -> List<Text> { tab.texts(css(".lantern-sign > *")) }

test "the lantern counts and shades until the next reading, beside a hint and across a reload" {
  tab = open_footbridge()
  press_at(tab, 8, "c")
  expect sign(tab) == ["414 possible chains", "0 to 36 cm at position 8"]
  expect shaded_at(tab, 8) == (0.0, 36.0)
  tab.click("Lift here")
  expect sign(tab).is_empty() and tab.count(css(".shading")) == 0

  tab.click("Hint (+1)")
  hint = caption(tab)
  tab.click("Lantern (+1)")
  expect sign(tab) == ["41 possible chains", "16 cm at position 8"]
  if each(false, true) { tab.reload() }
  press_at(tab, 4, "c")
  expect sign(tab) == ["41 possible chains", "12 to 28 cm at position 4"]
  expect shaded_at(tab, 4) == (12.0, 28.0)
  expect caption(tab) == hint and tab.count(css(".beacon")) == 1
  expect tab.is_disabled("Lantern (+1)") and not tab.is_visible("Hint (+1)")
  expect score(tab) == ["Cost 4 Par 4", "1 reading + 1 hint + 2 lanterns"]
}

test "a hint, a line and a weight leave the lantern lit, and an answer puts it out" {
  set_time_limit(120s)
  tab = open_footbridge()
  for label in ["Lantern (+1)", "Hint (+1)", "Position 0, 40 cm", "Position 16, 38 cm"] {
    tab.click(label)
  }

  press_at(tab, 4, each("4", "8"))
  press_at(tab, 11, "6")
  expect sign(tab)[0] == "414 possible chains" and tab.count(css(".beacon")) == 1
  tab.click("Name the weights")
  expect sign(tab).is_empty() and tab.count(css(".shading, .beacon")) == 0
}

test "when one chain is left, the lantern says only that" {
  tab = open_tab("/?arch=footbridge&chain=2")
  read_by_keys(tab, [1, 15, 8])
  press_at(tab, 7, "c")
  expect sign(tab) == ["Only one chain is possible"] and tab.count(css(".shading")) == 0
}

test "shading that narrows to one height makes no pin, and no line snaps to it" {
  tab = open_footbridge()
  read_by_keys(tab, [2, 4])
  press_at(tab, 3, "c")
  expect sign(tab)[1] == "25 cm at position 3" and shaded_at(tab, 3) == (25.0, 25.0)
  click_at(tab, 3.0, 25.0)
  expect tab.count(css(".ring")) == 0
    and tab.count(css(".pin")) == 4
    and tab.is_enabled("Lift here")
  drag_line(tab, (0.0, 40.0), (3.0, 25.8))
  expect slopes(tab) == ["−4.67"]
}

test "two tabs share one lantern, and pay for it once" {
  (first, second) = (open_footbridge(), open_footbridge())
  for tab in [first, second] { tab.press("c") }
  for tab in [first, second] {
    expect sign(tab)[0] == "414 possible chains" and cost(tab) == 1
  }
}

test "a double click buys a hint or a lantern, and never both" {
  set_time_limit(120s)
  tab = open_footbridge()
  tab.resize(each(360, 1280), 800)
  tab.double_click(each("Hint (+1)", "Lantern (+1)"))
  expect cost(tab) == 1
}

test "an untouched Cathedral's sign fits the stage, moves nothing, and covers no pin or hint" {
  set_time_limit(120s)
  tab = open_cathedral()
  tab.resize(each(320, 700, 1280), 800)
  frame = tab.bounding_box(stage())
  tab.tap("Lantern (+1)")
  tab.tap("Hint (+1)")
  expect sign(tab)[0] == "1,727,708,673 possible chains" and tab.bounding_box(stage()) == frame
  box = tab.bounding_box(css(".lantern-sign"))
  expect frame.x < box.x and box.x + box.width < frame.x + frame.width
  expect not tab.bounding_boxes(css(".pin circle, .shading, .caption p"))
    .any(other => other.overlaps(box))
}

test "a long hint has room beside the lantern's button, at any width" {
  set_time_limit(120s)
  tab = open_footbridge()
  read_by_keys(tab, [15])
  tab.click("Hint (+1)")
  expect caption(tab).starts_with("The chain must be straight from 15 to 16.")
  for width in [320, 371, 761, 1001, 1251] {
    tab.resize(width, 800)
    expect tab.bounding_box(css(".caption p")).height <= tab.bounding_box(css(".caption")).height
  }
}
