import test_tabs { css, open_tab }
import ./app

with test_tabs

test "the page fits its window, and a hint doesn't move the stage or spill onto it" {
  tab = open_tab("/?arch=cathedral&chain=1")
  tab.resize(each(360, 800, 1024, 1280), 800)
  stage = tab.bounding_box(css("#stage"))
  tab.click("Hint (+1)")
  expect tab.bounding_box(css("#stage")) == stage
  expect not tab.bounding_box(css(".caption p")).overlaps(stage)
  expect not tab.overflows_horizontally(css("html"))
}
