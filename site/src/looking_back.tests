import test_tabs { BrowserTab, css, open_tab }
import ./app
import ./old_journals { journal_before_seals }
import ./player {
  caption, cathedral_answer, cathedral_proof, look_to_the_end, name_by_keys,
  open_and_win_footbridge, open_cathedral, open_footbridge, open_saved, press_at, pull_tassels,
  read_by_keys, reward, rule_by_keys, saved_text, shaded_at, verdict,
}

with test_tabs

fn steps(tab: BrowserTab) -> List<Text> { tab.texts(css(".steps li")) }

fn rival(tab: BrowserTab) -> Text { tab.texts(css(".step-controls p")).join("") }

test "each step has its moment's pins, count and shading, in a new win or an old one" {
  set_time_limit(120s)
  tab = if each(true, false) {
    open_and_win_footbridge([1, 15, 8])
  } else {
    open_saved(journal_before_seals)
  }

  look_to_the_end(tab)
  expect steps(tab)
    == ["The hooks alone 414", "35 cm at 1 69", "33 cm at 15 11", "16 cm at 8 1 left one chain"]
  expect caption(tab) == "16 cm at 8: 1 possible chain. This reading left one chain."
  expect tab.texts(css(".pin")) == ["40", "35", "16", "33", "38"]
  expect tab.count(css(".shading, .rival")) == 0 and rival(tab) == ""

  tab.tap("Earlier step")
  expect caption(tab) == "33 cm at 15: 11 possible chains."
  expect tab.texts(css(".pin")) == ["40", "35", "33", "38"] and tab.is_visible("Step 3 of 4")
  for _ in 0..2 { tab.tap("Earlier step") }
  expect caption(tab) == "The hooks alone: 414 possible chains." and tab.is_disabled("Earlier step")
  expect tab.texts(css(".pin, .heights li")) == ["40", "38"] and shaded_at(tab, 8) == (0.0, 36.0)
}

test "a lucky win's last step draws its rival, and lists the weights" {
  set_time_limit(120s)
  tab = open_and_win_footbridge([8, 4, 12])
  look_to_the_end(tab)
  expect steps(tab) == ["The hooks alone 414", "16 cm at 8 41", "20 cm at 4 4", "18 cm at 12 2"]
  expect shaded_at(tab, 2) == (22.0, 30.0)
  expect rival(tab) == "The rival has 8 kg at 2 and 6 kg at 11."

  // It drops by 9 cm a step to 22 cm at 2, and then by 1.
  expect tab.attribute(css(".rival polyline"), "points") is some(points)
    and points.starts_with("80.0,85.0 132.5,179.5 185.0,274.0 237.5,284.5 ")
  expect tab.attribute(css(".rival g", text: "8"), "transform") == "translate(185.0,274.0)"
  tab.click("Earlier step")
  expect tab.count(css(".rival")) == 0 and rival(tab) == ""
}

test "the rival's weights cover no height or slope tag, on a phone or a desk" {
  set_time_limit(240s)
  tab = open_cathedral()
  tab.set_reduced_motion(true)
  read_by_keys(tab, [1, 27, 14, 15, 7, 21])
  rule_by_keys(tab, [(0, 1), (27, 28), (14, 15)])
  name_by_keys(tab, cathedral_answer)
  look_to_the_end(tab)
  expect rival(tab)
    == "The rival has 4 kg at 1, 4 kg at 3, 8 kg at 12, 2 kg at 15, 7 kg at 20 and 6 kg at 25."

  // A phone shows only the newest reading's height.
  for (width, heights) in [(390, 1), (1280, 8)] {
    tab.resize(width, 800)
    discs = tab.bounding_boxes(css(".rival circle"))
    numbers = tab.bounding_boxes(css(".pin text, .slope-tag"))
    expect discs.size == 6 and numbers.size == heights + 3
    for disc in discs {
      expect numbers.all(
        number => disc.x + disc.width < number.x
          or number.x + number.width < disc.x
          or disc.y + disc.height < number.y
          or number.y + number.height < disc.y
      )
    }
  }
}

test "one reading can both show up a wrong answer and leave one chain" {
  set_time_limit(120s)
  tab = open_footbridge()
  read_by_keys(tab, [8, 4, 12])
  name_by_keys(tab, [(8, 2), (6, 11)])
  press_at(tab, 2, "backspace")
  name_by_keys(tab, [(4, 4)])
  look_to_the_end(tab)
  expect tab.texts(css(".steps b")) == ["414", "41", "4", "2", "1"]
    and tab.count(css(".steps em")) == 1
  expect steps(tab)[4] == "30 cm at 2 1 showed up a wrong answer and left one chain"
}

test "a win with no reading has one step" {
  tab = open_tab("/?arch=gate&chain=1")
  name_by_keys(tab, [(8, 6)])
  tab.click("Look back")
  expect steps(tab) == ["The hooks alone 16"] and rival(tab) == "The rival has 6 kg at 2."
  expect tab.is_disabled("Earlier step") and tab.is_disabled("Later step")
}

test "a Cathedral's thirteen steps fit a phone" {
  set_time_limit(240s)
  tab = open_cathedral()
  tab.resize(320, 700)
  read_by_keys(tab, cathedral_proof)
  name_by_keys(tab, cathedral_answer)
  expect verdict(tab).starts_with("Proved") and tab.count(css(".seal")) == 0
  expect reward(tab) == "★★★ Level with par"
  look_to_the_end(tab)
  expect tab.texts(css(".steps b")).join("; ")
    == "1,727,708,673; 147,174,510; 13,461,113; 282,753; 36,874; 1,730; 1,710; 93; 29; 6; 3; 1; 1"
  expect steps(tab)[11].ends_with("at 18 1 left one chain") and tab.count(css(".steps em")) == 2
  expect steps(tab)[12].ends_with("at 19 1 ruled nothing out")
  expect not tab.overflows_horizontally(css("html"))
}

test "the chain hangs uncurtained with its weights and the player's lines, until the arch returns" {
  tab = open_footbridge()
  tab.set_reduced_motion(true)
  for label in ["Lift here", "Position 0, 40 cm", "Position 1, 35 cm"] { tab.click(label) }
  name_by_keys(tab, [(4, 4), (6, 11)])
  tab.click("Look back")
  expect tab.attribute(css(".hindsight .open-links"), "points")
    == "80.0,85.0 290.0,295.0 657.5,368.5 920.0,106.0"
  expect tab.texts(css(".hindsight .weight")) == ["4", "6"] and tab.is_visible(css(".chalk-line"))
  expect not tab.is_visible(css(".stone, .hem"))
  tab.click("Back to the arch")
  expect tab.is_visible(css(".stone")) and not tab.is_visible(css(".chalk-line, .hem"))
}

test "the keys step both ways and return, and nothing that's done meanwhile is saved" {
  set_time_limit(120s)
  tab = open_and_win_footbridge([8, 4])
  saved = saved_text(tab)
  tab.press_in("Look back", "enter")
  expect tab.is_focused(css(".step-controls"))
  for (key, step) in [
    ("left", 1), ("right", 2), ("right", 3), ("right", 3), ("left", 2), ("c", 2), ("l", 2),
    ("9", 2),
  ] {
    tab.press(key)
    expect tab.is_visible("Step {step} of 3")
  }

  pull_tassels(tab, [2])
  tab.press("escape")
  expect tab.is_focused("Look back") and saved_text(tab) == saved
}

test "opening another puzzle ends it, even one that's been won" {
  set_time_limit(120s)
  tab = open_and_win_footbridge([8])
  tab.visit("/?arch=gate&chain=1")
  name_by_keys(tab, [(8, 6)])
  tab.click("Look back")
  tab.click(each("Footbridge, 3 of 3 stars", "New chain"))
  expect tab.count(css(".hindsight, .steps, .step-controls")) == 0
  tab.back()
  expect tab.is_visible("Look back") and tab.count(css(".hindsight")) == 0
}
