// Steps that the page tests share. They find places on the stage by their own arithmetic.
import json
import test_tabs { BrowserTab, css, open_blank_tab, open_tab }
import ./rules/commission { Commission }
import ./rules/journal { Attempt, Journal }

// Footbridge 1 has 4 kg at 4 and 6 kg at 11, so its slopes are -5, -1 and 5, and its heights are:
//
//     position   0  1  2  3  4  5  6  7  8  9 10 11 12 13 14 15 16
//     height    40 35 30 25 20 19 18 17 16 15 14 13 18 23 28 33 38
pub fn open_footbridge() -> BrowserTab { open_tab("/?arch=footbridge&chain=1") }

// Footbridge 4 has 8 kg at 4 and 2 kg at 9, so its slopes are -7, 1 and 3, and its heights are:
//
//     position   0  1  2  3  4  5  6  7  8  9 10 11 12 13 14 15 16
//     height    40 33 26 19 12 13 14 15 16 17 20 23 26 29 32 35 38
pub fn open_fourth_footbridge() -> BrowserTab { open_tab("/?arch=footbridge&chain=4") }

pub fn open_cathedral() -> BrowserTab { open_tab("/?arch=cathedral&chain=17") }

// That Cathedral's weights, each with its position, and twelve readings that leave no other chain.
pub const cathedral_answer: List<(Int, Int)> = [(8, 24), (3, 20), (4, 17), (4, 14), (4, 10), (8, 2)]
pub const cathedral_proof: List<Int> = [1, 27, 14, 15, 7, 8, 21, 22, 11, 12, 18, 19]

// Opens the page with no puzzle in its address, and this text as its saved journal.
pub fn open_saved(journal: Str) -> BrowserTab {
  tab = open_blank_tab()
  tab.store(:local, "journal", journal)
  tab.visit("/")
  tab
}

// Replaces the saved journal with one that has just this game.
pub fn store_game(tab: BrowserTab, attempt: Attempt) {
  tab.store(:local, "journal", json.encode(Journal { attempts: [attempt] }))
}

pub fn saved_text(tab: BrowserTab) -> Text {
  tab.stored(:local, "journal") else panic("nothing's saved")
}

pub fn stage() -> Text { css("#stage") }

pub fn x_of(position: F64) -> F64 { 80.0 + 52.5 * position }

pub fn y_of(height: F64) -> F64 { 505.0 - 10.5 * height }

pub fn point_to(tab: BrowserTab, position: F64, height: F64) {
  tab.point_at(stage(), x_of(position), y_of(height))
}

pub fn click_at(tab: BrowserTab, position: F64, height: F64) {
  point_to(tab, position, height)
  tab.pointer_down()
  tab.pointer_up()
}

pub fn pull_tassels(tab: BrowserTab, positions: [Int]) {
  for position in positions { click_at(tab, F64(position), -2.0) }
}

// Each end is a position and a height.
pub fn drag_line(tab: BrowserTab, from: (F64, F64), to: (F64, F64)) {
  point_to(tab, from.0, from.1)
  tab.pointer_down()
  point_to(tab, to.0, to.1)
  tab.pointer_up()
}

pub fn press_at(tab: BrowserTab, position: Int, key: Str) {
  cursor = tab.texts(css("output b"))[0].to_int() else panic("the plumb line has no position")
  for _ in 0..(position - cursor).abs() {
    tab.press(if position < cursor { "left" } else { "right" })
  }

  tab.press(key)
}

pub fn slopes(tab: BrowserTab) -> List<Text> { tab.texts(css(".lines li")) }

pub fn hang(tab: BrowserTab, weight: Int, position: Int) {
  click_at(tab, F64(position), 2.0)
  tab.click("Hang {weight} kg")
}

pub fn weights(tab: BrowserTab) -> List<Text> { tab.texts(css(".weights li")) }

pub fn caption(tab: BrowserTab) -> Text { tab.texts(css(".caption p")).join("") }

// Hangs and names the right weights, in a tab that already has Footbridge 1 open.
pub fn name_footbridge_by_mouse(tab: BrowserTab) {
  hang(tab, 4, 4)
  hang(tab, 6, 11)
  tab.click("Name the weights")
}

pub fn read_by_keys(tab: BrowserTab, positions: [Int]) {
  for position in positions { press_at(tab, position, "l") }
}

// Picks the hook or the reading at a position, in the notebook.
pub fn pick_pin(tab: BrowserTab, position: Int) {
  tab.press_in(css(".heights [aria-label^='Position {position},']"), "enter")
}

pub fn pick_typed(tab: BrowserTab, position: Int, height: Int) {
  tab.type("Position of another point", "{position}")
  tab.type("Its height in cm", "{height}")
  tab.press_in("Pick", "enter")
}

// Each line is given by the positions of two pins.
pub fn rule_by_keys(tab: BrowserTab, lines: [(Int, Int)]) {
  for (from, to) in lines {
    pick_pin(tab, from)
    pick_pin(tab, to)
  }
}

// Opens Footbridge 4, and rules its two end stretches, whose lines meet at 5, 5 cm up.
pub fn rule_both_ends(more_readings: [Int]) -> BrowserTab {
  tab = open_fourth_footbridge()
  read_by_keys(tab, [1, 15] + more_readings)
  rule_by_keys(tab, [(0, 1), (15, 16)])
  tab
}

// The position and the height of each such shape on the stage, from left to right.
pub fn marks(tab: BrowserTab, shape: Str, commission: Commission) -> List<(Int, Int)> {
  step = 840.0 / F64(commission.span)
  var found = List<(Int, Int)>()
  for i in 1..=tab.count(css(shape)) {
    moved = tab.attribute(css(":nth-child({i} of {shape})"), "transform") else panic("no place")
    numbers = moved.trim_chars(ascii_set("translate()")).split(',').list()
    [x, y] = numbers.filter_map(number => number.to_float()) else panic("that isn't a place")
    (position, height) = ((x - 80.0) / step, (505.0 - y) / step * F64(commission.pull))
    found.push((nearest_whole(position), nearest_whole(height)))
  }

  found.sorted()
}

fn nearest_whole(number: F64) -> Int { number.round().to_int() else panic("that isn't a number") }

pub fn diamonds(tab: BrowserTab) -> List<(Int, Int)> { marks(tab, ".corner", :footbridge) }

pub fn crosses(tab: BrowserTab) -> List<(Int, Int)> { marks(tab, ".cross", :footbridge) }

// The lowest and the highest height that are shaded at one of a Footbridge's positions.
pub fn shaded_at(tab: BrowserTab, position: Int) -> (F64, F64) {
  outline = tab.attribute(css(".shading"), "points") else panic("nothing is shaded")
  var heights = List<F64>()
  for place in outline.words() {
    y = place.strip_prefix("{x_of(F64(position)).to_fixed(1)},") else continue
    heights.push((505.0 - (y.to_float() else panic("that isn't a number"))) / 10.5)
  }

  [highest, lowest] = heights else panic("the outline should pass each position twice")
  (lowest, highest)
}

// Each is a weight and its position.
pub fn name_by_keys(tab: BrowserTab, hung: [(Int, Int)]) {
  for (weight, position) in hung { press_at(tab, position, "{weight}") }
  tab.press_in("Name the weights", "enter")
}

// Opens Footbridge 1 in a new tab, takes these readings and names the right weights, all by keys.
pub fn open_and_win_footbridge(readings: [Int]) -> BrowserTab {
  tab = open_footbridge()
  read_by_keys(tab, readings)
  name_by_keys(tab, [(4, 4), (6, 11)])
  tab
}

pub fn look_to_the_end(tab: BrowserTab) {
  tab.click("Look back")
  while tab.is_enabled("Later step") { tab.click("Later step") }
}

pub fn verdict(tab: BrowserTab) -> Text { tab.texts(css(".caption b")).join("") }

// The stars, the cost against par and any seal, as they're given under the arch.
pub fn reward(tab: BrowserTab) -> Text { tab.texts(css(".curtain-call p")).join("") }

pub fn cost(tab: BrowserTab) -> Int {
  shown = tab.texts(css(".total b")).join("")
  shown.strip_prefix("Cost ")?.to_int() else panic("the notebook shows no cost")
}

// The line with the cost and par, and then the one that says what was paid for.
pub fn score(tab: BrowserTab) -> List<Text> { tab.texts(css(".score p")) }
