// Plays two different chains side by side, reading only where they agree. Until the win, nothing
// but the puzzle's number may tell the pages apart.
//
//     position         0  1  2  3  4  5  6  7  8  9 10 11 12 13 14 15 16
//     Footbridge 1    40 35 30 25 20 19 18 17 16 15 14 13 18 23 28 33 38    4 kg at 4, 6 kg at 11
//     Footbridge 110  40 35 30 25 20 15 16 17 18 19 20 21 22 23 28 33 38    6 kg at 5, 4 kg at 13
import random { Rng }
import test_tabs { BrowserTab, css, open_tab }
import ./app
import ./player {
  click_at, drag_line, hang, pick_pin, pick_typed, point_to, press_at, pull_tassels,
}

with test_tabs

const agreed: List<Int> = [1, 2, 3, 4, 7, 13, 14, 15]

fn open_twins() -> (BrowserTab, BrowserTab) {
  (open_tab("/?arch=footbridge&chain=1"), open_tab("/?arch=footbridge&chain=110", browser: "twin"))
}

// All that the page says, the state of its controls, and what it has saved.
fn words(tab: BrowserTab) -> Text {
  said = "{tab.title()} {tab.screen()} {tab.texts(css("body")).join("")} {tab.count(css("body *"))}"
  saved = tab.stored_keys(:local).map(key => "{key} {tab.stored(:local, key) else ""}").join("")
  (said + saved).replace("=110", "=1").replace("Chain 110", "Chain 1").replace(":110", ":1")
}

// A test can't ask for an element's markup, so these are the attributes that it looks for.
const attributes: List<Text> = [
  "class", "id", "title", "href", "disabled", "hidden", "data-tip", "aria-label", "aria-current",
  "aria-pressed", "transform", "d", "points", "x", "y", "x1", "x2", "y1", "y2", "cx", "cy", "r",
  "width", "height", "fill", "stroke", "opacity", "stroke-dasharray",
]

// The attributes of an element and of all that's inside it, whether or not it shows.
fn markup(tab: BrowserTab, path: Str, names: [Text]) -> List<Text> {
  var found = List<Text>()
  for name in names {
    if tab.attribute(css(path), name) is some(value) { found.push("{path} {name}={value}") }
  }

  children = tab.count(css("{path} > *"))
  if children == 0 { return found }
  used_inside = names.filter(name => tab.count(css("{path} [{name}]")) > 0)
  for child in 1..=children {
    found.append(markup(tab, "{path} > :nth-child({child})", used_inside))
  }

  found
}

type Step =
  | read(Int)
  | pick_pin(Int)
  | hang(position: Int, weight: Int)
  | hint
  | lantern
  | undo
  | reload

fn draw_step(edit rng: Rng) -> Step {
  match rng.below(14) {
    0..=2 => :read(agreed[rng.below(agreed.size)])
    3..=5 => :pick_pin(rng.below(10))
    6..=7 => :hang(rng.between(1, 15), rng.between(2, 9))
    8..=9 => :hint
    10 => :undo
    11..=12 => :lantern
    else => :reload
  }
}

fn take_step(tab: BrowserTab, step: Step) {
  match step {
    :read(position) => press_at(tab, position, "l")
    :pick_pin(index) => {
      place = 1 + index % tab.count(css(".heights li"))
      tab.click(css(".heights li:nth-child({place}) button"))
    }
    :hang(position, weight) => press_at(tab, position, "{weight}")
    :hint => if tab.is_visible("Hint (+1)") { tab.click("Hint (+1)") }
    :lantern => tab.press("c")
    :undo => tab.press("ctrl+z")
    :reload => tab.reload()
  }
}

test "twins say and save the same after random steps" {
  set_time_limit(120s)
  (first, second) = open_twins()
  var rng = random.new(each(1..=6))
  for _ in 0..20 {
    step = draw_step(edit rng)
    for tab in [first, second] { take_step(tab, step) }
    expect words(first) == words(second)
  }

  for tab in [first, second] { take_step(tab, :read(5)) }
  expect words(first) != words(second)
}

test "twins have the same markup, even when the weights that hang are right for just one" {
  set_time_limit(240s)
  (first, second) = open_twins()
  steps: List<Step> = [
    :read(1), :read(15), :read(7), :hang(11, 6), :hang(4, 4),
    :pick_pin(0), :pick_pin(1), :pick_pin(3), :pick_pin(4), :pick_pin(1), :pick_pin(2), :hint,
    :lantern,
  ]
  for tab in [first, second] {
    for step in steps { take_step(tab, step) }
    expect tab.is_enabled("Name the weights")
  }

  expect words(first) == words(second)
  drawn = markup(first, ".page", attributes)
  expect drawn.any(line => line.contains("class=cord fits"))
  expect drawn.any(line => line.contains("class=shading"))
  expect drawn == markup(second, ".page", attributes)
}

test "a corner at one twin's kink isn't crossed out on the other, until a reading parts them" {
  set_time_limit(120s)
  (first, second) = open_twins()
  for tab in [first, second] {
    for position in agreed { take_step(tab, :read(position)) }
    for position in [0, 7] {
      pick_typed(tab, 5, 15)
      pick_pin(tab, position)
    }

    take_step(tab, :hang(5, 6))
    expect tab.count(css(".corner")) == 1
  }

  expect words(first) == words(second)
  for tab in [first, second] { take_step(tab, :read(9)) }
  expect first.count(css(".cross")) == 1 and second.count(css(".cross")) == 0
}

test "the pointer does the same on twins, at the hidden kinks of each" {
  set_time_limit(240s)
  (first, second) = open_twins()
  for tab in [first, second] { tab.set_reduced_motion(true) }
  for (position, height) in [(4.0, 20.8), (11.0, 13.8), (5.0, 15.8), (13.0, 23.8)] {
    expect do_the_same(first, second, tab => click_at(tab, position, height))
    expect do_the_same(first, second, tab => {
      click_at(tab, 0.0, 40.0)
      point_to(tab, position, height)
    })

    expect do_the_same(first, second, tab => drag_line(tab, (16.0, 38.0), (position, height)))
    expect do_the_same(first, second, tab => hang(tab, 4, position.to_int_clamped(1, 15)))
  }

  expect do_the_same(first, second, tab => pull_tassels(tab, agreed))
  expect not do_the_same(first, second, tab => pull_tassels(tab, [6]))
}

// Whether the pages have the same words after the same action, and every shape in the same place.
fn do_the_same(first: BrowserTab, second: BrowserTab, act: fn(BrowserTab)) -> Bool {
  shapes = css(":is(#stage, nav) :is(path, circle, polyline, polygon, line, text)")
  act(first)
  seen = (words(first), first.bounding_boxes(shapes))
  act(second)
  seen == (words(second), second.bounding_boxes(shapes))
}
