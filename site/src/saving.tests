import json
import random
import test_tabs { css, open_blank_tab, open_tab, wait }
import ./app
import ./player {
  click_at, cost, drag_line, hang, name_by_keys, name_footbridge_by_mouse, open_footbridge,
  open_saved, pull_tassels, read_by_keys, reward, saved_text, score, slopes, store_game, verdict,
  weights,
}
import ./rules/commission { Commission }
import ./rules/journal { Attempt, Journal }
import ./rules/puzzle { Puzzle }

with test_tabs

test "a visit with no puzzle in its address, or a broken one, starts at the first gate" {
  tab = open_tab(each("/", "/?arch=moat&chain=1", "/?arch=citadel&chain=1000", "/?arch=citadel"))
  expect tab.address() == "/?arch=gate&chain=4"
  expect tab.is_visible("The Gate") and tab.texts(css(".pin")) == ["30", "26"]
}

test "a game is still there after another commission, and on the next visit" {
  tab = open_footbridge()
  pull_tassels(tab, [2])
  drag_line(tab, (0.0, 40.0), (2.0, 30.0))
  hang(tab, 5, 9)
  tab.click("Citadel")
  expect tab.count(css(".pin")) == 2 and slopes(tab).is_empty() and weights(tab).is_empty()
  tab.click("Footbridge")
  tab.visit("/")
  expect tab.texts(css(".pin")) == ["40", "30", "38"]
  expect slopes(tab) == ["−5"] and weights(tab) == ["5 kg at 9"]
}

test "the plumb line and a half-ruled line don't carry over to another puzzle" {
  tab = open_footbridge()
  click_at(tab, 16.0, 38.0)
  expect tab.texts(css("output")) == ["Position 15"] and tab.count(css(".ring")) == 1
  tab.click("Gate")
  expect tab.texts(css("output")) == ["Position 1"] and tab.count(css(".ring")) == 0
}

test "Back undoes an accidental New chain" {
  tab = open_footbridge()
  tab.click("Lift here")
  tab.click("New chain")
  expect tab.is_visible("The Footbridge") and tab.count(css(".pin")) == 2
  tab.back()
  expect tab.texts(css(".pin")) == ["40", "35", "38"]
}

test "a game that Back returned to is the one that its commission opens" {
  tab = open_footbridge()
  tab.click("Lift here")
  tab.click("New chain")
  tab.back()
  tab.click("Citadel")
  tab.click("Footbridge")
  expect tab.texts(css(".pin")) == ["40", "35", "38"]
}

test "however a begun game was reached, its commission and the next visit return to it" {
  tab = open_footbridge()
  tab.click("Lift here")
  tab.click("New chain")
  tab.click("Hang 3 kg")
  tab.click("New chain")
  match each("back", "back twice", "forward", "link") {
    "back" => tab.back()
    "back twice" => for _ in 0..2 { tab.back() }
    "forward" => {
      for _ in 0..2 { tab.back() }
      tab.forward()
    }
    else => tab.visit("/?arch=footbridge&chain=1")
  }

  left_at = tab.address()
  if each(true, false) {
    tab.click("Citadel")
    tab.click("Footbridge")
  } else {
    tab.visit("/")
  }

  expect tab.address() == left_at
}

test "a commission's button passes over a linked chain that hasn't been played" {
  tab = open_tab("/?arch=citadel&chain=5")
  read_by_keys(tab, [3])
  tab.visit("/?arch=citadel&chain=6")
  for commission in ["Gate", "Citadel"] { tab.click(commission) }
  expect tab.address() == "/?arch=citadel&chain=5"
}

test "two tabs on one chain share their readings" {
  (first, second) = (open_footbridge(), open_footbridge())
  second.click("Move right")
  first.click("Lift here")
  second.click("Lift here")
  for tab in [first, second] { expect tab.texts(css(".pin")) == ["40", "35", "30", "38"] }
}

test "a finished arch stays in the gallery" {
  tab = open_footbridge()
  name_footbridge_by_mouse(tab)
  tab.click("New chain")
  tab.reload()
  expect tab.is_visible("Footbridge, 3 of 3 stars") and tab.texts(css("nav .stars")) == ["★★★"]
  expect tab.attribute(css("nav polyline"), "points")
    == "80.0,480.0 290.0,270.0 657.5,196.5 920.0,459.0"
}

test "the game can be played when what's saved is damaged, and nothing more can be saved" {
  tab = open_saved("not a journal")
  tab.set_storage_full(true)
  tab.click("Lift here")
  tab.click("Move right")
  tab.click("Lift here")
  expect tab.texts(css(".pin")) == ["30", "25", "20", "26"]
}

const notice = "Your saved games and arches couldn’t be read, so the page is starting afresh."

fn notice_box() -> Text { css("[data-kind=warning]", showing: notice) }

test "a save that's cut short gets a notice, which is in view and outlasts the next move" {
  set_time_limit(120s)
  width = each(390, 1280)
  tab = open_tab("/?arch=gate&chain=1")
  tab.resize(width, 700)
  expect not tab.is_visible(notice)
  name_by_keys(tab, [(8, 6)])
  damaged = saved_text(tab).first_bytes(saved_text(tab).size - 10)
  tab.store(:local, "journal", damaged, is_heard: false)
  tab.reload()
  expect tab.is_visible(notice)
  box = tab.bounding_box(notice_box())
  expect 0.0 <= box.x < box.x + box.width <= F64(width)
    and 0.0 <= box.y < box.y + box.height <= 700.0

  read_by_keys(tab, [3])
  wait(1m)
  expect tab.is_visible(notice) and tab.stored(:local, "journal.unread") == damaged
  tab.reload()
  expect tab.count(css(".pin")) == 3 and cost(tab) == 1 and not tab.is_visible(notice)
}

test "the notice outlasts a change of puzzle, and stays away once it's dismissed" {
  tab = open_saved("not a journal")
  tab.press("escape")
  tab.click("Citadel")
  expect tab.count(notice_box()) == 1
  tab.click("Dismiss")
  tab.click("Lift here")
  wait(1s)
  expect tab.count(notice_box()) == 0
}

// Its wrong answer is 12 cm out at each of 7, 8 and 9, and earned the reading at 7.
const first_version_journal = `{"attempts":[{"puzzle":{"commission":"footbridge","number":1},`
  + `"moves":[{"lift":1},"ask_for_hint",{"name":[0,0,0,0,0,0,0,4,0,6,0,0,0,0,0,0,0]}],`
  + `"sketch":{"lines":[{"left":{"position":0,"height":40},"right":{"position":1,"height":35}}],`
  + `"guesses":[{"position":7,"weight":4},{"position":9,"weight":6}]}}],`
  + `"monuments":[{"puzzle":{"commission":"gate","number":4},"stars":2}]}`

test "a game that the first version saved opens as it was left" {
  tab = open_saved(first_version_journal)
  expect tab.texts(css(".heights li")) == ["at 0 40", "at 1 35", "at 7 17", "at 16 38"]
  expect slopes(tab) == ["−5"] and weights(tab) == ["4 kg at 7", "6 kg at 9"]
  expect score(tab) == ["Cost 4 Par 4", "2 readings + 1 wrong answer + 1 hint"]
  expect tab.is_visible("Gate, 2 of 3 stars")
}

// A tab may not hear another's write, as when it's frozen, and then finds it at its next save.
type Discovery = on_opening | from_another_tab | at_the_next_move

test "however a save is damaged, and whenever that's found, the page keeps its games or says so" {
  set_time_limit(240s)
  discovery = each(Discovery.all)
  whole = first_version_journal
  var rng = random.new(5)
  var texts: List<Text> = [
    whole,
    "",
    "null",
    "[]",
    whole.replace("ask_for_hint", "a_later_versions_move"),
    whole.replace(`"number":4`, `"number":1000`),
  ]
  for _ in 0..6 {
    at = rng.below(whole.size)
    texts.push(whole[..at])
    texts.push(whole[..at] + whole[at + 1..])
  }

  for i, text in texts {
    tab = open_blank_tab(browser: "player {i}")
    tab.store(:local, "journal", whole)
    tab.visit("/?arch=gate&chain=1")
    tab.store(:local, "journal", text, is_heard: discovery == :from_another_tab)
    if discovery == :on_opening { tab.reload() }
    is_unreadable = json.try_decode<Journal>(text) is none
    starts_afresh = is_unreadable and discovery == :on_opening
    expect tab.count(notice_box()) == Int(starts_afresh)
    read_by_keys(tab, [3, 4])
    expect tab.count(notice_box()) == Int(starts_afresh) and tab.count(css(".pin")) == 4
    if is_unreadable {
      expect tab.stored(:local, "journal.unread") == text
      tab.visit("/?arch=footbridge&chain=1")
      expect cost(tab) == if starts_afresh { 0 } else { 4 }
      expect tab.is_visible("Gate, 2 of 3 stars") != starts_afresh
    }

    tab.close()
  }
}

// The chains are pinned by a test that runs as native code, but the page runs as JavaScript.
test "a link opens the chain that's pinned for its number" {
  set_time_limit(120s)
  puzzle = Puzzle { commission: each(Commission.all), number: each(1, 999) }
  won = Attempt { puzzle, moves: [:name(puzzle.chain().weights)] }
  tab = open_blank_tab()
  store_game(tab, won)
  tab.visit("/?arch={puzzle.commission.name}&chain={puzzle.number}")
  expect tab.count(css("#stage.solved")) == 1
}

// Were it to pass over just the hidden chain itself, its choice would depend on that chain.
test "New chain goes by the hooks, and always changes them" {
  tab = open_tab("/")
  for _ in 0..20 {
    hooks = tab.texts(css(".pin"))
    tab.click("New chain")
    expect tab.texts(css(".pin")) != hooks
  }
}

test "leafing through new chains forgets no game" {
  set_time_limit(120s)
  tab = open_footbridge()
  tab.click("Lift here")
  tab.click("Gate")
  for _ in 0..100 { tab.click("New chain") }
  tab.click("Footbridge")
  expect tab.texts(css(".pin")) == ["40", "35", "38"]
}

test "a won game keeps its cost after a reload, and winning it loses no other" {
  set_time_limit(120s)
  tab = open_tab("/?arch=citadel&chain=5")
  read_by_keys(tab, [3])
  citadel = tab.texts(css(".heights li"))
  tab.visit("/?arch=footbridge&chain=1")
  read_by_keys(tab, [1, 15, 8])
  for aid in ["Hint (+1)", "Lantern (+1)"] { tab.click(aid) }
  name_by_keys(tab, [(4, 4), (6, 11)])
  for _ in 0..2 {
    expect verdict(tab).starts_with("Proved") and tab.count(css(".seal")) == 0
    expect score(tab) == ["Cost 5 Par 4", "3 readings + 1 hint + 1 lantern"]
    expect reward(tab) == "★★☆ 1 over par"
    tab.reload()
  }

  tab.click("Citadel")
  expect tab.address() == "/?arch=citadel&chain=5"
  expect citadel.size == 3 and tab.texts(css(".heights li")) == citadel
}
