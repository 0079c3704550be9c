// Which puzzle an address, a link, New chain and Back each open.
import test_tabs { css, open_blank_tab, open_tab }
import ./app
import ./player { open_footbridge, read_by_keys, store_game }
import ./rules/commission { Commission }
import ./rules/journal { Attempt }
import ./rules/puzzle { Puzzle }

with test_tabs

test "a visit with no puzzle in its address, or a broken one, starts at the first gate" {
  tab = open_tab(each("/", "/?arch=moat&chain=1", "/?arch=citadel&chain=1000", "/?arch=citadel"))
  expect tab.address() == "/?arch=gate&chain=4"
  expect tab.is_visible("The Gate") and tab.texts(css(".pin")) == ["30", "26"]
}

// The chains are pinned by a test that runs as native code, but the page runs as JavaScript.
test "a link opens the chain that's pinned for its number" {
  set_time_limit(120s)
  puzzle = Puzzle { commission: each(Commission.all), number: each(1, 999) }
  won = Attempt { puzzle, moves: [:name(puzzle.chain().weights)] }
  tab = open_blank_tab()
  store_game(tab, won)
  tab.visit("/?arch={puzzle.commission.name}&chain={puzzle.number}")
  expect tab.count(css("#stage.solved")) == 1
}

// Were it to pass over just the hidden chain itself, its choice would depend on that chain.
test "New chain goes by the hooks, and always changes them" {
  tab = open_tab("/")
  for _ in 0..20 {
    hooks = tab.texts(css(".pin"))
    tab.click("New chain")
    expect tab.texts(css(".pin")) != hooks
  }
}

test "Back undoes an accidental New chain" {
  tab = open_footbridge()
  tab.click("Lift here")
  tab.click("New chain")
  expect tab.is_visible("The Footbridge") and tab.count(css(".pin")) == 2
  tab.back()
  expect tab.texts(css(".pin")) == ["40", "35", "38"]
}

test "a game that Back returned to is the one that its commission opens" {
  tab = open_footbridge()
  tab.click("Lift here")
  tab.click("New chain")
  tab.back()
  tab.click("Citadel")
  tab.click("Footbridge")
  expect tab.texts(css(".pin")) == ["40", "35", "38"]
}

test "however a begun game was reached, its commission and the next visit return to it" {
  tab = open_footbridge()
  tab.click("Lift here")
  tab.click("New chain")
  tab.click("Hang 3 kg")
  tab.click("New chain")
  match each("back", "back twice", "forward", "link") {
    "back" => tab.back()
    "back twice" => for _ in 0..2 { tab.back() }
    "forward" => {
      for _ in 0..2 { tab.back() }
      tab.forward()
    }
    else => tab.visit("/?arch=footbridge&chain=1")
  }

  left_at = tab.address()
  if each(true, false) {
    tab.click("Citadel")
    tab.click("Footbridge")
  } else {
    tab.visit("/")
  }

  expect tab.address() == left_at
}

test "a commission's button passes over a linked chain that hasn't been played" {
  tab = open_tab("/?arch=citadel&chain=5")
  read_by_keys(tab, [3])
  tab.visit("/?arch=citadel&chain=6")
  for commission in ["Gate", "Citadel"] { tab.click(commission) }
  expect tab.address() == "/?arch=citadel&chain=5"
}
