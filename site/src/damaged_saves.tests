// What the page does with a save that it can't read.
import json
import random
import test_tabs { css, open_blank_tab, open_tab, wait }
import ./app
import ./old_journals { first_version_journal }
import ./player { cost, name_by_keys, open_saved, read_by_keys, saved_text }
import ./rules/journal { Journal }

with test_tabs

const notice = "Your saved games and arches couldn’t be read, so the page is starting afresh."

fn notice_box() -> Text { css("[data-kind=warning]", showing: notice) }

test "the game can be played when what's saved is damaged, and nothing more can be saved" {
  tab = open_saved("not a journal")
  tab.set_storage_full(true)
  tab.click("Lift here")
  tab.click("Move right")
  tab.click("Lift here")
  expect tab.texts(css(".pin")) == ["30", "25", "20", "26"]
}

test "a save that's cut short gets a notice, which is in view and outlasts the next move" {
  set_time_limit(120s)
  width = each(390, 1280)
  tab = open_tab("/?arch=gate&chain=1")
  tab.resize(width, 700)
  expect not tab.is_visible(notice)
  name_by_keys(tab, [(8, 6)])
  damaged = saved_text(tab).first_bytes(saved_text(tab).size - 10)
  tab.store(:local, "journal", damaged, is_heard: false)
  tab.reload()
  expect tab.is_visible(notice)
  box = tab.bounding_box(notice_box())
  expect 0.0 <= box.x < box.x + box.width <= F64(width)
    and 0.0 <= box.y < box.y + box.height <= 700.0

  read_by_keys(tab, [3])
  wait(1m)
  expect tab.is_visible(notice) and tab.stored(:local, "journal.unread") == damaged
  tab.reload()
  expect tab.count(css(".pin")) == 3 and cost(tab) == 1 and not tab.is_visible(notice)
}

test "the notice outlasts a change of puzzle, and stays away once it's dismissed" {
  tab = open_saved("not a journal")
  tab.press("escape")
  tab.click("Citadel")
  expect tab.count(notice_box()) == 1
  tab.click("Dismiss")
  tab.click("Lift here")
  wait(1s)
  expect tab.count(notice_box()) == 0
}

test "each damaged save gets its own notice, and is set aside under its own key" {
  tab = open_blank_tab()
  for text in ["one", "two"] {
    tab.store(:local, "journal", text, is_heard: false)
    tab.visit("/")
    expect tab.is_visible(notice)
    read_by_keys(tab, [3])
  }

  expect tab.stored(:local, "journal.unread") == "one"
  expect tab.stored(:local, "journal.unread.2") == "two"
}

// A tab may not hear another's write, as when it's frozen, and then finds it at its next save.
type Discovery = on_opening | from_another_tab | at_the_next_move

test "however a save is damaged, and whenever that's found, the page keeps its games or says so" {
  set_time_limit(240s)
  discovery = each(Discovery.all)
  whole = first_version_journal
  var rng = random.new(5)
  var texts: List<Text> = [
    whole,
    "",
    "null",
    "[]",
    whole.replace("ask_for_hint", "a_later_versions_move"),
    whole.replace(`"number":4`, `"number":1000`),
  ]
  for _ in 0..6 {
    at = rng.below(whole.size)
    texts.push(whole[..at])
    texts.push(whole[..at] + whole[at + 1..])
  }

  for i, text in texts {
    tab = open_blank_tab(browser: "player {i}")
    tab.store(:local, "journal", whole)
    tab.visit("/?arch=gate&chain=1")
    tab.store(:local, "journal", text, is_heard: discovery == :from_another_tab)
    if discovery == :on_opening { tab.reload() }
    is_unreadable = json.try_decode<Journal>(text) is none
    starts_afresh = is_unreadable and discovery == :on_opening
    expect tab.count(notice_box()) == Int(starts_afresh)
    read_by_keys(tab, [3, 4])
    expect tab.count(notice_box()) == Int(starts_afresh) and tab.count(css(".pin")) == 4
    if is_unreadable {
      expect tab.stored(:local, "journal.unread") == text
      tab.visit("/?arch=footbridge&chain=1")
      expect cost(tab) == if starts_afresh { 0 } else { 4 }
      expect tab.is_visible("Gate, 2 of 3 stars") != starts_afresh
    }

    tab.close()
  }
}
