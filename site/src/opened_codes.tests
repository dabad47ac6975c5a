// A bicycle that was only opened isn't the customer's work, so it isn't among their earlier ones.
import random
import test_tabs { BrowserTab, open_tab }
import ./helpers { choose, earlier, explorer_cards, lock, locked, open_at_size, open_code }
import ./helpers { paint_explorers, shown_code, start_from }

with test_tabs

// These are the World tourer in six other paints.
const repainted_tourers: List<Text> = [
  "5646-4533-2345-32W2",
  "5646-4533-2345-33X3",
  "5646-4533-2345-35Z5",
  "5646-4533-2345-3626",
  "5646-4533-2345-3737",
  "5646-4533-2345-3848",
]

const tomato_tourer_card = "Albatross Tourer | Tomato, size M | $2,379.70"
const plum_code = "4456-5455-4332-384A"
const plum_card = "Plover Gravel | Plum, size M | $2,911.10"

fn open_with_plum() -> BrowserTab {
  tab = open_tab("/")
  tab.click("Plum")
  tab
}

test "six friends' codes leave my own bicycle listed, and one joins it only once it's changed" {
  set_time_limit(120s)
  tab = open_with_plum()
  for written in repainted_tourers {
    open_code(tab, written)
    tab.reload()
  }

  expect shown_code(tab) == repainted_tourers[5] and earlier(tab) == [plum_card]
  tab.click("Slate")
  expect shown_code(tab) == "5646-4533-2345-3A6A"
  start_from(tab, "Town bike")
  expect earlier(tab) == ["Albatross Tourer | Slate, size M | $2,379.70", plum_card]
}

test "opening the code of my own bicycle leaves it mine" {
  tab = open_with_plum()
  open_code(tab, plum_code)
  start_from(tab, "Town bike")
  expect earlier(tab) == [plum_card]
}

test "a save that doesn't say how it came about is my work" {
  tab = open_tab("/")
  tab.store(:local, "bench", "\{\"code\": \"{plum_code}\", \"locked\": []}")
  tab.visit("/")
  open_code(tab, repainted_tourers[0])
  expect earlier(tab) == [plum_card]
}

type Look = code | undo | redo | reload | new_visit | link | showroom

test "however two tabs look at codes, a full list of my own bicycles stays as it was" {
  set_time_limit(300s)
  var rng = random.new(each(1..=4))
  tabs = [open_tab("/"), open_tab("/")]
  for paint in ["Tomato", "Marigold", "Moss", "Seafoam", "Plum"] {
    tabs[0].click(paint)
    start_from(tabs[0], "Gravel explorer")
  }

  // This empties its history, so that Undo can't go back to the work itself.
  tabs[0].reload()
  mine = earlier(tabs[0])
  expect mine.size == 5

  looks = Look.all[..] + [Look.code, :code, :undo]
  for _ in 0..30 {
    (tab, written) = (tabs[rng.below(2)], repainted_tourers[rng.below(3)])
    match looks[rng.below(looks.size)] {
      :code => open_code(tab, written)
      :undo => tab.press("ctrl+z")
      :redo => tab.press("ctrl+shift+z")
      :reload => tab.reload()
      :new_visit => tab.visit("/")
      :link => tab.visit("/?bike={written}")
      :showroom => start_from(tab, "Town bike")
    }

    expect earlier(tab) == mine
  }
}

type Change = part | size | paint | lock

test "any change makes an opened bicycle mine, unless it's undone" {
  set_time_limit(120s)
  tab = open_tab("/")
  open_code(tab, repainted_tourers[0])
  tab.visit("/")
  expect shown_code(tab) == repainted_tourers[0]
  match each(Change.all) {
    :part => choose(tab, "Saddle", "Perch Blade")
    :size => tab.click("Large")
    :paint => tab.click("Slate")
    :lock => lock(tab, ["Frame"])
  }

  is_undone = each(false, true)
  if is_undone { tab.click("Undo") }
  tab.reload()
  start_from(tab, "Town bike")
  expect earlier(tab).size == (if is_undone { 0 } else { 1 })
}

test "the code of my oldest bicycle opens it as mine, though that pushes it off the list" {
  set_time_limit(180s)
  tab = open_tab("/")
  paint_explorers(tab, ["Plum", "Tomato", "Marigold", "Moss", "Seafoam", "Cobalt"])
  open_code(tab, plum_code)
  expect not earlier(tab).has(plum_card)
  tab.reload()
  open_code(tab, repainted_tourers[0])
  expect earlier(tab)[0] == plum_card
}

test "a bicycle that one tab made stays mine, though another tab only opened the same one" {
  (looker, maker) = (open_tab("/"), open_tab("/"))
  open_code(looker, plum_code)
  start_from(looker, "Town bike")
  maker.click("Plum")
  if each(true, false) { looker.click("Undo") } else { open_code(looker, plum_code) }
  open_code(looker, repainted_tourers[0])
  expect earlier(looker) == [plum_card]
}

test "picking the showroom bicycle whose code was just opened isn't a step" {
  tab = open_with_plum()
  open_code(tab, "6725-3632-7656-39DE")
  start_from(tab, "Town bike")
  tab.click("Undo")
  expect shown_code(tab) == plum_code
}

test "a lock makes an opened bicycle mine, and it stays mine once that's lifted" {
  tab = open_at_size(1280, 800)
  open_code(tab, repainted_tourers[0])
  tab.click("Lock the frame")
  expect locked(tab) == ["Frame"]
  tab.click("Lock the frame")
  tab.reload()
  start_from(tab, "Town bike")
  expect earlier(tab) == [tomato_tourer_card]
}

// Browsers already hold text like this, so its form can't change.
test "a save says whether its bicycle was only opened" {
  is_only_opened = each(true, false)
  stored = "\{\"code\":\"5646-4533-2345-32W2\",\"locked\":[],\"is_only_opened\":{is_only_opened}}"
  tab = open_at_size(1280, 800)
  tab.store(:local, "bench", stored)
  tab.visit("/")
  expect shown_code(tab) == "5646-4533-2345-32W2"
  start_from(tab, "Town bike")
  expect earlier(tab) == (if is_only_opened { [] } else { [tomato_tourer_card] })
}

test "with a full list, the first code drops my oldest bicycle, and more codes drop no more" {
  set_time_limit(180s)
  tab = open_at_size(1280, 800)
  paint_explorers(tab, ["Tomato", "Marigold", "Moss", "Seafoam", "Cobalt", "Plum"])
  newest: List<Text> = ["Plum", "Cobalt", "Seafoam", "Moss", "Marigold"]
  for written in repainted_tourers[..3] {
    open_code(tab, written)
    expect shown_code(tab) == written
    expect earlier(tab) == explorer_cards(newest)
  }
}
