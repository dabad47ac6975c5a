import test_tabs { BrowserTab, css, open_tab }
import ./helpers { choose, earlier, explorer_cards, lock, locked, open_code, paint_explorers }
import ./helpers { pick_earlier, shown_code, start_from, tourer_code }

with test_tabs

const own_card = "Plover Gravel | Lagoon, size M, 1 lock | $2,985.65"

fn open_with_own_bike() -> BrowserTab {
  tab = open_tab("/")
  choose(tab, "Saddle", "Perch Leather")
  lock(tab, ["Saddle"])
  tab
}

test "a bicycle that the Showroom replaced comes back after a reload, with its lock" {
  set_time_limit(120s)
  tab = open_with_own_bike()
  start_from(tab, "Town bike")
  start_from(tab, "Road racer")
  tab.reload()
  expect earlier(tab) == [own_card]

  pick_earlier(tab, 0)
  expect shown_code(tab) == "4456-5455-4342-363C" and locked(tab) == ["Saddle"]
  tab.click("Undo")
  expect shown_code(tab) == "2272-5277-6222-32S7" and locked(tab) == []
  expect earlier(tab) == [own_card]
}

test "a link lists one's own bicycle in every tab, but only once it's changed" {
  set_time_limit(120s)
  own = open_with_own_bike()
  linked = open_tab("/?bike={tourer_code}")
  expect earlier(linked) == []
  own.click("Showroom")
  expect not own.is_visible("Your earlier bicycles")

  linked.click("Plum")
  expect own.is_visible("Your earlier bicycles") and own.count(css(".earlier .bicycle")) == 1
  own.click("Cancel")
  expect earlier(own) == [own_card] and earlier(linked) == [own_card]
}

test "the list has the newest five, and each code once with its latest locks" {
  set_time_limit(180s)
  tab = open_tab("/")
  paint_explorers(tab, ["Tomato", "Marigold", "Moss", "Seafoam", "Cobalt", "Plum"])
  start_from(tab, "Town bike")
  expect earlier(tab) == explorer_cards(["Plum", "Cobalt", "Seafoam", "Moss", "Marigold"])

  pick_earlier(tab, 3)
  lock(tab, ["Frame"])
  start_from(tab, "Town bike")
  cards = earlier(tab)
  expect cards[0] == "Plover Gravel | Moss, size M, 1 lock | $2,911.10"
  expect cards[1..] == explorer_cards(["Plum", "Cobalt", "Seafoam", "Marigold"])

  lock(tab, ["Tires"])
  pick_earlier(tab, 0)
  expect tab.is_visible("Plover Gravel in Moss, size Medium") and locked(tab) == ["Frame"]
}

test "Undo and Redo list a bicycle only if they save over another tab's" {
  set_time_limit(120s)
  tab = open_with_own_bike()
  tab.click("Plum")
  for key in ["ctrl+z", "ctrl+shift+z"] { tab.press(key) }
  expect earlier(tab) == []

  open_tab("/").click("Slate")
  expect earlier(tab) == []
  tab.press("ctrl+z")
  expect earlier(tab) == ["Plover Gravel | Slate, size M, 1 lock | $2,985.65"]
}

test "picking the oldest of a full list brings it back, though the newest pushes it off" {
  set_time_limit(180s)
  tab = open_tab("/")
  paint_explorers(tab, ["Tomato", "Marigold", "Moss", "Seafoam", "Cobalt", "Plum"])
  pick_earlier(tab, 4)
  expect tab.is_visible("Plover Gravel in Tomato, size Medium")
  expect earlier(tab) == explorer_cards(["Plum", "Cobalt", "Seafoam", "Moss", "Marigold"])
}

test "what another tab saved and listed a moment ago isn't lost" {
  tab = open_with_own_bike()
  tab.store(:local, "earlier", "[{tab.stored(:local, "bench") else ""}]", is_heard: false)
  tab.store(:local, "bench", `{"code": "5646-4533-2345-34Y4", "locked": ["fork"]}`, is_heard: false)
  tab.click("Plum")
  expect earlier(tab) == ["Albatross Tourer | Moss, size M, 1 lock | $2,379.70", own_card]
}

test "a bicycle isn't saved over if there's no room to list it" {
  tab = open_with_own_bike()
  tab.set_storage_full(true)
  open_code(tab, tourer_code)
  expect shown_code(tab) == tourer_code
  expect shown_code(open_tab("/")) == "4456-5455-4342-363C"

  tab.set_storage_full(false)
  tab.click("Plum")
  later = open_tab("/")
  expect shown_code(later) == shown_code(tab) and earlier(later) == [own_card]
}

test "an earlier bicycle that can't be opened says why, and doesn't disturb the others" {
  set_time_limit(120s)
  tab = open_with_own_bike()
  stored = """
    [\{"code": "4272-5477-6332-3644", "locked": ["frame"]}, 7,
    \{"code": "5646-4533-2345-34Y4", "locked": ["fork", "tires"]}]
    """
  tab.store(:local, "earlier", stored)
  cards = earlier(tab)
  expect cards[0].starts_with("This one can't be opened | 4272-5477-6332-3644 | ")
  expect cards[0].contains("255 mm")
  expect cards[1..] == [
    "This one can't be opened | It was damaged.",
    "Albatross Tourer | Moss, size M, 2 locks | $2,379.70",
  ]

  tab.click("Showroom")
  expect tab.count(css(".earlier button")) == 1
  tab.click(css(".earlier button strong"))
  expect shown_code(tab) == tourer_code and locked(tab) == ["Fork", "Tires"]
  tab.reload()
  expect earlier(tab) == [Text(own_card)] + cards
}

test "a list that's unreadable costs neither the saved bicycle nor the next to join" {
  tab = open_with_own_bike()
  tab.store(:local, "earlier", "[")
  tab.reload()
  start_from(tab, "Town bike")
  expect earlier(tab) == [own_card]
}
