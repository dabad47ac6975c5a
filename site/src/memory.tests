import test_tabs { css, open_tab, role }
import ./catalog/parts { Slot }
import ./helpers { choose, lock, locked, shown_code, total, tourer_code }

with test_tabs

test "the bicycle and its locks outlast a reload, and a later visit" {
  tab = open_tab("/")
  choose(tab, "Tires", "Terrier 50")
  tab.click("Lock the tires")
  if each(true, false) { tab.reload() } else { tab.visit("/") }
  expect total(tab) == "$2,924.70" and tab.is_visible(role(:tab, "Tires (locked)"))
}

test "all twelve locks outlast a reload, and one that's lifted stays lifted" {
  tab = open_tab("/")
  shelves = Slot.all.map(slot => Text(slot.title))
  lock(tab, shelves)
  tab.reload()
  expect locked(tab) == shelves
  tab.click("Lock the frame")
  expect locked(open_tab("/")) == shelves[1..]
}

// Browsers already hold text like this, so a slot that's renamed would lose its lock.
test "a save from an earlier visit is still read" {
  tab = open_tab("/")
  earlier = """
    \{"code": "5646-4533-2345-34Y4", "locked": ["frame", "fork", "wheels", "tires", "brakes",
    "crankset", "cassette", "derailleur", "levers", "handlebar", "saddle", "extras"]}
    """
  tab.store(:local, "bench", earlier)
  tab.reload()
  expect total(tab) == "$2,379.70" and locked(tab).size == 12
}

test "the address follows the bicycle, through Undo and Redo too" {
  tab = open_tab("/?bike={tourer_code}")
  choose(tab, "Saddle", "Perch Blade")
  changed = "/?bike={shown_code(tab)}"
  expect tab.address() == changed
  tab.click("Undo")
  expect tab.address() == "/?bike={tourer_code}"
  tab.click("Redo")
  expect tab.address() == changed
}

test "looking at a friend's link doesn't lose one's own bicycle" {
  own = open_tab("/")
  choose(own, "Tires", "Terrier 50")

  linked = open_tab("/?bike={tourer_code}")
  expect total(linked) == "$2,379.70"
  expect total(open_tab("/")) == "$2,924.70"
  linked.click("Undo")
  expect total(linked) == "$2,924.70"
}

test "comparing a link with one's own bicycle, by Undo and Redo, doesn't save over it" {
  own = open_tab("/")
  choose(own, "Tires", "Terrier 50")
  linked = open_tab("/?bike={tourer_code}")
  choose(own, "Saddle", "Perch Blade")
  own.close()

  linked.click("Undo")
  if each(false, true) { linked.click("Redo") }
  expect total(open_tab("/")) == "$3,043.75"
}

test "a link's bicycle is saved once it's changed, and undoing it all saves one's own again" {
  choose(open_tab("/"), "Tires", "Terrier 50")
  linked = open_tab("/?bike={tourer_code}")
  linked.click("Plum")
  expect total(open_tab("/")) == "$2,379.70"
  linked.click("Undo")
  linked.click("Undo")
  expect total(open_tab("/")) == "$2,924.70"
}

test "two tabs that are worked on in turn each keep their own bicycle" {
  (one, other) = (open_tab("/"), open_tab("/?bike={tourer_code}"))
  choose(one, "Tires", "Terrier 50")
  choose(other, "Saddle", "Perch Blade")
  one.reload()
  other.reload()
  expect (total(one), total(other)) == ("$2,924.70", "$2,424.20")
}

test "a tab's locks outlast a reload, whatever another tab has saved since" {
  (one, other) = (open_tab("/"), open_tab(each("/", "/?bike={tourer_code}")))
  lock(one, ["Frame", "Tires"])
  lock(other, ["Saddle"])
  one.reload()
  other.reload()
  expect locked(one) == ["Frame", "Tires"] and locked(other) == ["Saddle"]
  expect total(one) == "$2,911.10"

  // With no bicycle in its address, it's a new visit, which gets the last one that was changed.
  one.visit("/")
  expect locked(one) == ["Saddle"] and total(one) == total(other)
}

test "a bookmark of one's own bicycle has its locks, and a reload keeps them there too" {
  first = open_tab("/")
  lock(first, ["Frame", "Tires"])
  bookmarked = open_tab(first.address())
  first.click("Plum")
  bookmarked.reload()
  expect locked(bookmarked) == ["Frame", "Tires"]
}

test "a link to another bicycle lifts the locks, and Undo brings them back" {
  tab = open_tab("/")
  lock(tab, ["Frame", "Tires"])
  tab.visit("/?bike={tourer_code}")
  expect total(tab) == "$2,379.70" and locked(tab) == []
  tab.click("Undo")
  expect total(tab) == "$2,911.10" and locked(tab) == ["Frame", "Tires"]
}

test "a link that differs only in its saddle, size or paint arrives with no locks" {
  (linked, price) = each(
    ("4456-5455-4342-363C", "$2,985.65"),
    ("4456-5455-4332-463A", "$2,911.10"),
    ("4456-5455-4332-3739", "$2,911.10"),
  )

  tab = open_tab("/")
  lock(tab, ["Saddle"])
  tab.visit("/?bike={linked}")
  expect shown_code(tab) == linked and total(tab) == price and locked(tab) == []
  tab.click("Undo")
  expect total(tab) == "$2,911.10" and locked(tab) == ["Saddle"]
}

test "a link doesn't cost a tab its bicycle and locks, whatever another tab has saved since" {
  (one, other) = (open_tab("/"), open_tab("/?bike={tourer_code}"))
  lock(one, ["Frame", "Tires"])
  lock(other, ["Saddle"])
  match each(0..3) {
    0 => {
      one.visit("/?bike={tourer_code}")
      expect locked(one) == ["Saddle"]
      one.press("ctrl+z")
    }
    1 => one.visit(one.address().replace("-", ""))
    else => one.visit("/?bike=5646")
  }

  expect total(one) == "$2,911.10" and locked(one) == ["Frame", "Tires"]
}

test "a link that's been cut short says so" {
  tab = open_tab("/?bike=5646-4533-23")
  expect tab.has_text(css(".toast"), "The link's bicycle couldn't be opened.")
  expect total(tab) == "$2,911.10"
}

test "a damaged save gives the shop's own bicycle" {
  tab = open_tab("/")
  tab.store(:local, "bench", each("[", `{"code": "2222", "locked": ["frame"]}`))
  tab.reload()
  expect total(tab) == "$2,911.10" and tab.is_visible(role(:tab, "Frame"))
}
