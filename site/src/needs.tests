// Setting the needs, and keeping them.
import test_tabs { BrowserTab, css, open_tab, role }
import ./helpers { choose, earlier, lock, locked, open_code, set_budget, set_needs, shown_code }
import ./helpers { standings, start_from, total, tourer_code }

with test_tabs

fn needs_in(tab: BrowserTab) -> (Text, Text) { (tab.value("Budget"), tab.value("Hills")) }

test "both needs are unset at first, and each can be set and cleared" {
  tab = open_tab("/")
  expect needs_in(tab) == ("", "any") and standings(tab) == []

  set_needs(tab, "2,600", "Steep")
  expect standings(tab) == [
    "Misses your budget. It's $311.10 over $2,600.00.",
    "Misses your hills. The lowest gear goes 1.95 m a turn, against 1.80 m at most.",
  ]

  set_needs(tab, "2950", "Hilly")
  expect standings(tab) == [
    "Meets your budget. It's $38.90 under $2,950.00.",
    "Meets your hills. The lowest gear goes 1.95 m a turn, against 2.30 m at most.",
  ]

  set_needs(tab, "", "Any")
  expect standings(tab) == [] and standings(open_tab("/")) == []
}

test "a budget is met to the cent, and one that's refused leaves the old one" {
  tab = open_tab("/")
  set_budget(tab, "2911.10")
  expect standings(tab) == ["Meets your budget. It costs exactly $2,911.10."]
  set_budget(tab, "$2,911.09")

  refusal = "A budget is a sum from $1.00 to $99,999.99, written like 2600 or $2,600.50."
  for typed in ["0", "-5", "26,00", "2600.5", "100000", "lots"] {
    set_budget(tab, typed)
    expect tab.texts(css(".needs .alert")) == ["{refusal} Yours is still $2,911.09."]
    expect standings(tab) == ["Misses your budget. It's $0.01 over $2,911.09."]
  }

  expect open_tab("/").value("Budget") == "$2,911.09"
  set_budget(tab, "2911.09")
  expect tab.count(css(".needs .alert")) == 0
}

test "a budget is also set by its button, or by leaving the field" {
  tab = open_tab("/")
  tab.type("Budget", "3000")
  tab.click(each("Set", role(:tab, "Saddle")))
  expect standings(tab) == ["Meets your budget. It's $88.90 under $3,000.00."]
}

test "every tab shares the needs, and setting them doesn't save a link's bicycle" {
  first = open_tab("/")
  first.click("Plum")
  plum = shown_code(first)
  second = open_tab("/?bike={tourer_code}")
  set_needs(second, "$2,500", "Steep")
  expect standings(second) == [
    "Meets your budget. It's $120.30 under $2,500.00.",
    "Meets your hills. The lowest gear goes 1.69 m a turn, against 1.80 m at most.",
  ]
  expect standings(first)[0] == "Misses your budget. It's $411.10 over $2,500.00."
  expect needs_in(first) == ("$2,500.00", "steep")

  later = open_tab("/")
  expect shown_code(later) == plum and earlier(later) == []
  expect needs_in(later) == ("$2,500.00", "steep")
  start_from(later, "Town bike")
  expect needs_in(later) == ("$2,500.00", "steep")
}

test "two tabs that each set a need keep both, even while one is being typed" {
  (first, second) = (open_tab("/"), open_tab("/"))
  first.type("Budget", "2600")
  second.type("Hills", "Rolling")
  first.press("enter")
  expect needs_in(first) == ("$2,600.00", "rolling") and needs_in(second) == needs_in(first)
}

test "a save from before there were needs opens as it did, with none and no notice" {
  tab = open_tab("/")
  tab.store(:local, "bench", `{"code":"5646-4533-2345-34Y4","locked":["frame"]}`)
  tab.visit("/")
  expect shown_code(tab) == tourer_code and locked(tab) == ["Frame"]
  expect needs_in(tab) == ("", "any") and tab.count(role(:alert)) == 0
}

test "needs that can't be read count as unset, and don't disturb the bicycle" {
  set_time_limit(120s)
  tab = open_tab("/")
  tab.click("Plum")
  plum = shown_code(tab)
  tab.store(:local, "needs", each("?", `{"budget":-5}`, `{"hills":"alpine"}`))
  tab.reload()
  expect standings(tab) == [] and shown_code(tab) == plum
  set_needs(tab, "2600", "Hilly")
  expect needs_in(open_tab("/")) == ("$2,600.00", "hilly")
}

test "setting a need changes neither the bicycle, its locks, its link nor what's saved" {
  tab = open_tab("/")
  lock(tab, ["Saddle"])
  (code, address, saved) = (shown_code(tab), tab.address(), tab.stored(:local, "bench"))
  set_needs(tab, "1", "Steep")
  expect shown_code(tab) == code and tab.address() == address and locked(tab) == ["Saddle"]
  expect tab.stored(:local, "bench") == saved

  // It isn't a step either, so Undo goes straight to the lock.
  tab.click("Undo")
  expect locked(tab) == [] and needs_in(tab) == ("$1.00", "steep")
}

test "a code, a link, Undo and Redo leave the needs alone, and a need forbids no choice" {
  tab = open_tab("/")
  set_needs(tab, "2950", "Hilly")
  choose(tab, "Saddle", "Perch Leather")
  expect total(tab) == "$2,985.65"
  open_code(tab, tourer_code)
  for button in ["Undo", "Undo", "Redo"] { tab.click(button) }
  expect standings(tab)[0] == "Misses your budget. It's $35.65 over $2,950.00."
  tab.visit("/?bike={tourer_code}")
  expect needs_in(tab) == ("$2,950.00", "hilly")
}

// Each part on a shelf that's marked, with the needs that it would miss.
fn marks_on(tab: BrowserTab, shelf: Str) -> List<Text> {
  tab.click(role(:tab, shelf))
  tab.texts(css(".part:has(.breaks) strong, .breaks .badge"))
}

test "a part that fits is marked for each met need that it would break" {
  tab = open_tab("/")
  expect marks_on(tab, "Crankset") == []
  set_needs(tab, "$2,950", "Hilly")
  (budget, hills) = ("Would miss your budget", "Would miss your hills")
  expect marks_on(tab, "Crankset")
    == ["Meridian Race 53/39", budget, hills, "Meridian Solo 40", hills, "Meridian Solo 52", hills]
  expect marks_on(tab, "Saddle") == ["Perch Blade", budget, "Perch Leather", budget]

  // The Swift Carbon Racer is far over the budget, but doesn't fit as it is.
  expect marks_on(tab, "Frame") == []

  // Once the budget is missed, there's no more breaking it.
  choose(tab, "Saddle", "Perch Leather")
  expect standings(tab)[0] == "Misses your budget. It's $35.65 over $2,950.00."
  expect marks_on(tab, "Saddle") == []
  lock(tab, ["Crankset"])
  expect marks_on(tab, "Crankset (locked)") == []
}

test "needs that the browser has no room to keep still count, and the page says so" {
  tab = open_tab("/")
  tab.set_storage_full(true)
  set_needs(tab, "2600", "Steep")
  expect standings(tab).size == 2 and needs_in(tab) == ("$2,600.00", "steep")
  expect tab.has_text(role(:alert), "couldn't be saved")
}
