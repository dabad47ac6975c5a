// Meet my needs, and the offer that it makes.
import test_tabs { BrowserTab, css, open_tab, role }
import ./helpers { ask, choose, lock, locked, open_at_size, set_budget, set_needs, shown_code }
import ./helpers { standings, start_from, take_offer, total }

with test_tabs

// The parts that the offer would fit, in alphabetical order, and its total.
fn offer_in(tab: BrowserTab) -> (List<Text>, Text) {
  (tab.texts(css(".swap strong")).sorted(), tab.texts(css(".offer .sum small")).join(""))
}

test "a cent over the budget takes one swap, and with hills it takes another" {
  tab = open_tab("/")
  set_budget(tab, "2911.10")
  expect not tab.is_visible("Meet my needs")

  set_budget(tab, "$2,911.09")
  tab.click("Meet my needs")
  expect offer_in(tab) == (["Meridian 11–28"], "$2,900.15 in all")
  expect tab.texts(css(".swap small")) == ["It saves $10.95, for your budget."]
  expect tab.texts(css(".gearing")) == ["Lowest gear: 1.95 m → 2.36 m"]

  tab.type("Hills", "Hilly")
  expect offer_in(tab) == (["Meridian Compact 50/34"], "$2,896.59 in all")
  expect total(tab) == "$2,911.10"
}

test "a part can be locked from the offer, which is then taken as one step" {
  tab = open_tab("/")
  ask(tab, "Gravel explorer", "2,600", hills: "Steep")
  five: List<Text> = [
    "Anchor Cable Disc",
    "Packhorse 11–34",
    "Packhorse 9 Long",
    "Packhorse Drop 3×9",
    "Packhorse Triple 48/36/26",
  ]
  expect offer_in(tab) == (five, "$2,479.70 in all") and tab.count(css(".new-frame")) == 0
  expect tab.texts(css(".swap small"))[..2] == [
    "It lowers the lowest gear, for your hills.",
    "The gears leave 45 teeth of slack chain, and the derailleur takes up 39.",
  ]

  tab.click("Keep my brakes")
  expect tab.texts(css(".new-frame")) == ["Replaces your frame with the Albatross Tourer."]
  expect offer_in(tab).1 == "$2,530.15 in all"
  take_offer(tab, "Meets your needs")
  expect shown_code(tab) == "5646-5466-4332-366M"
  expect not tab.is_visible("Meet my needs") and tab.is_focused(css(".needs"))

  tab.click("Undo")
  expect total(tab) == "$2,911.10" and locked(tab) == ["Brakes"]
  expect (tab.value("Budget"), tab.value("Hills")) == ("$2,600.00", "steep")
  expect tab.is_visible("Meet my needs") and tab.count(css(".offer")) == 0
}

test "the frame is kept down to the last cent, and the drop bar is kept before swaps are saved" {
  set_time_limit(120s)
  (starter, budget, swaps, sum, code) = each(
    ("Gravel explorer", "$2,272.38", 8, "$2,272.38", "4455-4622-7452-362P"),
    ("Gravel explorer", "$2,272.37", 5, "$1,810.43", "6826-3455-3332-362T"),
    ("Road racer", "$4,800", 4, "$4,423.33", "2253-5288-6222-32T9"),
  )

  tab = open_tab("/")
  ask(tab, starter, budget)
  expect offer_in(tab).1 == "{sum} in all"
  tab.click("Make {swaps} swaps")
  expect total(tab) == sum and shown_code(tab) == code
}

test "the offer can be previewed, and keeps a size and a paint that are chosen meanwhile" {
  tab = open_tab("/")
  ask(tab, "Gravel explorer", "2272.37")
  tab.click("Preview")
  tab.click("Plum")
  tab.click("Large")
  tab.click(css(".stage [data-layer=saddle]"))
  expect tab.is_visible(role(:img, "Plum Dove Step-Through, to scale"))
  expect tab.is_visible("Not fitted yet") and tab.count(css(".stage .pin")) == 5
  expect total(tab) == "$2,911.10" and standings(tab)[0].starts_with("Misses")

  take_offer(tab, "Meets your needs")
  expect tab.is_visible("Dove Step-Through in Plum, size Large")
}

test "the offer follows the Showroom, Undo and another tab, and goes once nothing is missed" {
  tab = open_tab("/")
  ask(tab, "Gravel explorer", "2911.09")
  start_from(tab, "Road racer")
  set_budget(open_tab("/"), "4800")
  expect offer_in(tab).1 == "$4,423.33 in all"

  set_budget(tab, "2911.09")
  tab.click("Undo")
  expect offer_in(tab) == (["Meridian 11–28"], "$2,900.15 in all")

  tab.click("Preview")
  set_budget(tab, "3000")
  expect tab.count(css(".offer-panel")) == 0 and not tab.is_visible("Not fitted yet")
  set_budget(tab, "2900")
  expect tab.count(css(".offer-panel")) == 0
}

test "the offer can be left by its button, by Escape or by any shelf's tab" {
  set_time_limit(120s)
  tab = open_tab("/")
  ask(tab, "Gravel explorer", "2600")
  expect tab.is_focused(css(".needs-offer"))
  way = each("Never mind", "escape", "Frame", "Saddle")
  if way == "escape" { tab.press(way) } else { tab.click(way) }
  expect tab.count(css(".offer-panel")) == 0 and total(tab) == "$2,911.10"
  expect tab.is_focused(if way is "Frame" | "Saddle" { role(:tab, way) } else { css(".needs") })
}

test "Meet my needs takes a clash's place, and is about the bicycle that's fitted" {
  tab = open_tab("/")
  set_budget(tab, "2911.09")
  choose(tab, "Frame", "Shrike Hardtail")
  tab.click("Meet my needs")
  expect offer_in(tab) == (["Meridian 11–28"], "$2,900.15 in all")

  // The keyboard can still reach the shelves.
  expect tab.count(css("[role=tab][tabindex='0']")) == 1
}

test "the clash that Meet my needs replaced is gone, and Never mind returns to its shelf" {
  tab = open_at_size(1280, 800)
  (selected_tab, badge) = (css(".slots [aria-selected=true]"), css(".caption .badge"))
  set_budget(tab, "2600")
  choose(tab, "Tires", "Husky 26 × 4.8")
  expect tab.texts(selected_tab) == ["Tires"] and tab.has_text(badge, "clash")

  tab.click("Meet my needs")
  expect tab.texts(css(".offer h3")) == ["Meets your needs"]
  expect tab.count(selected_tab) == 0 and tab.count(badge) == 0
  expect tab.count(css(".stage .pin")) == 0

  tab.click("Never mind")
  expect tab.texts(css(".shelf h2, .shelf .fitted")) == ["Tires", "Fitted: Terrier 40"]
  expect shown_code(tab) == "4456-5455-4332-3628"
}

fn advice_in(tab: BrowserTab) -> List<Text> { tab.texts(css(".blocked > *")) }

const nothing_with_locks = "No bicycle meets your needs and keeps everything you've locked."

test "with no offer, the page gives the least budget and the lock to lift" {
  tab = open_tab("/")
  ask(tab, "Road racer", "$4,800")
  lock(tab, ["Frame", "Wheels"])
  set_budget(tab, "$4,000")
  tab.click("Meet my needs")
  expect tab.count(css(".offer")) == 0
  expect advice_in(tab) == [
    nothing_with_locks,
    "The least budget that would do with these locks is $4,538.87.",
    "Unlock the wheels",
  ]

  tab.click("Unlock the wheels")
  expect locked(tab) == ["Frame"] and offer_in(tab).1 == "$3,986.88 in all"
  take_offer(tab, "Meets your needs")
  expect shown_code(tab) == "2254-5256-4222-32MZ" and locked(tab) == ["Frame"]
}

test "if no budget would do there's a lock to lift, and failing that a budget with no locks" {
  tab = open_tab("/")
  start_from(tab, "Road racer")
  lock(tab, ["Crankset", "Cassette"])
  tab.type("Hills", "Hilly")
  tab.click("Meet my needs")
  expect advice_in(tab) == [nothing_with_locks, "Unlock the cassette"]

  set_needs(tab, "$1,000", "Steep")
  expect advice_in(tab)
    == [nothing_with_locks, "With no locks, the least budget that would do is $1,327.88."]
}

test "with no locks, the page doesn't speak of any" {
  tab = open_tab("/")
  ask(tab, "Road racer", "1327.87", hills: "Steep")
  expect advice_in(tab)
    == ["No bicycle meets your needs.", "The least budget that would do is $1,327.88."]
}
