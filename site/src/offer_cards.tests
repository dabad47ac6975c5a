// What every offer says, with needs or without.
import test_tabs { BrowserTab, css, open_tab }
import ./helpers { choose, in_offer, set_budget, shown_code, start_from, take_offer, total }
import ./helpers { try_plover_on_trail_bike }

with test_tabs

// The kinds of part whose swaps are marked as not being in the first offer.
fn marked(tab: BrowserTab, heading: Str) -> List<Text> {
  in_offer(tab, heading, ".swap:has(.different) .parts").map(swap => Text(swap.cut(':').0)).sorted()
}

test "the one swap in which two offers differ is marked" {
  tab = open_tab("/")
  choose(tab, "Frame", "Shrike Hardtail")
  (first, second) =
    (in_offer(tab, "Closest match", ".parts"), in_offer(tab, "Costs less", ".parts"))
  expect second.filter(swap => not first.has(swap))
    == ["Crankset: Meridian Adventure 46/30 → Scree Double 36/26"]
  expect marked(tab, "Closest match") == []
  expect marked(tab, "Costs less") == ["Crankset"]
}

test "an offer gives the gears that it changes, from those of the bicycle that's fitted" {
  tab = open_tab("/")
  choose(tab, "Derailleur", "Meridian 11 Short")
  expect in_offer(tab, "Closest match", ".gearing") == ["Lowest gear: 1.95 m → 2.36 m"]
  expect in_offer(tab, "Costs less", ".gearing")
    == ["Lowest gear: 1.95 m → 2.59 m", "Highest gear: 9.22 m → 8.02 m"]

  // Here it's the chosen part itself that changes the gear.
  choose(tab, "Cassette", "Scree 11–42")
  expect in_offer(tab, "Closest match", ".gearing") == ["Lowest gear: 1.95 m → 1.58 m"]

  choose(tab, "Frame", "Albatross Tourer")
  expect tab.count(css(".offer")) == 1 and tab.count(css(".gearing")) == 0
}

test "an offer says at its top if it replaces the frame, by a swap or by the chosen part" {
  tab = open_tab("/")
  start_from(tab, "Sunday classic")
  choose(tab, "Extras", "Drizzle Fenders")
  expect in_offer(tab, "Closest match", ".new-frame") == []
  expect in_offer(tab, "Keeps your tires", "header + .new-frame")
    == ["Replaces your frame with the Dove Step-Through."]

  choose(tab, "Frame", "Albatross Tourer")
  expect in_offer(tab, "Closest match", "header + .new-frame")
    == ["Replaces your frame with the Albatross Tourer."]
}

fn misses(tab: BrowserTab, heading: Str) -> List<Text> {
  in_offer(tab, heading, ":is(.standing, .misses-none)")
}

test "each of a clash's offers says which needs it misses, and is otherwise as it was" {
  tab = open_tab("/")
  start_from(tab, "Trail bike")
  counts = tab.texts(css(".verdict"))
  choose(tab, "Frame", "Plover Gravel")
  swaps = tab.texts(css(".swap"))
  expect misses(tab, "Closest match") == []
  tab.click("Never mind")

  tab.type("Hills", "Steep")
  expect tab.texts(css(".verdict")) == counts and counts[2] == "4 swaps"
  choose(tab, "Frame", "Plover Gravel")
  expect tab.texts(css(".swap")) == swaps
  expect tab.texts(css(".offer .sum small")) == ["$3,996.85 in all", "$3,597.40 in all"]
  expect in_offer(tab, "Closest match", ".gearing")[0] == "Lowest gear: 1.45 m → 2.13 m"
  hills = "Misses your hills. The lowest gear goes 2.13 m a turn, against 1.80 m at most."
  expect misses(tab, "Closest match") == [hills]
  expect misses(tab, "Costs less") == ["Misses none of your needs."]
  expect marked(tab, "Costs less") == ["Crankset", "Fork", "Tires"]

  set_budget(tab, "$3,200")
  expect misses(tab, "Closest match") == ["Misses your budget. It's $796.85 over $3,200.00.", hills]
  expect misses(tab, "Costs less") == ["Misses your budget. It's $397.40 over $3,200.00."]
}

test "if no offer meets every need, a last one does" {
  tab = open_tab("/")
  try_plover_on_trail_bike(tab, "")
  expect tab.texts(css(".offer h3")) == ["Closest match", "Costs less"]

  set_budget(tab, "$3,200")
  expect tab.texts(css(".offer h3")) == ["Closest match", "Costs less", "Meets your needs"]
  expect in_offer(tab, "Meets your needs", ".sum small") == ["$3,187.84 in all"]
  expect misses(tab, "Meets your needs") == ["Misses none of your needs."]
  expect tab.count(css(".no-way")) == 0
  tab.click("Make 5 swaps")
  expect shown_code(tab) == "4556-66A9-A532-33M5"
}

test "if no way of fitting a part meets the needs, the page says so, and still offers the others" {
  tab = open_tab("/")
  try_plover_on_trail_bike(tab, "$2,000")
  expect tab.texts(css(".no-way")) == ["No way of fitting it meets your needs."]
  expect tab.texts(css(".offer h3")) == ["Closest match", "Costs less"]
  (heading, sum) = each(("Closest match", "$3,996.85"), ("Costs less", "$3,597.40"))
  take_offer(tab, heading)
  expect total(tab) == sum
}

test "it isn't said of every way if it may only be true of those that keep the locks" {
  tab = open_tab("/")
  try_plover_on_trail_bike(tab, "$2,500", locks: ["Brakes", "Cassette"])
  expect tab.texts(css(".no-way"))
    == ["No way of fitting it meets your needs and keeps everything you've locked."]
}
