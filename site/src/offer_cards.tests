// What every offer says, with needs or without.
import test_tabs { BrowserTab, css, open_tab }
import ./helpers { choose, in_offer, start_from }

with test_tabs

// The kinds of part whose swaps are marked as not being in the first offer.
fn marked(tab: BrowserTab, heading: Str) -> List<Text> {
  in_offer(tab, heading, ".swap:has(.different) .parts").map(swap => Text(swap.cut(':').0)).sorted()
}

test "the one swap in which two offers differ is marked" {
  tab = open_tab("/")
  choose(tab, "Frame", "Shrike Hardtail")
  (first, second) =
    (in_offer(tab, "Closest match", ".parts"), in_offer(tab, "Costs less", ".parts"))
  expect second.filter(swap => not first.has(swap))
    == ["Crankset: Meridian Adventure 46/30 → Scree Double 36/26"]
  expect marked(tab, "Closest match") == []
  expect marked(tab, "Costs less") == ["Crankset"]
}

test "an offer gives the gears that it changes, from those of the bicycle that's fitted" {
  tab = open_tab("/")
  choose(tab, "Derailleur", "Meridian 11 Short")
  expect in_offer(tab, "Closest match", ".gearing") == ["Lowest gear: 1.95 m → 2.36 m"]
  expect in_offer(tab, "Costs less", ".gearing")
    == ["Lowest gear: 1.95 m → 2.59 m", "Highest gear: 9.22 m → 8.02 m"]

  // Here it's the chosen part itself that changes the gear.
  choose(tab, "Cassette", "Scree 11–42")
  expect in_offer(tab, "Closest match", ".gearing") == ["Lowest gear: 1.95 m → 1.58 m"]

  choose(tab, "Frame", "Albatross Tourer")
  expect tab.count(css(".offer")) == 1 and tab.count(css(".gearing")) == 0
}

test "an offer says at its top if it replaces the frame, by a swap or by the chosen part" {
  tab = open_tab("/")
  start_from(tab, "Sunday classic")
  choose(tab, "Extras", "Drizzle Fenders")
  expect in_offer(tab, "Closest match", ".new-frame") == []
  expect in_offer(tab, "Keeps your tires", "header + .new-frame")
    == ["Replaces your frame with the Dove Step-Through."]

  choose(tab, "Frame", "Albatross Tourer")
  expect in_offer(tab, "Closest match", "header + .new-frame")
    == ["Replaces your frame with the Albatross Tourer."]
}

test "the Trail bike's second way to a Plover Gravel marks its fork, tires and crankset" {
  tab = open_tab("/")
  start_from(tab, "Trail bike")
  choose(tab, "Frame", "Plover Gravel")
  expect marked(tab, "Costs less") == ["Crankset", "Fork", "Tires"]
}
