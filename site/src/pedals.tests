// A fork that's too short for its frame lowers the cranks, and the page has to say so.
import test_tabs { BrowserTab, css, open_tab }
import ./helpers { choose, fitted, in_offer, lock, locked, open_code, shown_code, start_from }
import ./helpers { take_offer, total }

with test_tabs

fn too_low(height: Int) -> Text {
  "With a fork that's 25 mm shorter than the frame is built for, these tires hold the cranks {height} mm up, and the pedals need 260 mm to clear the road."
}

fn try_plover_on_racer(held: [Text]) -> BrowserTab {
  tab = open_tab("/")
  start_from(tab, "Road racer")
  lock(tab, held)
  choose(tab, "Frame", "Plover Gravel")
  tab
}

test "the Plover clashes with the Road racer's short fork and low tires" {
  tab = try_plover_on_racer([])
  expect total(tab) == "$5,422.42"
  expect tab.texts(css(".problems p")) == [too_low(255)]
  tab.click("Never mind")
  expect tab.texts(css(".shelf li:nth-child(3) .verdict")) == ["1 swap"]
}

test "with the fork locked, taller tires lift the cranks" {
  tab = try_plover_on_racer(["Fork"])
  expect in_offer(tab, "Closest match", ".parts") == ["Tires: Whippet 25 → Lurcher 32"]
  take_offer(tab, "Closest match")
  expect (total(tab), shown_code(tab)) == ("$4,592.42", "4274-5277-6222-32WT")
}

test "with the tires locked, a longer fork lifts the cranks" {
  tab = try_plover_on_racer(["Tires"])
  expect in_offer(tab, "Closest match", ".parts")
    == ["Fork: Quill Aero Carbon → Quill Gravel Carbon"]
}

test "with the fork and the tires locked, the page says which lock to lift" {
  tab = try_plover_on_racer(["Fork", "Tires"])
  expect tab.count(css(".offer")) == 0
  expect tab.texts(css(".blocked button")) == ["Unlock the tires"]
}

test "a short fork is offered with tires that keep the cranks up" {
  tab = open_tab("/")
  choose(tab, "Fork", "Quill Aero Carbon")
  expect tab.texts(css(".offer .parts")) == ["Tires: Terrier 40 → Lurcher 32"]
  expect tab.texts(css(".offer .sum small")) == ["$2,940.23 in all"]
}

test "on its own fork, the Plover still takes a Whippet" {
  tab = open_tab("/")
  choose(tab, "Tires", "Whippet Cotton 28")
  expect fitted(tab) == ["Whippet Cotton 28"] and total(tab) == "$2,931.10"
}

test "a code or a link that's too low is refused with the reason, and changes nothing" {
  tab = open_tab("/")
  choose(tab, "Saddle", "Perch Leather")
  lock(tab, ["Saddle"])
  reason = "That code names parts that don't fit together. {too_low(258)}"
  if each(true, false) {
    open_code(tab, "4253-5455-4332-36VB")
    expect tab.texts(css("dialog .alert")) == [reason]
    tab.click("Cancel")
  } else {
    tab.visit("/?bike=4253-5455-4332-36VB")
    expect tab.has_text(css(".toast"), reason)
  }

  expect shown_code(tab) == "4456-5455-4342-363C" and locked(tab) == ["Saddle"]
}
