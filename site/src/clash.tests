import test_tabs { BrowserTab, css, open_tab, role }
import ./helpers { choose, fitted, in_offer, locked, open_at_size, open_code, preview_offer }
import ./helpers { sheet_titles, shown_code, start_from, take_offer, total, tourer_code }
import ./helpers { within_offer }

with test_tabs

test "a clash is explained, and nothing changes until an offer is taken" {
  tab = open_tab("/")
  choose(tab, "Frame", "Albatross Tourer")
  rear = "The rear wheel has a 12×142 thru-axle, and the frame takes a 10×135 quick-release."
  front = "The front wheel has a 9×100 quick-release, and the fork takes a 12×100 thru-axle."
  expect tab.texts(css(".problems p")) == [rear]
  expect in_offer(tab, "Closest match", ".parts") == [
    "Wheels: Orbit All-Road → Halo Expedition 36",
    "Fork: Quill Gravel Carbon → Anvil Touring Disc",
  ]
  expect tab.texts(css(".swap small")) == [rear, front]
  expect tab.texts(css(".offer .sum > *")) == ["\u{2212}$414.05", "$2,497.05 in all"]
  expect total(tab) == "$2,911.10"

  tab.click("Make 2 swaps")
  expect total(tab) == "$2,497.05"
  expect fitted(tab) == ["Albatross Tourer"]
  tab.click(role(:tab, "Fork"))
  expect fitted(tab) == ["Anvil Touring Disc"]
}

test "small tires call for a new frame because of the cranks, and not the fenders" {
  (heading, code, sum) = each(
    ("Closest match", "9ECF-4533-2344-34VF", "$1,876.90"),
    ("Costs less", "9ECF-4533-2342-34T9", "$1,687.90"),
  )

  tab = open_tab("/")
  start_from(tab, "World tourer")
  choose(tab, "Tires", "Corgi 50")
  row = in_offer(tab, heading, ".swap strong").find("Wren Mini Velo") else panic("it isn't offered")
  expect in_offer(tab, heading, ".swap small")[row]
    == "These tires hold the cranks 177 mm up, and the pedals need 260 mm to clear the road."

  take_offer(tab, heading)
  expect shown_code(tab) == code and total(tab) == sum
}

test "the offer that's pressed is the one that's made, whichever is previewed" {
  tab = open_tab("/")
  choose(tab, "Derailleur", "Meridian 11 Short")
  expect in_offer(tab, "Closest match", ".parts") == ["Cassette: Meridian 11–34 → Meridian 11–28"]
  expect in_offer(tab, "Costs less", ".parts")
    == ["Crankset: Meridian Adventure 46/30 → Meridian Solo 40"]
  preview_offer(tab, "Closest match")
  take_offer(tab, "Costs less")
  expect total(tab) == "$2,829.65"
}

test "taking an offer changes just the parts that it lists, to the total that it quotes" {
  set_time_limit(120s)
  (shelf, title, heading) = each(
    ("Extras", "Drizzle Fenders", "Keeps your tires"),
    ("Cassette", "Meridian 11–34", "Costs less"),
    ("Tires", "Husky 26 × 4.8", "Closest match"),
  )

  tab = open_tab("/")
  start_from(tab, "Sunday classic")
  before = sheet_titles(tab)
  choose(tab, shelf, title)
  listed = in_offer(tab, heading, ".swap strong") + [Text(title)]
  quoted = in_offer(tab, heading, ".sum small")

  take_offer(tab, heading)
  expect sheet_titles(tab).filter(it => not before.has(it)).sorted() == listed.sorted()
  expect quoted == ["{total(tab)} in all"]
}

test "a clash can be left by its button, by Escape or by another tab" {
  tab = open_tab("/")
  choose(tab, "Frame", "Shrike Hardtail")
  expect tab.is_focused(css(".clash"))
  match each(0..3) {
    0 => tab.click("Never mind")
    1 => tab.press("escape")
    else => tab.click(role(:tab, "Saddle"))
  }

  expect tab.count(css(".offer-panel")) == 0
  expect total(tab) == "$2,911.10"
}

test "locking a part takes it out of the offers that are showing" {
  tab = open_tab("/")
  choose(tab, "Derailleur", "Meridian 11 Short")
  tab.click("Keep my cassette")
  expect tab.texts(css(".swap strong")) == ["Meridian Solo 52", "Meridian Solo 40"]

  tab.click(css(within_offer("Costs less", ".swap button")))
  expect tab.count(css(".offer")) == 0
  tab.click("Unlock the cassette")
  expect tab.texts(css(".swap strong")) == ["Meridian 11–28"]
}

test "a preview outlasts a change of paint and size, which its offer then keeps" {
  tab = open_at_size(1280, 800)
  choose(tab, "Frame", "Albatross Tourer")
  preview_offer(tab, "Closest match")
  tab.click("Plum")
  tab.click("Large")
  expect tab.texts(css(".caption .badge")) == ["Not fitted yet"]
  expect shown_code(tab) == "4456-5455-4332-485C" and total(tab) == "$2,911.10"

  tab.click("Make 2 swaps")
  expect shown_code(tab) == "5646-5455-4332-4879" and total(tab) == "$2,497.05"
  tab.click("Undo")
  expect shown_code(tab) == "4456-5455-4332-485C"
}

test "a lock from an offer ends its preview, and one Undo lifts it and closes the clash" {
  tab = open_at_size(1280, 800)
  choose(tab, "Derailleur", "Meridian 11 Short")
  preview_offer(tab, "Closest match")
  expect tab.texts(css(".caption .badge")) == ["Not fitted yet"]
  tab.click("Keep my cassette")
  expect tab.texts(css(".caption .badge")) == ["1 clash"] and locked(tab) == ["Cassette"]
  expect tab.texts(css(".swap strong")) == ["Meridian Solo 52", "Meridian Solo 40"]

  tab.click("Undo")
  expect locked(tab) == [] and tab.count(css(".offer-panel")) == 0
  expect tab.texts(css(".shelf h2")) == ["Derailleur"]
}

test "a lock shows on the shelves that it narrows" {
  tab = open_tab("/")
  tab.click("Lock the frame")
  tab.click(role(:tab, "Brakes"))
  expect tab.texts(css(".part .verdict"))
    == ["Locked out", "Locked out", "1 swap", "Fitted", "Fits"]
  expect tab.is_visible(role(:tab, "Frame (locked)"))
}

test "a locked part isn't replaced even by a direct choice, until it's unlocked" {
  tab = open_tab("/")
  tab.click(role(:tab, "Saddle"))
  tab.click("Lock the saddle")
  tab.click(css(".part strong", text: "Perch Leather"))
  expect total(tab) == "$2,911.10"
  tab.click("Unlock the saddle")
  expect fitted(tab) == ["Perch Leather"]
}

test "the focus goes back to the part that was chosen" {
  tab = open_tab("/")
  choose(tab, "Frame", "Albatross Tourer")
  tab.click(each("Never mind", "Make 2 swaps"))
  expect tab.is_focused(css(".shelf li:nth-child(4) .part"))
}

test "a shortcut that's pressed in a clash sends the focus back to the part too" {
  tab = clash_with_history()
  tab.press_in("Preview", each("escape", "ctrl+z", "ctrl+shift+z"))
  expect tab.is_focused(css(".shelf li:nth-child(4) .part"))
}

test "a control outside a clash keeps the focus, whatever it does to the clash" {
  set_time_limit(120s)
  tab = clash_with_history()
  control = each(role(:button, "Undo"), role(:button, "Redo"), "Moss", "mph", role(:tab, "Frame"))
  tab.press_in(control, each("enter", "escape", "ctrl+z", "ctrl+shift+z"))
  expect tab.is_focused(control)
}

test "a dialog that closes a clash gives the focus back to the button that opened it" {
  tab = clash_with_history()
  opener = each("Showroom", "Open a code")
  if opener == "Showroom" { start_from(tab, "Town bike") } else { open_code(tab, tourer_code) }

  expect tab.is_focused(opener)
}

// There are two steps each way, so that Undo and Redo are still enabled after one.
fn clash_with_history() -> BrowserTab {
  tab = open_tab("/")
  for paint in ["Plum", "Slate", "Tomato", "Cobalt"] { tab.click(paint) }
  for _ in 0..2 { tab.press("ctrl+z") }
  choose(tab, "Frame", "Albatross Tourer")
  tab
}

test "a double click on a part doesn't also press the offer that appears under it" {
  set_time_limit(120s)
  tab = open_at_size(1280, 900)
  choose(tab, "Frame", "Albatross Tourer")
  button = tab.bounding_box("Make 2 swaps")
  tab.click("Never mind")
  target = css(".shelf li:nth-child(4) .verdict")
  verdict = tab.bounding_box(target)
  expect button.y < verdict.y + verdict.height / 2.0 < button.y + button.height
  tab.double_click(target)
  expect tab.count(css(".clash")) == 1 and total(tab) == "$2,911.10"
}

test "a double click on an offer doesn't also choose the part that appears under it" {
  set_time_limit(120s)
  tab = open_at_size(1400, 900)
  choose(tab, "Frame", "Swift Carbon Racer")
  tab.double_click("Make 1 swap")
  expect fitted(tab) == ["Swift Carbon Racer"]
}

test "clicking the drawing to look at a clash doesn't close it" {
  tab = open_tab("/")
  choose(tab, "Frame", "Albatross Tourer")
  tab.click(css(".stage [data-layer=saddle]"))
  expect tab.count(css(".clash")) == 1
}
