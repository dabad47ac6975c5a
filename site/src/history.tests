import test_tabs { css, open_tab, role, wait }
import ./helpers { choose, fitted, sheet_titles, start_from, total }

with test_tabs

test "a whole set of swaps is one step to undo and redo" {
  tab = open_tab("/")
  before = sheet_titles(tab)
  choose(tab, "Frame", "Albatross Tourer")
  tab.click("Make 2 swaps")
  tab.click("Undo")
  expect sheet_titles(tab) == before and tab.is_disabled("Undo")
  tab.press("ctrl+shift+z")
  expect total(tab) == "$2,497.05"
}

test "choosing the part that's already fitted isn't a step, even if it's locked" {
  tab = open_tab("/")
  tab.click("Lock the frame")
  tab.click(css(".part strong", text: "Plover Gravel"))
  expect fitted(tab) == ["Plover Gravel"]
  tab.press("ctrl+z")
  expect tab.is_visible(role(:tab, "Frame")) and tab.is_disabled("Undo")
}

test "Undo closes the offers that were made for the bicycle that it replaces" {
  tab = open_tab("/")
  choose(tab, "Tires", "Terrier 50")
  choose(tab, "Extras", "Drizzle Fenders")
  expect tab.count(css(".clash")) == 1
  tab.click("Undo")
  expect fitted(tab) == ["No extras"] and total(tab) == "$2,911.10"
}

test "pressing Enter twice on Undo takes back two steps, even while a clash is open" {
  tab = open_tab("/")
  tab.click("Plum")
  choose(tab, "Tires", "Terrier 50")
  choose(tab, "Extras", "Drizzle Fenders")
  tab.press_in("Undo", "enter")
  wait(1s)
  tab.press("enter")
  expect fitted(tab) == ["No extras"] and tab.is_disabled("Undo") and tab.is_enabled("Redo")
}

test "a showroom bicycle lifts the locks, and Undo brings them back" {
  tab = open_tab("/")
  tab.click("Lock the frame")
  start_from(tab, "World tourer")
  expect total(tab) == "$2,379.70" and tab.is_visible(role(:tab, "Frame"))
  tab.click("Undo")
  expect total(tab) == "$2,911.10" and tab.is_visible(role(:tab, "Frame (locked)"))
}
