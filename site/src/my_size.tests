// The customer's own size, and which bicycles come in it.
import test_tabs { css, open_tab, role }
import ./helpers { missed_size, open_code, shown_code, total }

with test_tabs

const gravel_in_m = "4456-5455-4332-3628"
const gravel_in_l = "4456-5455-4332-463A"
const tourer_in_m = "5646-4533-2345-34Y4"
const tourer_in_l = "5646-4533-2345-44Z6"

test "Undo and Redo leave my size alone, and the page says when the bicycle isn't in it" {
  tab = open_tab("/")
  tab.click("Small")
  expect missed_size(tab) == ""
  tab.click("Undo")
  expect shown_code(tab) == gravel_in_m
  expect tab.texts(css(".wrong-size")) == ["This bicycle isn't in your size, which is Small."]
  tab.click("Redo")
  expect missed_size(tab) == ""
}

test "a reload and a new visit keep my size, and bring my bicycle back as I left it" {
  tab = open_tab("/")
  tab.click("Small")
  tab.click("Undo")
  if each(true, false) { tab.reload() } else { tab.visit("/") }
  expect shown_code(tab) == gravel_in_m and missed_size(tab) == "Small"
}

test "pressing the size that the bicycle already is makes it mine, and isn't a step or a save" {
  tab = open_tab("/?bike={tourer_in_l}")
  tab.click("Large")
  expect tab.stored(:local, "bench") is none
  tab.click("Undo")
  expect shown_code(tab) == gravel_in_m and missed_size(tab) == "Large"
}

test "a code in my size opens with no word of a wrong size" {
  tab = open_tab("/")
  tab.click("Large")
  open_code(tab, tourer_in_l)
  expect shown_code(tab) == tourer_in_l and total(tab) == "$2,379.70"
  expect tab.is_visible("Albatross Tourer in Moss, size Large") and missed_size(tab) == ""
}

test "a code or a link in another size opens exactly as it was shared, and the page says so" {
  tab = open_tab("/")
  tab.click("Large")
  if each(true, false) { open_code(tab, tourer_in_m) } else { tab.visit("/?bike={tourer_in_m}") }
  expect shown_code(tab) == tourer_in_m and missed_size(tab) == "Large"
  tab.click("Large")
  expect shown_code(tab) == tourer_in_l and missed_size(tab) == ""
}

test "a size that can't be read counts as none, and doesn't disturb the bicycle" {
  tab = open_tab("/")
  tab.click("Large")
  tab.store(:local, "rider", each("?", `{"size":"huge"}`))
  tab.reload()
  expect shown_code(tab) == gravel_in_l and missed_size(tab) == ""
  tab.click("Small")
  tab.click("Undo")
  expect missed_size(open_tab("/")) == "Small"
}

test "a size that the browser has no room to keep still counts, and the page says so" {
  tab = open_tab("/")
  tab.set_storage_full(true)
  tab.click("Large")
  tab.click("Undo")
  expect missed_size(tab) == "Large" and tab.has_text(role(:alert), "couldn't be saved")
}
