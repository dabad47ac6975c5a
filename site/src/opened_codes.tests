// A bicycle that was only opened isn't the customer's work, so it isn't among their earlier ones.
import test_tabs { BrowserTab, open_tab }
import ./helpers { earlier, open_code, shown_code, start_from }

with test_tabs

// These are the World tourer in six other paints.
const friends_codes: List<Text> = [
  "5646-4533-2345-32W2",
  "5646-4533-2345-33X3",
  "5646-4533-2345-35Z5",
  "5646-4533-2345-3626",
  "5646-4533-2345-3737",
  "5646-4533-2345-3848",
]

const plum_code = "4456-5455-4332-384A"
const plum_card = "Plover Gravel | Plum, size M | $2,911.10"

fn open_with_plum() -> BrowserTab {
  tab = open_tab("/")
  tab.click("Plum")
  tab
}

test "six friends' codes leave my own bicycle listed, and one joins it only once it's changed" {
  set_time_limit(120s)
  tab = open_with_plum()
  for written in friends_codes {
    open_code(tab, written)
    tab.reload()
  }

  expect shown_code(tab) == friends_codes[5] and earlier(tab) == [plum_card]
  tab.click("Slate")
  expect shown_code(tab) == "5646-4533-2345-3A6A"
  start_from(tab, "Town bike")
  expect earlier(tab) == ["Albatross Tourer | Slate, size M | $2,379.70", plum_card]
}

test "opening the code of my own bicycle leaves it mine" {
  tab = open_with_plum()
  open_code(tab, plum_code)
  start_from(tab, "Town bike")
  expect earlier(tab) == [plum_card]
}

test "a save that doesn't say how it came about is my work" {
  tab = open_tab("/")
  tab.store(:local, "bench", "\{\"code\": \"{plum_code}\", \"locked\": []}")
  tab.visit("/")
  open_code(tab, friends_codes[0])
  expect earlier(tab) == [plum_card]
}
