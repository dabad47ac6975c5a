// A save that can't be opened is reported, until the customer dismisses that.
import test_tabs { BrowserTab, css, open_blank_tab }
import ./helpers { total }

with test_tabs

const low_code = "4272-5477-6332-3644"

fn save_of(written: Str) -> Text { "\{\"code\": \"{written}\", \"locked\": [\"frame\"]}" }

fn visit_with(shared: Str?, in_tab: Str? = none, address: Str = "/") -> BrowserTab {
  tab = open_blank_tab()
  tab.store(:local, "bench", shared)
  tab.store(:session, "tab-bench", in_tab)
  tab.visit(address)
  tab
}

fn reported_codes(tab: BrowserTab) -> List<Text> { tab.texts(css(".notice code")) }

test "a save that no longer fits gets a notice, which lasts until it's dismissed" {
  tab = visit_with(save_of(low_code))
  expect total(tab) == "$2,911.10" and reported_codes(tab) == [low_code]
  expect tab.has_text(css(".notice"), "255 mm")

  tab.click("Plum")
  tab.reload()
  expect reported_codes(tab) == [low_code] and tab.has_text(css(".notice"), "255 mm")

  tab.click("Dismiss")
  tab.reload()
  expect tab.count(css(".notice")) == 0 and tab.is_visible("Plover Gravel in Plum, size Medium")
}

test "a save that's unreadable is said to be damaged, with no code" {
  expect visit_with("oops").texts(css(".notice p"))
    == ["Your saved bicycle couldn't be opened. It was damaged."]
}
