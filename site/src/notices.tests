// A save that can't be opened is reported, until the customer dismisses that.
import test_tabs { BrowserTab, css, open_blank_tab, open_tab }
import ./helpers { total, tourer_code }

with test_tabs

const low_code = "4272-5477-6332-3644"

fn save_of(written: Str) -> Text { "\{\"code\": \"{written}\", \"locked\": [\"frame\"]}" }

fn visit_with(shared: Str?, in_tab: Str? = none, address: Str = "/") -> BrowserTab {
  tab = open_blank_tab()
  tab.store(:local, "bench", shared)
  tab.store(:session, "tab-bench", in_tab)
  tab.visit(address)
  tab
}

fn reported_codes(tab: BrowserTab) -> List<Text> { tab.texts(css(".notice code")) }

test "a save that no longer fits gets a notice, which lasts until it's dismissed" {
  tab = visit_with(save_of(low_code))
  expect total(tab) == "$2,911.10" and reported_codes(tab) == [low_code]
  expect tab.has_text(css(".notice"), "255 mm")

  tab.click("Plum")
  tab.reload()
  expect reported_codes(tab) == [low_code] and tab.has_text(css(".notice"), "255 mm")

  tab.click("Dismiss")
  tab.reload()
  expect tab.count(css(".notice")) == 0 and tab.is_visible("Plover Gravel in Plum, size Medium")
}

test "a save that's unreadable is said to be damaged, with no code" {
  tab = visit_with("oops")
  notice = tab.texts(css(".notice p"))
  expect notice == ["Your saved bicycle couldn't be opened. It was damaged."]

  tab.click("Plum")
  tab.visit("/")
  expect tab.texts(css(".notice p")) == notice
  expect tab.is_visible("Plover Gravel in Plum, size Medium")
}

test "however a save is spoiled, its notice gives the reason and any code" {
  (stored, written, reason) = each(
    (save_of("4253-5455-4332-36VB"), "4253-5455-4332-36VB", "258 mm"),
    (save_of("Z222-2222-2222-22ZK"), "Z222-2222-2222-22ZK", "isn't in this catalog"),
    (save_of("5646-4533-2354-34Y4"), "5646-4533-2354-34Y4", "It was damaged."),
    (save_of("5646"), "5646", "It was damaged."),
    (
      Text(`{"code": "5646-4533-2345-34Y4", "locked": 1}`),
      "5646-4533-2345-34Y4",
      "It was damaged.",
    ),
    (Text(`{"code": 7}`), "", "It was damaged."),
    (Text(`{}`), "", "It was damaged."),
    (Text("null"), "", "It was damaged."),
    (Text(""), "", "It was damaged."),
  )

  tab = visit_with(stored)
  expect tab.count(css(".notice"), showing: reason) == 1
  expect reported_codes(tab).join("") == written
}

type Save = missing | sound | spoiled

fn Save.text(self, spoiled_code: Str) -> Text? {
  match self {
    :missing => none
    :sound => save_of(tourer_code)
    :spoiled => save_of(spoiled_code)
  }
}

test "just the saves that the page would have started from are reported, until each is dismissed" {
  set_time_limit(120s)
  (shared, own, is_link) = (each(Save.all), each(Save.all), each(false, true))
  address = if is_link { "/?bike=2272-5277-6222-32S7" } else { "/" }
  tab = visit_with(shared.text(low_code), in_tab: own.text("5646"), address: address)

  // With a bicycle in its address, a tab tries its own save first.
  var expected = List<Text>()
  if is_link and own == :spoiled { expected.push("5646") }
  if shared == :spoiled and not (is_link and own == :sound) { expected.push(low_code) }
  expect reported_codes(tab) == expected and tab.count(css(".notice")) == expected.size

  for at in 0..expected.size {
    tab.click(css(".notice:first-of-type button"))
    tab.reload()
    expect reported_codes(tab) == expected[at + 1..]
  }

  expect tab.count(css(".notice")) == 0
  if shared == :sound { expect tab.stored(:local, "bench") == shared.text("") }
  if own == :sound { expect tab.stored(:session, "tab-bench") == own.text("") }
}

test "a save that was never tried is reported when it's saved over, in every tab" {
  tab = visit_with(save_of(low_code), in_tab: save_of(tourer_code), address: "/?bike={tourer_code}")

  tab.click("Plum")
  later = open_tab("/")
  expect reported_codes(tab) == [low_code] and reported_codes(later) == [low_code]
  later.click("Dismiss")
  expect reported_codes(tab) == []
}

test "a tab's own save is reported too, if a new visit saves over it" {
  tab = visit_with(none, in_tab: save_of(low_code))
  tab.click("Plum")
  expect reported_codes(tab) == [low_code]
}

test "dismissing one damaged save doesn't silence the next" {
  tab = visit_with("oops")
  expect tab.count(css(".notice")) == 1
  tab.click("Dismiss")
  tab.store(:local, "bench", "oops")
  tab.reload()
  expect tab.count(css(".notice")) == 1
}
