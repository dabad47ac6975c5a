// The three checks below the drawing.
import test_tabs { BrowserTab, css, open_tab }
import ./helpers { choose, open_at_size }

with test_tabs

test "the three checks follow the bike, and the part that's being tried" {
  tab = open_tab("/")
  expect tab.texts(css(".check strong")) == ["Both match", "10 mm to spare", "39 teeth"]
  expect tab.count(css(".check.failed")) == 0

  choose(tab, "Extras", "Drizzle Fenders")
  choose(tab, "Cassette", "Meridian 11–28")
  expect tab.texts(css(".check strong")) == ["Both match", "At the limit", "33 teeth"]

  choose(tab, "Fork", "Anvil Town")
  expect tab.texts(css(".check.failed strong")) == ["The front differs", "2 mm too big"]
  expect tab.is_visible("40 mm tires and fenders, in the fork")

  choose(tab, "Cassette", "Scree 11–42")
  expect tab.texts(css(".check.failed strong, .check.failed small"))
    == ["47 teeth", "The derailleur takes up 39"]
}

fn rows_of_checks(tab: BrowserTab) -> Int {
  Set.of(tab.bounding_boxes(css(".check")).map(box => box.y.to_fixed(0))).size
}

test "the three checks share a row in a window that's 960 wide" {
  set_time_limit(120s)
  expect rows_of_checks(open_at_size(960, 760)) == 1
}

test "at any width, the three checks make one row or one column, and hold their words" {
  set_time_limit(180s)
  tab = open_at_size(320, 760)
  var ragged = List<Int>()
  for width in 320..1320 by 40 {
    tab.resize(width, 760)
    if rows_of_checks(tab) == 2 or tab.overflows_horizontally(css(".check")) { ragged.push(width) }
  }

  expect ragged == []
}
