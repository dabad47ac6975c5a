import test_tabs { BrowserTab, css, open_tab, wait }
import ./helpers { choose, open_at_size, start_from, take_offer }

with test_tabs

// By hand, a speed in km/h is ring / cog × π × 0.702 × 85 × 0.06, or 11.2475 × ring / cog.
test "the chart gives the speed of every gear" {
  tab = open_tab("/")
  expect tab.texts(css(".rung h3")) == ["46 ring", "30 ring"]
  expect tab.texts(css(".rung:first-child b")).join(" ") == "34 30 27 25 23 21 19 17 15 13 11"
  expect tab.texts(css(".rung:first-child small")).join(" ")
    == "15.2 17.2 19.2 20.7 22.5 24.6 27.2 30.4 34.5 39.8 47.0"
  expect tab.texts(css(".rung:last-child small")).join(" ")
    == "9.9 11.2 12.5 13.5 14.7 16.1 17.8 19.8 22.5 26.0 30.7"
  expect tab.is_visible("From 9.9 to 47.0 km/h at 85 rpm, a range of 474%.")
}

test "speeds follow the cadence, the unit and the tires" {
  tab = open_tab("/")
  tab.type("Cadence", "100")
  tab.click("mph")
  expect tab.is_visible("From 7.3 to 34.4 mph at 100 rpm, a range of 474%.")
  choose(tab, "Tires", "Terrier 50")
  expect tab.is_visible("From 7.5 to 35.4 mph at 100 rpm, a range of 474%.")
}

test "gears of the same speed line up, and faster ones are further along" {
  tab = open_at_size(1400, 900)
  big = tab.bounding_box("46 × 23, 22.5 km/h")
  expect big.x == tab.bounding_box("30 × 15, 22.5 km/h").x
  expect big.x < tab.bounding_box("30 × 13, 26.0 km/h").x
}

test "picking a gear shifts to it, and a new cassette gets the nearest one" {
  tab = open_tab("/")
  tab.click("30 × 34, 9.9 km/h")
  expect tab.texts(css(".readout dd"))
    == ["30 × 34", "0.88", "1.95 m", "9.9 km/h", "16 of 39 teeth"]
  choose(tab, "Cassette", "Meridian 11–28")
  expect tab.texts(css(".readout dd"))[0] == "30 × 28"
}

test "the wheels turn only while it's pedaled" {
  tab = open_tab("/")
  wheel = css(".stage [data-layer=wheels] > g:first-child")
  at_rest = tab.attribute(wheel, "transform")
  tab.click(css(".stage .pedal"))
  wait(300ms)
  tab.click(css(".gears .pedal"))
  stopped = tab.attribute(wheel, "transform")
  wait(300ms)
  expect stopped != at_rest and tab.attribute(wheel, "transform") == stopped
}

fn rows_of_gears(tab: BrowserTab) -> Int {
  Set.of(tab.bounding_boxes(css(".gear")).map(box => box.y.to_fixed(0))).size
}

test "the Pocket rocket's gear chart lies across at 960 wide, and stands on end on a phone" {
  set_time_limit(120s)
  (width, rows) = each((960, 1), (360, 11))
  tab = open_at_size(width, 760)
  start_from(tab, "Pocket rocket")
  wait(1s)
  expect rows_of_gears(tab) == rows
}

// This cassette has the closest cogs in the catalog, and 945 is what a scroll bar leaves of 960.
test "a chart of one ring that lies across has no gears that touch" {
  set_time_limit(120s)
  tab = open_at_size(945, 760)
  start_from(tab, "Trail bike")
  choose(tab, "Cassette", "Zenith 11–36")
  take_offer(tab, "Closest match")
  tab.reload()
  boxes = tab.bounding_boxes(css(".gear"))
  expect boxes.size == 12 and rows_of_gears(tab) == 1
  expect every at in 1..12 { not boxes[at - 1].overlaps(boxes[at]) }
  expect not tab.overflows_horizontally(css(".gears"))
}
