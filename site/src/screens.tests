import test_tabs { BrowserTab, css, open_tab, role, wait }
import ./catalog/finishing { Paint }
import ./catalog/parts { Slot }
import ./helpers { choose, fitted, in_offer, locked, open_at_size, open_phone, set_budget }
import ./helpers { set_needs, sheet_titles, standings, start_from, take_offer }

with test_tabs

test "the page fits a phone, and a clash opens in view below the drawing" {
  set_time_limit(120s)
  tab = open_at_size(360, 740)
  expect not tab.overflows_horizontally(css("html"))
  choose(tab, "Tires", "Husky 26 × 4.8")
  wait(1s)
  (stage, heading) = (tab.bounding_box(css(".stage")), tab.bounding_box(css(".clash h2")))
  expect 0.0 <= stage.y and stage.y + stage.height <= heading.y < 700.0
}

test "a long name for the paint doesn't push the page off a phone" {
  set_time_limit(120s)
  tab = open_at_size(360, 740)
  tab.click("Marigold")
  expect not tab.overflows_horizontally(css("html"))
}

test "no paint, shelf, clash or dialog is wider than the window" {
  set_time_limit(180s)

  // These are two phones, and the narrowest window that has the catalog beside the drawing.
  tab = open_at_size(each(320, 360, 897), 740)
  start_from(tab, "World tourer")
  controls = Paint.all.map(paint => role(:button, paint.title))
    + Slot.all.map(slot => role(:tab, slot.title))
    + [css(".part strong", text: "Market Day Kit")]

  var too_wide = List<Text>()
  for control in controls {
    tab.click(control)
    if tab.overflows_horizontally(css("html, .gears, .sheet, .drawer > *")) {
      too_wide.push(control)
    }
  }

  for opener in ["Showroom", "Open a code", "Share"] {
    tab.click(opener)
    if tab.overflows_horizontally(css("dialog")) { too_wide.push(opener) }
    tab.press("escape")
  }

  expect too_wide == []
}

test "a notice and a full list of earlier bicycles fit a phone, however long a damaged code is" {
  set_time_limit(120s)
  tab = open_at_size(320, 740)
  damaged = "\{\"code\": \"{"W".repeat(500)}\"}"
  sound = `{"code": "3323-2344-3242-35H5", "locked": ["frame", "fork"]}`
  tab.store(:local, "bench", damaged)
  tab.store(:local, "earlier", "[{damaged}{", {sound}".repeat(4)}]")
  tab.reload()
  expect tab.count(css(".notice")) == 1 and not tab.overflows_horizontally(css("html, .notice"))
  tab.click("Showroom")
  expect tab.count(css(".earlier li")) == 5
  expect not tab.overflows_horizontally(css("dialog, .earlier li"))
}

test "a printout has the sheet, the code and the chart, and not the catalog" {
  set_time_limit(120s)
  tab = open_tab("/")
  expect tab.is_visible(css(".catalog"))
  tab.set_printing(true)
  expect tab.is_visible(css(".sheet .portrait")) and tab.is_visible(css(".sheet code"))
  expect tab.is_visible(css(".ladder")) and not tab.is_visible(css(".catalog"))
}

test "the bicycle is in the middle of a wide, low window" {
  set_time_limit(120s)
  tab = open_at_size(1280, 640)
  (stage, tires) =
    (tab.bounding_box(css(".stage")), tab.bounding_box(css(".stage [data-layer=tires]")))
  expect ((stage.x + stage.width / 2.0) - (tires.x + tires.width / 2.0)).abs() < 2.0
}

// Whether something that's in view says that this is the fitted part.
fn shows_as_fitted(tab: BrowserTab, title: Str, window_height: Int) -> Bool {
  marked = css(".shelf p, .part", showing: "Fitted")
  shelf = tab.bounding_box(css(".shelf"))
  bottom = min(shelf.y + shelf.height, F64(window_height))
  box = tab.bounding_boxes(marked)[0]
  tab.texts(marked)[0].contains(title) and shelf.y <= box.y and box.y + box.height <= bottom
}

test "the Pocket rocket's Frame shelf shows its frame without scrolling" {
  set_time_limit(120s)
  tab = open_at_size(960, 760)
  start_from(tab, "Pocket rocket")
  expect shows_as_fitted(tab, "Wren Mini Velo", 760)
}

test "every shelf shows its fitted part without scrolling, on a phone too" {
  set_time_limit(180s)
  (width, height) = each((360, 740), (897, 480), (960, 760))
  tab = open_at_size(width, height)
  start_from(tab, "Snow bike")
  titles = sheet_titles(tab)
  for row, slot in Slot.all {
    tab.click(role(:tab, slot.title))
    expect shows_as_fitted(tab, titles[row], height)
  }
}

test "a shelf that was left scrolled shows the next bicycle's fitted part" {
  set_time_limit(120s)
  tab = open_at_size(960, 760)
  tab.scroll_by(css(".shelf"), 0.0, 900.0)
  start_from(tab, "Road racer")
  expect shows_as_fitted(tab, "Swift Carbon Racer", 760)
}

fn rows_of_checks(tab: BrowserTab) -> Int {
  Set.of(tab.bounding_boxes(css(".check")).map(box => box.y.to_fixed(0))).size
}

test "the three checks share a row in a window that's 960 wide" {
  set_time_limit(120s)
  expect rows_of_checks(open_at_size(960, 760)) == 1
}

test "at any width, the three checks make one row or one column, and hold their words" {
  set_time_limit(180s)
  tab = open_at_size(320, 760)
  var ragged = List<Int>()
  for width in 320..1320 by 40 {
    tab.resize(width, 760)
    if rows_of_checks(tab) == 2 or tab.overflows_horizontally(css(".check")) { ragged.push(width) }
  }

  expect ragged == []
}

// A line of 12 px text is about this tall.
const readable_height = 13.0

test "the wheelbase can be read on a phone" {
  set_time_limit(120s)
  expect open_at_size(360, 740).bounding_box(css(".wheelbase")).height >= readable_height
}

test "from a phone to a desk, the wheelbase can be read, and nothing covers it or cuts it off" {
  set_time_limit(180s)
  tab = open_tab("/")
  var unreadable = List<Int>()
  for (width, height) in [
    (320, 640), (360, 740), (430, 900), (560, 800), (768, 1024), (897, 740), (960, 760),
    (1280, 640), (1600, 900), (640, 360), (667, 375), (740, 360), (844, 390), (896, 414),
  ] {
    tab.resize(width, height)
    (label, stage) = (tab.bounding_box(css(".wheelbase")), tab.bounding_box(css(".stage")))
    neighbors = tab.bounding_boxes(css(".stage button, .stage [data-layer=tires]"))
    is_whole = label.y + label.height <= stage.y + stage.height
      and not neighbors.any(box => box.overlaps(label))
    if label.height < readable_height or not is_whole { unreadable.push(width) }
  }

  expect unreadable == []
}

test "on a phone held sideways, the bicycle fills its panel, and stays beside a shelf or a clash" {
  set_time_limit(120s)
  (width, height) = each((844, 390), (667, 375))
  tab = open_at_size(width, height)
  (stage, tires) =
    (tab.bounding_box(css(".stage")), tab.bounding_box(css(".stage [data-layer=tires]")))
  expect tires.width > 0.7 * stage.width and tires.width > 0.38 * F64(width)
  expect stage.y + stage.height <= F64(height)

  tab.type("Budget", "2600")
  tab.tap(role(:tab, "Saddle"))
  expect standings(tab).size == 1 and shows_as_fitted(tab, "Perch All-Day", height)

  choose(tab, "Tires", "Husky 26 × 4.8")
  wait(1s)
  (stuck, heading) = (tab.bounding_box(css(".stage")), tab.bounding_box(css(".clash h2")))
  expect 0.0 <= stuck.y and stuck.y + stuck.height <= F64(height) and not stuck.overlaps(heading)
  expect 0.0 <= heading.y and heading.y + heading.height <= F64(height)
  expect not tab.overflows_horizontally(css("html, .needs, .drawer > *, .offer"))
}

test "Your needs is beside the drawing on just the screens that count as a phone held sideways" {
  set_time_limit(120s)
  (width, height, is_beside) = each(
    (545, 480, true),
    (896, 480, true),
    (544, 480, false),
    (896, 481, false),
    (897, 480, false),
  )

  tab = open_phone(width: width, height: height)
  (stage, needs) = (tab.bounding_box(css(".stage")), tab.bounding_box(css(".needs")))
  expect (needs.x >= stage.x + stage.width) == is_beside
  expect (needs.y >= stage.y + stage.height) == not is_beside
}

test "Zoom in is hidden on an upright phone, and on a small one that's held sideways" {
  set_time_limit(120s)
  (width, height, is_shown) =
    each((390, 844, false), (800, 480, false), (801, 480, true), (768, 1024, true))
  expect open_phone(width: width, height: height).is_visible("Zoom in") == is_shown
}

test "a wrong size is said just below the size buttons, which don't move for it" {
  set_time_limit(120s)
  (width, height) = each((320, 640), (844, 390), (1280, 800))
  tab = open_at_size(width, height)
  tab.click("Large")
  tab.click("Undo")
  (buttons, said) =
    (tab.bounding_box(css(".finish .segmented")), tab.bounding_box(css(".wrong-size")))
  expect 0.0 <= said.y - (buttons.y + buttons.height) < 16.0
  expect said.x <= buttons.x < said.x + said.width and not tab.overflows_horizontally(css("html"))
  tab.click("Medium")
  expect tab.bounding_box(css(".finish .segmented")) == buttons
}

fn rows_of_gears(tab: BrowserTab) -> Int {
  Set.of(tab.bounding_boxes(css(".gear")).map(box => box.y.to_fixed(0))).size
}

test "the Pocket rocket's gear chart lies across at 960 wide, and stands on end on a phone" {
  set_time_limit(120s)
  (width, rows) = each((960, 1), (360, 11))
  tab = open_at_size(width, 760)
  start_from(tab, "Pocket rocket")
  wait(1s)
  expect rows_of_gears(tab) == rows
}

// This cassette has the closest cogs in the catalog, and 945 is what a scroll bar leaves of 960.
test "a chart of one ring that lies across has no gears that touch" {
  set_time_limit(120s)
  tab = open_at_size(945, 760)
  start_from(tab, "Trail bike")
  choose(tab, "Cassette", "Zenith 11–36")
  take_offer(tab, "Closest match")
  tab.reload()
  boxes = tab.bounding_boxes(css(".gear"))
  expect boxes.size == 12 and rows_of_gears(tab) == 1
  expect every at in 1..12 { not boxes[at - 1].overlaps(boxes[at]) }
  expect not tab.overflows_horizontally(css(".gears"))
}

test "on a phone, the first screen has both needs and the fitted frame" {
  set_time_limit(120s)
  tab = open_at_size(360, 740)
  expect tab.bounding_box(css(".needs")).y < tab.bounding_box(css(".shelf")).y
  expect shows_as_fitted(tab, "Plover Gravel", 740)

  set_needs(tab, "2600", "Steep")
  tab.click(role(:tab, "Fork"))
  expect shows_as_fitted(tab, "Quill Gravel Carbon", 740)
}

// A figure that's broken over two lines is taller than this.
const one_line = 20.0

fn has_broken_figure(tab: BrowserTab) -> Bool {
  tab.bounding_boxes(css(".catalog .figure")).any(box => box.height > one_line)
}

test "a figure stays with its unit on a shelf, in a clash and in an offer" {
  set_time_limit(180s)
  tab = open_at_size(each(320, 390, 1280), 800)
  expect tab.texts(css(".shelf li:nth-child(2) .figure")) == ["10×135", "36 mm", "1,890 g"]
  for slot in Slot.all {
    tab.click(role(:tab, slot.title))
    expect not has_broken_figure(tab)
  }

  tab.type("Hills", "Steep")
  choose(tab, "Derailleur", "Meridian 11 Short")
  expect tab.texts(css(".problems .figure")) == ["39 teeth", "33."]
  expect in_offer(tab, "Closest match", ".figure")
    == ["39 teeth", "33.", "1.95 m", "2.36 m", "2.36 m", "1.80 m"]
  expect not has_broken_figure(tab)
}

test "on a phone, a tap or a click on a shelf's tab both sets the budget and opens the shelf" {
  set_time_limit(120s)
  tab = open_phone()
  tab.type("Budget", "2600")
  if each(true, false) { tab.tap(role(:tab, "Saddle")) } else { tab.click(role(:tab, "Saddle")) }
  expect standings(tab) == ["Misses your budget. It's $311.10 over $2,600.00."]
  expect shows_as_fitted(tab, "Perch All-Day", 844)
}

test "nor is a tap on a tab or a shelf lost to a budget that's refused or cleared" {
  set_time_limit(120s)
  tab = open_phone()
  tab.type("Budget", "lots")
  tab.tap(role(:tab, "Saddle"))
  expect tab.count(css(".needs .alert")) == 1 and fitted(tab) == ["Perch All-Day"]

  set_budget(tab, "2600")
  tab.type("Budget", "")
  tab.tap("Lock the saddle")
  expect standings(tab) == [] and locked(tab) == ["Saddle"]
}

test "a press that's held, and let go somewhere else, still sets the budget" {
  set_time_limit(120s)
  tab = open_phone()
  tab.type("Budget", "2600")
  tab.hover(role(:tab, "Saddle"))
  tab.pointer_down()
  wait(2s)
  tab.point_at(css("h1"), 5.0, 5.0)
  tab.pointer_up()
  expect standings(tab).size == 1 and fitted(tab) == ["Plover Gravel"]

  // With no press under way, there's nothing to wait for.
  tab.type("Budget", "")
  tab.focus("Hills")
  expect standings(tab) == []
}

test "the needs, their marks and their offers fit a phone, and the offer opens in view" {
  set_time_limit(180s)
  tab = open_at_size(each(320, 360, 897), 740)
  boxes = css("html, .needs, .drawer > *, .offer, .blocked")
  set_needs(tab, "$99,999.99", "Hilly")
  expect not tab.overflows_horizontally(css("#budget"))
  set_needs(tab, "2950", "Hilly")
  tab.click(role(:tab, "Crankset"))
  expect tab.count(css(".breaks")) == 3 and not tab.overflows_horizontally(boxes)

  set_needs(tab, "2272.37", "Steep")
  tab.click("Meet my needs")
  wait(1s)
  (stage, heading) = (tab.bounding_box(css(".stage")), tab.bounding_box(css(".offer h3")))
  expect 0.0 <= heading.y < 600.0 and not heading.overlaps(stage)
  expect not tab.overflows_horizontally(boxes)

  choose(tab, "Frame", "Shrike Hardtail")
  expect tab.count(css(".different")) > 0 and not tab.overflows_horizontally(boxes)
}
