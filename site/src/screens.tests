// The page as a whole fits each size of screen, including a phone that's held sideways.
import test_tabs { css, role, wait }
import ./catalog/finishing { Paint }
import ./catalog/parts { Slot }
import ./helpers { choose, open_at_size, open_phone, set_needs, shows_as_fitted, standings }
import ./helpers { start_from }

with test_tabs

test "the page fits a phone, and a clash opens in view below the drawing" {
  set_time_limit(120s)
  tab = open_at_size(360, 740)
  expect not tab.overflows_horizontally(css("html"))
  choose(tab, "Tires", "Husky 26 × 4.8")
  wait(1s)
  (stage, heading) = (tab.bounding_box(css(".stage")), tab.bounding_box(css(".clash h2")))
  expect 0.0 <= stage.y and stage.y + stage.height <= heading.y < 700.0
}

test "a long name for the paint doesn't push the page off a phone" {
  set_time_limit(120s)
  tab = open_at_size(360, 740)
  tab.click("Marigold")
  expect not tab.overflows_horizontally(css("html"))
}

test "no paint, shelf, clash or dialog is wider than the window" {
  set_time_limit(180s)

  // These are two phones, and the narrowest window that has the catalog beside the drawing.
  tab = open_at_size(each(320, 360, 897), 740)
  start_from(tab, "World tourer")
  controls = Paint.all.map(paint => role(:button, paint.title))
    + Slot.all.map(slot => role(:tab, slot.title))
    + [css(".part strong", text: "Market Day Kit")]

  var too_wide = List<Text>()
  for control in controls {
    tab.click(control)
    if tab.overflows_horizontally(css("html, .gears, .sheet, .drawer > *")) {
      too_wide.push(control)
    }
  }

  for opener in ["Showroom", "Open a code", "Share"] {
    tab.click(opener)
    if tab.overflows_horizontally(css("dialog")) { too_wide.push(opener) }
    tab.press("escape")
  }

  expect too_wide == []
}

test "a notice and a full list of earlier bicycles fit a phone, however long a damaged code is" {
  set_time_limit(120s)
  tab = open_at_size(320, 740)
  damaged = "\{\"code\": \"{"W".repeat(500)}\"}"
  sound = `{"code": "3323-2344-3242-35H5", "locked": ["frame", "fork"]}`
  tab.store(:local, "bench", damaged)
  tab.store(:local, "earlier", "[{damaged}{", {sound}".repeat(4)}]")
  tab.reload()
  expect tab.count(css(".notice")) == 1 and not tab.overflows_horizontally(css("html, .notice"))
  tab.click("Showroom")
  expect tab.count(css(".earlier li")) == 5
  expect not tab.overflows_horizontally(css("dialog, .earlier li"))
}

test "the needs, their marks and their offers fit a phone, and the offer opens in view" {
  set_time_limit(180s)
  tab = open_at_size(each(320, 360, 897), 740)
  boxes = css("html, .needs, .drawer > *, .offer, .blocked")
  set_needs(tab, "$99,999.99", "Hilly")
  expect not tab.overflows_horizontally(css("#budget"))
  set_needs(tab, "2950", "Hilly")
  tab.click(role(:tab, "Crankset"))
  expect tab.count(css(".breaks")) == 3 and not tab.overflows_horizontally(boxes)

  set_needs(tab, "2272.37", "Steep")
  tab.click("Meet my needs")
  wait(1s)
  (stage, heading) = (tab.bounding_box(css(".stage")), tab.bounding_box(css(".offer h3")))
  expect 0.0 <= heading.y < 600.0 and not heading.overlaps(stage)
  expect not tab.overflows_horizontally(boxes)

  choose(tab, "Frame", "Shrike Hardtail")
  expect tab.count(css(".different")) > 0 and not tab.overflows_horizontally(boxes)
}

test "on a phone held sideways, the bicycle fills its panel, and stays beside a shelf or a clash" {
  set_time_limit(120s)
  (width, height) = each((844, 390), (667, 375))
  tab = open_at_size(width, height)
  (stage, tires) =
    (tab.bounding_box(css(".stage")), tab.bounding_box(css(".stage [data-layer=tires]")))
  expect tires.width > 0.7 * stage.width and tires.width > 0.38 * F64(width)
  expect stage.y + stage.height <= F64(height)

  tab.type("Budget", "2600")
  tab.tap(role(:tab, "Saddle"))
  expect standings(tab).size == 1 and shows_as_fitted(tab, "Perch All-Day", height)

  choose(tab, "Tires", "Husky 26 × 4.8")
  wait(1s)
  (stuck, heading) = (tab.bounding_box(css(".stage")), tab.bounding_box(css(".clash h2")))
  expect 0.0 <= stuck.y and stuck.y + stuck.height <= F64(height) and not stuck.overlaps(heading)
  expect 0.0 <= heading.y and heading.y + heading.height <= F64(height)
  expect not tab.overflows_horizontally(css("html, .needs, .drawer > *, .offer"))
}

test "Your needs is beside the drawing on just the screens that count as a phone held sideways" {
  set_time_limit(120s)
  (width, height, is_beside) = each(
    (545, 480, true),
    (896, 480, true),
    (544, 480, false),
    (896, 481, false),
    (897, 480, false),
  )

  tab = open_phone(width: width, height: height)
  (stage, needs) = (tab.bounding_box(css(".stage")), tab.bounding_box(css(".needs")))
  expect (needs.x >= stage.x + stage.width) == is_beside
  expect (needs.y >= stage.y + stage.height) == not is_beside
}

test "Zoom in is hidden on an upright phone, and on a small one that's held sideways" {
  set_time_limit(120s)
  (width, height, is_shown) =
    each((390, 844, false), (800, 480, false), (801, 480, true), (768, 1024, true))
  expect open_phone(width: width, height: height).is_visible("Zoom in") == is_shown
}
