// A shelf shows its fitted part without being scrolled.
import test_tabs { css, role }
import ./catalog/parts { Slot }
import ./helpers { open_at_size, set_needs, sheet_titles, shows_as_fitted, start_from }

with test_tabs

test "the Pocket rocket's Frame shelf shows its frame without scrolling" {
  set_time_limit(120s)
  tab = open_at_size(960, 760)
  start_from(tab, "Pocket rocket")
  expect shows_as_fitted(tab, "Wren Mini Velo", 760)
}

test "every shelf shows its fitted part without scrolling, on a phone too" {
  set_time_limit(180s)
  (width, height) = each((360, 740), (897, 480), (960, 760))
  tab = open_at_size(width, height)
  start_from(tab, "Snow bike")
  titles = sheet_titles(tab)
  for row, slot in Slot.all {
    tab.click(role(:tab, slot.title))
    expect shows_as_fitted(tab, titles[row], height)
  }
}

test "a shelf that was left scrolled shows the next bicycle's fitted part" {
  set_time_limit(120s)
  tab = open_at_size(960, 760)
  tab.scroll_by(css(".shelf"), 0.0, 900.0)
  start_from(tab, "Road racer")
  expect shows_as_fitted(tab, "Swift Carbon Racer", 760)
}

test "on a phone, the first screen has both needs and the fitted frame" {
  set_time_limit(120s)
  tab = open_at_size(360, 740)
  expect tab.bounding_box(css(".needs")).y < tab.bounding_box(css(".shelf")).y
  expect shows_as_fitted(tab, "Plover Gravel", 740)

  set_needs(tab, "2600", "Steep")
  tab.click(role(:tab, "Fork"))
  expect shows_as_fitted(tab, "Quill Gravel Carbon", 740)
}
