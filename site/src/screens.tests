import test_tabs { css, open_tab, wait }
import ./helpers { choose, open_at_size }

with test_tabs

test "the page fits a phone, and a clash opens in view below the drawing" {
  set_time_limit(120s)
  tab = open_at_size(360, 740)
  expect not tab.overflows_horizontally(css("html"))
  choose(tab, "Tires", "Husky 26 × 4.8")
  wait(1s)
  (stage, heading) = (tab.bounding_box(css(".stage")), tab.bounding_box(css("#wanted")))
  expect 0.0 <= stage.y and stage.y + stage.height <= heading.y < 700.0
}

test "a printout has the sheet, the code and the chart, and not the catalog" {
  set_time_limit(120s)
  tab = open_tab("/")
  expect tab.is_visible(css(".catalog"))
  tab.set_printing(true)
  expect tab.is_visible(css(".sheet .portrait")) and tab.is_visible(css(".sheet code"))
  expect tab.is_visible(css(".ladder")) and not tab.is_visible(css(".catalog"))
}
