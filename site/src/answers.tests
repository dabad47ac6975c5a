// When a tap puts something else in the shelf's place, its answer is in view, clear of the drawing.
import test_tabs { BrowserTab, css, wait }
import ./helpers { choose, open_phone }

with test_tabs

// Whether all of the first match is on the screen, and none of it is under the drawing.
fn is_in_view(tab: BrowserTab, selector: Str, window_height: Int) -> Bool {
  wait(1s)
  box = tab.bounding_boxes(css(selector))[0]
  is_on_screen = -0.5 <= box.y and box.y + box.height <= F64(window_height) + 0.5
  is_on_screen and not box.overlaps(tab.bounding_box(css(".drawing")))
}

// Scrolls until the first match is in the middle of the screen.
fn scroll_to(tab: BrowserTab, selector: Str, window_height: Int) {
  tab.hover(css(selector))
  tab.scroll_by(css(selector), 0.0, tab.bounding_box(css(selector)).y - F64(window_height) / 2.0)
  wait(1s)
}

test "a lock that rules every offer out shows why, and the button that lifts it" {
  set_time_limit(120s)
  (width, height) = each((390, 844), (844, 390))
  tab = open_phone(width: width, height: height)
  choose(tab, "Frame", "Shrike Hardtail")
  keep = ".offer[aria-label='Closest match'] [aria-label='Keep my crankset']"
  scroll_to(tab, keep, height)
  tab.tap(css(keep))
  expect tab.texts(css(".blocked p, .blocked button"))
    == ["There's no way to fit it that keeps everything you've locked.", "Unlock the crankset"]
  expect is_in_view(tab, ".blocked p", height) and is_in_view(tab, ".blocked button", height)
}

test "tapping the drawing from the end of a long shelf shows the top of that part's shelf" {
  set_time_limit(120s)
  (width, height) = each((390, 844), (844, 390))
  tab = open_phone(width: width, height: height)
  tab.tap("Fork")
  scroll_to(tab, ".shelf li:last-child", height)
  tab.tap(css(".stage [data-layer=saddle]"))
  expect tab.texts(css(".shelf .fitted")) == ["Fitted: Perch All-Day"]
  expect is_in_view(tab, ".shelf h2", height) and is_in_view(tab, ".shelf .fitted", height)
}
