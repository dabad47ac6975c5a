// When a tap puts something else in the shelf's place, its answer is in view, clear of the drawing.
import random
import test_tabs { BrowserTab, css, wait }
import ./helpers { choose, open_phone, set_needs, within_offer }

with test_tabs

// Whether all of the first match is on the screen, and none of it is under the drawing.
fn is_in_view(tab: BrowserTab, selector: Str, window_height: Int) -> Bool {
  wait(1s)
  box = tab.bounding_boxes(css(selector))[0]
  is_on_screen = -0.5 <= box.y and box.y + box.height <= F64(window_height) + 0.5
  is_on_screen and not box.overlaps(tab.bounding_box(css(".drawing")))
}

// Scrolls until the first match is in the middle of the screen.
fn scroll_to(tab: BrowserTab, selector: Str, window_height: Int) {
  tab.hover(css(selector))
  tab.scroll_by(css(selector), 0.0, tab.bounding_box(css(selector)).y - F64(window_height) / 2.0)
  wait(1s)
}

test "a lock that rules every offer out shows why, and the button that lifts it" {
  set_time_limit(120s)
  (width, height) = each((390, 844), (844, 390))
  tab = open_phone(width: width, height: height)
  choose(tab, "Frame", "Shrike Hardtail")
  keep = within_offer("Closest match", "[aria-label='Keep my crankset']")
  scroll_to(tab, keep, height)
  tab.tap(css(keep))
  expect tab.texts(css(".blocked p, .blocked button"))
    == ["There's no way to fit it that keeps everything you've locked.", "Unlock the crankset"]
  expect is_in_view(tab, ".blocked p", height) and is_in_view(tab, ".blocked button", height)
}

test "tapping the drawing from the end of a long shelf shows the top of that part's shelf" {
  set_time_limit(120s)
  (width, height) = each((390, 844), (844, 390))
  tab = open_phone(width: width, height: height)
  tab.tap("Fork")
  scroll_to(tab, ".shelf li:last-child", height)
  tab.tap(css(".stage [data-layer=saddle]"))
  expect tab.texts(css(".shelf .fitted")) == ["Fitted: Perch All-Day"]
  expect is_in_view(tab, ".shelf h2", height) and is_in_view(tab, ".shelf .fitted", height)
}

// Whichever of these is there: the fitted part, the first offer's top, or a sentence and its
// button.
const answer = ".shelf .fitted, .offer:first-of-type > header, .blocked"

// Each control that can change what's in the shelf's place. The lower ones need the most scrolling.
const controls: List<Text> = [
  ".slots [role=tab]:nth-of-type(2)",
  ".slots [role=tab]:nth-of-type(4)",
  ".stage [data-layer=saddle]",
  ".shelf li:nth-child(1) .part",
  ".shelf li:nth-last-child(3) .part",
  ".shelf li:last-child .part",
  ".meet",
  ".offer-panel > header button",
  ".offer:first-of-type .swap:first-child button",
  ".offer:last-child .swap:last-child button",
  ".offer:last-child footer button",
  ".blocked button",
]

fn in_shelfs_place(tab: BrowserTab) -> List<Text> {
  tab.texts(css(".drawer h2, .drawer .swap strong, .blocked"))
}

test "whatever a tap puts in the shelf's place, and from wherever, its answer is in view" {
  set_time_limit(300s)
  (width, height, seed) = each((390, 844, 1), (320, 640, 2), (844, 390, 3), (667, 375, 4))
  var rng = random.new(seed)
  tab = open_phone(width: width, height: height)
  set_needs(tab, "1500", "Steep")

  var tapped = List<Text>(), unanswered = List<Text>()
  for _ in 0..30 {
    // Those that have been tapped least come first, so that every one gets a turn.
    var choices = controls.filter(it => tab.count(css(it)) == 1)
    rng.shuffle(edit choices)
    control = choices.min_by(it => tapped.count(other => other == it)) else panic("there are tabs")
    before = in_shelfs_place(tab)
    scroll_to(
      tab,
      if control.starts_with(".stage") { ".drawer > * > :last-child" } else { control },
      height,
    )
    tab.tap(css(control))
    tapped.push(control)
    if in_shelfs_place(tab) != before and not is_in_view(tab, answer, height) {
      unanswered.push(control)
    }
  }

  expect unanswered == [] and controls.filter(it => not tapped.has(it)) == []
}

test "an answer is still in view once the tap has set a budget that pushes it down" {
  set_time_limit(120s)
  (width, height) = each((390, 844), (844, 390))
  tab = open_phone(width: width, height: height)
  tab.type("Hills", "Steep")
  tab.type("Budget", "lots")
  tab.tap(css(each(".meet", ".stage [data-layer=saddle]", ".shelf li:nth-child(1) .part")))
  expect tab.count(css(".needs .alert")) == 1 and is_in_view(tab, answer, height)
}
