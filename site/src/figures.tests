import test_tabs { BrowserTab, css, role }
import ./catalog/parts { Slot }
import ./helpers { choose, in_offer, open_at_size }

with test_tabs

// A figure that's broken over two lines is taller than this.
const one_line = 20.0

fn has_broken_figure(tab: BrowserTab) -> Bool {
  tab.bounding_boxes(css(".catalog .figure")).any(box => box.height > one_line)
}

test "a figure stays with its unit on a shelf, in a clash and in an offer" {
  set_time_limit(180s)
  tab = open_at_size(each(320, 390, 1280), 800)
  expect tab.texts(css(".shelf li:nth-child(2) .figure")) == ["10×135", "36 mm", "1,890 g"]
  for slot in Slot.all {
    tab.click(role(:tab, slot.title))
    expect not has_broken_figure(tab)
  }

  tab.type("Hills", "Steep")
  choose(tab, "Derailleur", "Meridian 11 Short")
  expect tab.texts(css(".problems .figure")) == ["39 teeth", "33."]
  expect in_offer(tab, "Closest match", ".figure")
    == ["39 teeth", "33.", "1.95 m", "2.36 m", "2.36 m", "1.80 m"]
  expect not has_broken_figure(tab)
}
