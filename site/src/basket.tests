// This measures the side view in Chromium, so that it shares none of the drawing's geometry.
import test_tabs { BoundingBox, BrowserTab, css, open_tab }

test "a flat bar's lever is drawn clear of a small Dove's basket" with test_tabs {
  set_time_limit(120s)
  expect not touches_basket(open_tab("/?bike=6725-3632-7456-29A2"))
}

// Whether any stroke of the stem, the bar or the lever reaches the basket.
fn touches_basket(tab: BrowserTab) -> Bool {
  basket = tab.bounding_box(css(".stage [data-layer=luggage] > g"))

  // A box leaves out half of a stroke's width, which is 10 mm for the rim and 16 for the stem. The
  // halo is 1,380 mm across, which gives the scale.
  margin = 26.0 * tab.bounding_box(css(".stage .halo")).width / 1380.0
  room = BoundingBox {
    x: basket.x - margin,
    y: basket.y - margin,
    width: basket.width + 2.0 * margin,
    height: basket.height + 2.0 * margin,
  }

  strokes = css(".stage :is([data-layer=handlebar], [data-layer=levers]) :is(path, circle)")
  tab.bounding_boxes(strokes).any(stroke => stroke.overlaps(room))
}
