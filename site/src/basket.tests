// This measures the side view in Chromium, so that it shares none of the drawing's geometry.
import test_tabs { BoundingBox, BrowserTab, css, open_tab, wait }
import ./catalog/chassis { Fork, Frame }
import ./catalog/finishing { FrameSize, Handlebar }
import ./helpers { choose }
import ./rules/build { Build }
import ./rules/code
import ./rules/starters { Starter }
import ./rules/swaps { shortest_chains }

test "a flat bar's lever is drawn clear of a small Dove's basket" with test_tabs {
  set_time_limit(120s)
  expect not touches_basket(open_tab("/?bike=6725-3632-7456-29A2"))
}

test "the basket is drawn clear of every bar that it fits, on every frame, fork and size"
    with test_tabs {
  set_time_limit(300s)
  bikes = bikes_with_baskets(each(FrameSize.all))
  expect not bikes.is_empty()

  tab = open_tab("/")
  var touching = List<Text>()
  for bike in bikes {
    tab.visit("/?bike={code.encode(bike)}")
    if touches_basket(tab) { touching.push("{bike.frame.name}, {bike.handlebar.name}") }
  }

  expect touching == []
}

test "a drop bar, which leaves no room for the basket, is drawn in it" with test_tabs {
  set_time_limit(120s)
  tab = open_tab("/")
  choose(tab, "Extras", "Market Day Kit")
  wait(1s)
  expect touches_basket(tab)
}

// One for each frame, fork and bar that go together. No other part brings the two any closer.
fn bikes_with_baskets(size: FrameSize) -> List<Build> {
  var bikes = List<Build>()
  for frame in Frame.all {
    for fork in Fork.all {
      for handlebar in Handlebar.all {
        start = Build { ..Starter.town.bike, frame, fork, handlebar, size }
        found = shortest_chains(start, [:frame, :fork, :handlebar, :extras])
        if found.first() is some(chain) { bikes.push(chain.outcome) }
      }
    }
  }

  bikes
}

// Whether any stroke of the stem, the bar or the lever reaches the basket.
fn touches_basket(tab: BrowserTab) -> Bool {
  basket = tab.bounding_box(css(".stage [data-layer=luggage] > g"))

  // A box leaves out half of a stroke's width, which is 10 mm for the rim and 16 for the stem. The
  // halo is 1,380 mm across, which gives the scale.
  margin = 26.0 * tab.bounding_box(css(".stage .halo")).width / 1380.0
  room = BoundingBox {
    x: basket.x - margin,
    y: basket.y - margin,
    width: basket.width + 2.0 * margin,
    height: basket.height + 2.0 * margin,
  }

  strokes = css(".stage :is([data-layer=handlebar], [data-layer=levers]) :is(path, circle)")
  tab.bounding_boxes(strokes).any(stroke => stroke.overlaps(room))
}
