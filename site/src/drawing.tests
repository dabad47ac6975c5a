import test_tabs { BrowserTab, css, open_tab, role, wait }
import ./helpers { choose, fitted, open_at_size }

with test_tabs

// The rear tire's center height, middle radius and thickness.
fn tire(tab: BrowserTab) -> List<Text> {
  circle = css(".stage [data-layer=tires] > g:first-child > circle:first-child")
  ["cy", "r", "stroke-width"].map(name => tab.attribute(circle, name) else "")
}

test "a tire glides to its real size, resting on the ground, even if it's changed midway" {
  tab = open_tab("/")
  choose(tab, "Tires", "Terrier 50")
  wait(100ms)
  choose(tab, "Tires", "Whippet Cotton 28")
  wait(1s)
  expect tire(tab) == ["-339", "325", "28"]
}

test "with reduced motion, the drawing changes at once" {
  tab = open_tab("/")
  tab.set_reduced_motion(true)
  choose(tab, "Tires", "Lurcher 32")
  expect tire(tab) == ["-343", "327", "32"]
}

// By hand, it's √(435² - 72²) + 385 + 550 cos 71° + 50 sin 71°, and a size adds 14 + 22 cos 71°.
test "the wheelbase follows the frame's size" {
  tab = open_tab("/")
  expect tab.texts(css(".wheelbase")) == ["1040 mm wheelbase"]
  expect tab.texts(css(".caption p")) == ["8.89 kg · 22 gears · 71.0° steering"]
  tab.click("Small")
  wait(1s)
  expect tab.texts(css(".wheelbase")) == ["1019 mm wheelbase"]
}

test "the drawing shows the clash, then a preview, and then the bike again" {
  tab = open_tab("/")
  tab.set_reduced_motion(true)
  before = tire(tab)
  choose(tab, "Frame", "Swift Carbon Racer")
  expect tab.is_visible(role(:img, "Lagoon Swift Carbon Racer, to scale"))
  expect tab.texts(css(".stage .pin text")) == ["!"]
  expect tab.texts(css(".caption .badge")) == ["1 clash"]

  tab.click("Preview")
  expect tab.texts(css(".stage .pin text")) == ["1"]
  expect tab.texts(css(".caption .badge")) == ["Not fitted yet"]
  expect tire(tab) == ["-343", "327", "32"]

  tab.click("Never mind")
  expect tab.count(css(".stage .pin")) == 0
  expect tire(tab) == before
}

test "clicking a part of the drawing opens its shelf" {
  tab = open_tab("/")
  box = tab.bounding_box(css(".stage [data-layer=saddle]"))
  tab.point_at(css(".stage [data-layer=saddle]"), box.width / 2.0, box.height / 2.0)
  tab.pointer_down()
  tab.pointer_up()
  expect fitted(tab) == ["Perch All-Day"]
}

// A sprocket's radius is its teeth × 12.7 / 2π, which is 60.6 for 30 teeth and 68.7 for 34.
test "both drawings put the chain on the gear that's picked" {
  tab = open_tab("/")
  tab.click("30 × 34, 9.9 km/h")
  wait(1s)
  for chain in [css(".stage .chain"), css(".close-up .chain")] {
    path = tab.attribute(chain, "d") else ""
    expect path.contains("A60.6,60.6") and path.contains("A68.7,68.7")
  }
}

test "a chain that would sag is shown on the small ring" {
  tab = open_tab("/")
  choose(tab, "Cassette", "Scree 11–42")
  wait(1s)
  expect (tab.attribute(css(".stage .chain"), "d") else "").contains("A60.6,60.6")
}

test "the bicycle is in the middle of a wide, low window" {
  set_time_limit(120s)
  tab = open_at_size(1280, 640)
  (stage, tires) =
    (tab.bounding_box(css(".stage")), tab.bounding_box(css(".stage [data-layer=tires]")))
  expect ((stage.x + stage.width / 2.0) - (tires.x + tires.width / 2.0)).abs() < 2.0
}

// A line of 12 px text is about this tall.
const readable_height = 13.0

test "the wheelbase can be read on a phone" {
  set_time_limit(120s)
  expect open_at_size(360, 740).bounding_box(css(".wheelbase")).height >= readable_height
}

test "from a phone to a desk, the wheelbase can be read, and nothing covers it or cuts it off" {
  set_time_limit(180s)
  tab = open_tab("/")
  var unreadable = List<Int>()
  for (width, height) in [
    (320, 640), (360, 740), (430, 900), (560, 800), (768, 1024), (897, 740), (960, 760),
    (1280, 640), (1600, 900), (640, 360), (667, 375), (740, 360), (844, 390), (896, 414),
  ] {
    tab.resize(width, height)
    (label, stage) = (tab.bounding_box(css(".wheelbase")), tab.bounding_box(css(".stage")))
    neighbors = tab.bounding_boxes(css(".stage button, .stage [data-layer=tires]"))
    is_whole = label.y + label.height <= stage.y + stage.height
      and not neighbors.any(box => box.overlaps(label))
    if label.height < readable_height or not is_whole { unreadable.push(width) }
  }

  expect unreadable == []
}
