import test_tabs { BrowserTab, css, open_blank_tab, role }

// The Showroom's World tourer, in size M.
pub const tourer_code = "5646-4533-2345-34Y4"

pub fn choose(tab: BrowserTab, shelf: Str, title: Str) {
  tab.click(role(:tab, shelf))
  tab.click(css(".part strong", text: title))
}

pub fn lock(tab: BrowserTab, shelves: [Text]) {
  for shelf in shelves {
    tab.click(role(:tab, shelf))
    tab.click("Lock the {shelf.lower_ascii()}")
  }
}

// The shelves whose tabs show a lock, in the tabs' order.
pub fn locked(tab: BrowserTab) -> List<Text> {
  tab.texts(role(:tab)).filter_map(title => Text(try title.strip_suffix(" (locked)")))
}

pub fn total(tab: BrowserTab) -> Text { tab.texts(css(".bar .total")).join("") }

pub fn fitted(tab: BrowserTab) -> List<Text> { tab.texts(css(".part[aria-pressed=true] strong")) }

// Whether something that's in view says that this is the fitted part.
pub fn shows_as_fitted(tab: BrowserTab, title: Str, window_height: Int) -> Bool {
  marked = css(".shelf p, .part", showing: "Fitted")
  shelf = tab.bounding_box(css(".shelf"))
  bottom = min(shelf.y + shelf.height, F64(window_height))
  box = tab.bounding_boxes(marked)[0]
  tab.texts(marked)[0].contains(title) and shelf.y <= box.y and box.y + box.height <= bottom
}

pub fn sheet_titles(tab: BrowserTab) -> List<Text> {
  tab.texts(css(".sheet tbody td:nth-child(2)"))
}

pub fn open_code(tab: BrowserTab, typed: Str) {
  tab.click("Open a code")
  tab.type("Code or link", typed)
  tab.click("Open")
}

pub fn start_from(tab: BrowserTab, starter: Str) {
  tab.click("Showroom")
  tab.click(css(".showroom strong", text: starter))
}

pub fn open_at_size(width: Int, height: Int) -> BrowserTab {
  tab = open_blank_tab()
  tab.resize(width, height)
  tab.visit("/")
  tab
}

pub fn open_phone(width: Int = 390, height: Int = 844, browser: Str = "tab") -> BrowserTab {
  tab = open_blank_tab(browser: browser)
  tab.add_touch_screen()
  tab.resize(width, height)
  tab.visit("/")
  tab
}

pub fn shown_code(tab: BrowserTab) -> Text { tab.texts(css(".sheet code")).join("") }

// What the Showroom says of each earlier bicycle.
pub fn earlier(tab: BrowserTab) -> List<Text> {
  tab.click("Showroom")
  cards = List.filled_by(tab.count(css(".earlier li")), row => {
    card = ".earlier li:nth-child({row + 1})"
    tab.texts(css("{card} strong, {card} code, {card} small")).join(" | ")
  })

  tab.click("Cancel")
  cards
}

// Picks the Gravel explorer afresh for each of these paints, so that each is a bicycle of my own.
pub fn paint_explorers(tab: BrowserTab, paints: [Text]) {
  for paint in paints {
    start_from(tab, "Gravel explorer")
    tab.click(paint)
  }
}

// What `earlier` gives for Gravel explorers in these paints.
pub fn explorer_cards(paints: [Text]) -> List<Text> {
  paints.map(paint => "Plover Gravel | {paint}, size M | $2,911.10")
}

pub fn pick_earlier(tab: BrowserTab, row: Int) {
  tab.click("Showroom")
  tab.click(css(".earlier li:nth-child({row + 1}) strong"))
}

// A selector for whatever matches `selector`, in the offer that has this heading.
pub fn within_offer(heading: Str, selector: Str) -> Text {
  ".offer[aria-label='{heading}'] {selector}"
}

pub fn in_offer(tab: BrowserTab, heading: Str, selector: Str) -> List<Text> {
  tab.texts(css(within_offer(heading, selector)))
}

// The button that makes an offer's swaps.
pub fn button_of(heading: Str) -> Text { css(within_offer(heading, "footer button")) }

pub fn take_offer(tab: BrowserTab, heading: Str) { tab.click(button_of(heading)) }

pub fn preview_offer(tab: BrowserTab, heading: Str) {
  tab.click(css(within_offer(heading, "header button")))
}

pub fn set_budget(tab: BrowserTab, typed: Str) {
  tab.type("Budget", typed)
  tab.press("enter")
}

pub fn set_needs(tab: BrowserTab, budget: Str, hills: Str) {
  set_budget(tab, budget)
  tab.type("Hills", hills)
}

// Brings up the offer for these needs, from one of the Showroom's bicycles.
pub fn ask(tab: BrowserTab, starter: Str, budget: Str, hills: Str = "Any") {
  start_from(tab, starter)
  set_needs(tab, budget, hills)
  tab.click("Meet my needs")
}

// Brings up a clash whose closest match misses Steep. Both its usual offers cost over $3,500.
pub fn try_plover_on_trail_bike(tab: BrowserTab, budget: Str, locks: [Text] = []) {
  start_from(tab, "Trail bike")
  lock(tab, locks)
  set_needs(tab, budget, "Steep")
  choose(tab, "Frame", "Plover Gravel")
}

// How the page says that the bicycle stands against each need that's set.
pub fn standings(tab: BrowserTab) -> List<Text> { tab.texts(css(".needs .standing")) }

// The size that the page names as the customer's, while it says that the bicycle isn't in it.
pub fn missed_size(tab: BrowserTab) -> Text { tab.texts(css(".finish .wrong-size b")).join("") }
