import test_tabs { BrowserTab, css, role }

pub fn choose(tab: BrowserTab, shelf: Str, title: Str) {
  tab.click(role(:tab, shelf))
  tab.click(css(".part strong", text: title))
}

pub fn total(tab: BrowserTab) -> Text { tab.texts(css(".bar .total")).join("") }

pub fn fitted(tab: BrowserTab) -> List<Text> { tab.texts(css(".part[aria-pressed=true] strong")) }
