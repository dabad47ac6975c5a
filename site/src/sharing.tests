import test_tabs { css, open_tab, role }
import ./helpers { choose, open_at_size, open_code, sheet_titles, shown_code, start_from, total }
import ./helpers { tourer_code }

with test_tabs

test "a code opens its parts, and the sheet's prices add up to its total" {
  tab = open_tab("/")
  open_code(tab, tourer_code)
  expect tab.texts(css(".sheet tbody td")).chunks(4).map(cells => cells.join(" | ")) == [
    "Frame | Albatross Tourer | 2,450 g | $724.95",
    "Fork | Anvil Touring Disc | 1,100 g | $149.00",
    "Wheels | Halo Expedition 36 | 2,250 g | $339.95",
    "Tires | Terrier 40 | 940 g | $119.90",
    "Brakes | Anchor Cable Disc | 590 g | $129.00",
    "Crankset | Packhorse Triple 48/36/26 | 1,350 g | $139.95",
    "Cassette | Packhorse 11–34 | 660 g | $56.50",
    "Derailleur | Packhorse 9 Long | 310 g | $52.50",
    "Levers | Packhorse Drop 3×9 | 520 g | $139.00",
    "Handlebar | Tiller Shallow Flare | 540 g | $114.95",
    "Saddle | Perch Leather | 830 g | $174.50",
    "Extras | Mule Grand Tour Kit | 2,620 g | $239.50",
  ]
  expect tab.texts(css(".sheet .sum > *")) == ["Total", "14.16 kg", "$2,379.70"]
  expect total(tab) == "$2,379.70"
  expect tab.is_visible("Albatross Tourer in Moss, size Medium")
}

test "the sheet can be sorted by price, which changes neither its total nor its code" {
  tab = open_at_size(1280, 800)
  start_from(tab, "Town bike")
  tab.click(css(".sheet th:last-child button"))
  expect tab.texts(css(".sheet tbody td:last-child")) == [
    "$38.99", "$42.50", "$54.95", "$56.50", "$69.50", "$79.99", "$79.99", "$84.00", "$109.99",
    "$149.00", "$289.00", "$389.99",
  ]
  expect tab.texts(css(".sheet .sum > :last-child")) == ["$1,444.40"] and total(tab) == "$1,444.40"
  expect shown_code(tab) == "6725-3632-7656-39DE"
}

test "a printout has the sheet, the code and the chart, and not the catalog" {
  set_time_limit(120s)
  tab = open_tab("/")
  expect tab.is_visible(css(".catalog"))
  tab.set_printing(true)
  expect tab.is_visible(css(".sheet .portrait")) and tab.is_visible(css(".sheet code"))
  expect tab.is_visible(css(".ladder")) and not tab.is_visible(css(".catalog"))
}

test "a copied code or link gives a friend the same bicycle, whatever they had locked" {
  set_time_limit(120s)
  tab = open_tab("/")
  choose(tab, "Saddle", "Perch Leather")
  tab.click("Plum")
  tab.click("Large")
  tab.click(each("Copy code", "Copy link"))

  friend = open_tab("/", browser: "friend")
  friend.click(role(:tab, "Saddle"))
  friend.click("Lock the saddle")
  open_code(friend, tab.copied() else "")
  expect sheet_titles(friend) == sheet_titles(tab)
  expect friend.is_visible("Plover Gravel in Plum, size Large")
}

test "a link opens the same bicycle, whether it's followed or pasted" {
  set_time_limit(120s)
  query = each(
    "old_bike=2272-5277-6222-32S7&bike={tourer_code}",
    "ebike=no&bike={tourer_code}#top",
    "bike=5646%2D4533%2D2345%2D34Y4",
    "bike=5646%204533+2345+34Y4",
  )

  tab = open_tab("/")
  open_code(tab, " https://example.com/shop/?{query} ")
  expect total(open_tab("/?{query}")) == "$2,379.70" and total(tab) == "$2,379.70"
}

test "a part that's only being tried isn't on the sheet or in the code" {
  tab = open_tab("/")
  choose(tab, "Frame", "Swift Carbon Racer")
  tab.click("Preview")
  expect sheet_titles(tab)[0] == "Plover Gravel"
  tab.click("Share")
  expect tab.texts(css("dialog code")) == ["4456-5455-4332-3628"]
}

test "a mistyped code is explained, and changes nothing" {
  tab = open_tab("/")
  open_code(tab, "5646-4533")
  expect tab.texts(css("dialog .alert")) == ["A code has 16 letters and digits, and this has 8."]

  tab.type("Code or link", "5646-4533-2354-34Y4")
  expect tab.count(css("dialog .alert")) == 0
  tab.click("Open")
  expect tab.texts(css("dialog .alert")) == ["Something in that code is mistyped. Check it again."]

  tab.click("Cancel")
  expect total(tab) == "$2,911.10"
}
