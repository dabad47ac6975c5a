import test_tabs { css, open_tab, role }
import ./helpers { choose, fitted, in_offer, open_code, sheet_titles, total }

with test_tabs

test "the example in README.md runs as it's shown" {
  tab = open_tab("/")
  expect total(tab) == "$2,911.10"
  tab.click(css(".part strong", text: "Albatross Tourer"))
  expect tab.texts(css(".problems p"))
    == ["The rear wheel has a 12×142 thru-axle, and the frame takes a 10×135 quick-release."]
  expect in_offer(tab, "Closest match", ".parts") == [
    "Wheels: Orbit All-Road → Halo Expedition 36",
    "Fork: Quill Gravel Carbon → Anvil Touring Disc",
  ]

  tab.click("Make 2 swaps")
  expect total(tab) == "$2,497.05"
  tab.click("Share")
  expect tab.texts(css("dialog code")) == ["5646-5455-4332-3645"]

  friend = open_tab("/", browser: "friend")
  open_code(friend, "5646-5455-4332-3645")
  expect sheet_titles(friend) == sheet_titles(tab) and total(friend) == "$2,497.05"
}

test "a part that fits goes straight on, and changes the total" {
  tab = open_tab("/")
  expect total(tab) == "$2,911.10"
  choose(tab, "Tires", "Terrier 50")
  expect fitted(tab) == ["Terrier 50"]
  expect total(tab) == "$2,924.70"
}

test "a shelf gives each part's price, and how many swaps it would take" {
  tab = open_tab("/")
  tab.click(role(:tab, "Derailleur"))
  expect tab.texts(css(".part .price"))
    == ["$38.99", "$52.50", "$74.00", "$89.95", "$109.00", "$249.00", "$274.99", "$144.50"]
  expect tab.texts(css(".part .verdict"))
    == ["3 swaps", "3 swaps", "1 swap", "Fitted", "Fits", "3 swaps", "2 swaps", "2 swaps"]
  expect tab.texts(css(".part small"))[0] == "9-speed · takes up 31 teeth · cogs to 34 · 250 g"
}

test "paint and size cost nothing" {
  tab = open_tab("/")
  tab.click("Plum")
  tab.click("Large")
  expect tab.is_visible(role(:img, "Plum Plover Gravel, to scale"))
  expect tab.is_visible("For riders 183–196 cm")
  expect total(tab) == "$2,911.10"
}

test "after clicking about at random, the sheet still adds up to the total" {
  set_time_limit(180s)
  tab = open_tab("/")
  tab.run_random_steps(60)
  tab.reload()
  prices = tab.texts(css(".sheet tbody td:last-child"))
  expect prices.size == 12 and prices.sum(price => cents(price)) == cents(total(tab))
}

fn cents(price: Str) -> Int {
  price.replace("$", "").replace(",", "").replace(".", "").to_int() else panic("it isn't a price")
}
