// A press that leaves Budget sets the budget, and also does what its control showed.
import test_tabs { BrowserTab, css, open_tab, role, wait }
import ./helpers { ask, button_of, choose, fitted, in_offer, lock, locked, open_at_size }
import ./helpers { open_phone, set_budget, shown_code, shows_as_fitted, standings, start_from }
import ./helpers { take_offer, total, try_plover_on_trail_bike }

with test_tabs

test "Meets your needs fits the bicycle on its card, though the press sets another budget" {
  set_time_limit(120s)
  tab = open_at_size(1280, 800)
  try_plover_on_trail_bike(tab, "3200")
  tab.type("Budget", "3400")
  take_offer(tab, "Meets your needs")
  expect shown_code(tab) == "4556-66A9-A532-33M5" and total(tab) == "$3,187.84"
  expect tab.value("Budget") == "$3,400.00"
}

test "the offer from Meet my needs is fitted even if it misses the budget that the press sets" {
  set_time_limit(120s)
  tab = open_at_size(1280, 800)
  ask(tab, "Road racer", "3200")
  tab.type("Budget", "2800")
  tab.click("Make 9 swaps")
  expect shown_code(tab) == "2254-4632-7532-32RM" and total(tab) == "$3,199.87"
  expect standings(tab) == ["Misses your budget. It's $399.87 over $2,800.00."]
  tab.click("Undo")
  expect shown_code(tab) == "2272-5277-6222-32S7"
}

test "on a phone, a tap on an offer or on Never mind isn't lost to the budget that it sets" {
  set_time_limit(120s)
  (control, code, over) = each(
    (button_of("Closest match"), "79A8-5855-4332-36NG", "$239.24"),
    (Text("Never mind"), "4456-5455-4332-3628", "$311.10"),
  )

  tab = open_phone()
  choose(tab, "Frame", "Shrike Hardtail")
  tab.type("Budget", "2600")
  tab.tap(control)
  expect shown_code(tab) == code and tab.count(css(".offer-panel")) == 0
  expect standings(tab) == ["Misses your budget. It's {over} over $2,600.00."]
}

test "on a phone, a tap or a click on a shelf's tab both sets the budget and opens the shelf" {
  set_time_limit(120s)
  tab = open_phone()
  tab.type("Budget", "2600")
  if each(true, false) { tab.tap(role(:tab, "Saddle")) } else { tab.click(role(:tab, "Saddle")) }
  expect standings(tab) == ["Misses your budget. It's $311.10 over $2,600.00."]
  expect shows_as_fitted(tab, "Perch All-Day", 844)
}

test "nor is a tap on a tab or a shelf lost to a budget that's refused or cleared" {
  set_time_limit(120s)
  tab = open_phone()
  tab.type("Budget", "lots")
  tab.tap(role(:tab, "Saddle"))
  expect tab.count(css(".needs .alert")) == 1 and fitted(tab) == ["Perch All-Day"]

  set_budget(tab, "2600")
  tab.type("Budget", "")
  tab.tap("Lock the saddle")
  expect standings(tab) == [] and locked(tab) == ["Saddle"]
}

test "a click on mph both sets the budget and shows mph" {
  set_time_limit(120s)
  tab = open_at_size(1280, 800)
  tab.scroll_by(css(".needs"), 0.0, 400.0)
  tab.type("Budget", "2600")
  before = tab.bounding_box("mph")
  tab.click("mph")
  expect tab.attribute("mph", "aria-pressed") == "true"
  expect standings(tab) == ["Misses your budget. It's $311.10 over $2,600.00."]
  expect tab.bounding_box("mph").y > before.y + before.height
}

test "Meet my needs uses the budget that pressing it sets" {
  set_time_limit(120s)
  tab = open_phone()
  start_from(tab, "Road racer")
  set_budget(tab, "3200")
  tab.type("Budget", "2800")
  if each(true, false) { tab.tap("Meet my needs") } else { tab.click("Meet my needs") }
  expect tab.texts(css(".offer .sum small")) == ["$2,730.72 in all"]
}

type Scene = shelf | clash | needs_offer | no_bicycle

fn open_scene(scene: Scene, is_phone: Bool, browser: Str) -> BrowserTab {
  tab = if is_phone { open_phone(browser: browser) } else { open_tab("/", browser: browser) }
  match scene {
    :shelf => tab.click("Plum")
    :clash => try_plover_on_trail_bike(tab, "3200")
    :needs_offer => ask(tab, "Road racer", "3200")
    :no_bicycle => {
      start_from(tab, "Road racer")
      lock(tab, ["Frame", "Wheels"])
      set_budget(tab, "4000")
      tab.click("Meet my needs")
    }
  }

  tab
}

const last_offer = ".offer:last-child"

// These are from every region of the page, and each kind of control in the shelf's place.
const controls: List<(Scene, Text)> = [
  (:shelf, "[aria-label=Undo]"),
  (:shelf, ".stage [data-layer=saddle]"),
  (:shelf, ".swatch[aria-label=Moss]"),
  (:shelf, ".shelf li:nth-child(4) .part"),
  (:shelf, ".rung:first-child .gear:first-child"),
  (:shelf, ".sheet th:last-child button"),
  (:clash, ".clash > header button"),
  (:clash, "{last_offer} .swap:last-child button"),
  (:clash, "{last_offer} footer button"),
  (:needs_offer, "{last_offer} header button"),
  (:needs_offer, "{last_offer} .swap:first-child button"),
  (:needs_offer, "{last_offer} footer button"),
  (:no_bicycle, ".blocked button"),
]

test "any press that leaves Budget ends as if the press came first, and then the budget" {
  set_time_limit(180s)
  (scene, control) = each(controls)

  // One budget changes the offers, one takes a line away from the needs, and one is refused.
  (is_phone, typed) = each((false, "2800"), (true, ""), (true, "lots"))
  (hasty, careful) = (open_scene(scene, is_phone, "hasty"), open_scene(scene, is_phone, "careful"))
  hasty.type("Budget", typed)
  for tab in [hasty, careful] {
    if is_phone { tab.tap(css(control)) } else { tab.click(css(control)) }
  }

  set_budget(careful, typed)

  // A mouse that's left over a control would bring up its tooltip, in just the tab that didn't
  // type.
  for tab in [hasty, careful] { tab.hover(css("h1")) }
  wait(1s)
  expect hasty.screen() == careful.screen()
}

test "if another tab changes an offer while it's pressed, the new one isn't fitted unseen" {
  set_time_limit(120s)
  tab = open_at_size(1280, 1400)
  try_plover_on_trail_bike(tab, "3200")
  (before, quoted) = (total(tab), in_offer(tab, "Meets your needs", ".sum small"))
  tab.hover(button_of("Meets your needs"))
  tab.pointer_down()
  tab.store(:local, "needs", (tab.stored(:local, "needs") else "").replace("3200", "3400"))
  expect in_offer(tab, "Meets your needs", ".sum small") != quoted
  tab.pointer_up()
  expect total(tab) == before
}

test "the budget is set even if the press ends in no click" {
  set_time_limit(120s)
  tab = open_at_size(1280, 800)
  tab.type("Budget", "2600")
  match each(0..3) {
    0 => tab.right_click("Moss")
    1 => tab.drag("Moss", css("h1"))
    else => {
      // This is let go over Undo, which is disabled.
      tab.hover("Moss")
      tab.pointer_down()
      tab.point_at(css(".toolbar"), 15.0, 15.0)
      tab.pointer_up()
    }
  }

  expect standings(tab).size == 1 and total(tab) == "$2,911.10"
}

test "a press that's held, and let go somewhere else, still sets the budget" {
  set_time_limit(120s)
  tab = open_phone()
  tab.type("Budget", "2600")
  tab.hover(role(:tab, "Saddle"))
  tab.pointer_down()
  wait(2s)
  tab.point_at(css("h1"), 5.0, 5.0)
  tab.pointer_up()
  expect standings(tab).size == 1 and fitted(tab) == ["Plover Gravel"]

  // With no press under way, there's nothing to wait for.
  tab.type("Budget", "")
  tab.focus("Hills")
  expect standings(tab) == []
}
