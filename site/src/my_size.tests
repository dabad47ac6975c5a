// The customer's own size, and which bicycles come in it.
import test_tabs { BrowserTab, css, open_tab, role, wait }
import ./catalog/finishing { FrameSize }
import ./helpers { earlier, missed_size, open_at_size, open_code, pick_earlier, shown_code }
import ./helpers { start_from, total, tourer_code }
import ./rules/starters { Starter }

with test_tabs

const gravel_in_m = "4456-5455-4332-3628"
const gravel_in_l = "4456-5455-4332-463A"
const tourer_in_l = "5646-4533-2345-44Z6"

fn said_in_showroom(tab: BrowserTab) -> List<Text> {
  tab.click("Showroom")
  said = tab.texts(css(".showroom .my-size"))
  tab.click("Cancel")
  said
}

test "the Showroom's bicycles come in my size, each as one step, and browsing lists none" {
  tab = open_tab("/")
  tab.click("Large")
  expect said_in_showroom(tab) == ["These eight are in your size, Large."]
  start_from(tab, "Town bike")
  expect shown_code(tab) == "6725-3632-7656-49EG" and total(tab) == "$1,444.40"
  start_from(tab, "Trail bike")
  expect shown_code(tab) == "7B9A-68B9-A532-43AV" and earlier(tab) == []
  tab.click("Undo")
  expect shown_code(tab) == "6725-3632-7656-49EG"
}

// A code's first twelve symbols are its parts, and the next two are its size and its paint.
fn parts_and_paint(written: Str) -> Text { "{written[..15]}{written[16..17]}" }

test "each of the eight comes in each size, with its own parts, paint and total" {
  set_time_limit(180s)
  size = each(FrameSize.all)
  (sized, plain) = (open_tab("/"), open_tab("/", browser: "no size"))
  sized.click(size.title)
  for starter in Starter.all {
    start_from(sized, starter.title)
    start_from(plain, starter.title)
    expect sized.texts(css("[aria-label='Frame size'] [aria-pressed=true]")) == [size.letter]
    expect parts_and_paint(shown_code(sized)) == parts_and_paint(shown_code(plain))
    expect total(sized) == total(plain)
  }

  expect earlier(sized) == []
}

test "the Showroom draws its eight in my size" {
  set_time_limit(120s)
  tab = open_tab("/")
  var heights = List<List<F64>>()
  for size in FrameSize.all {
    tab.click(size.title)
    tab.click("Showroom")
    wait(1s)
    heights.push(tab.bounding_boxes(css(".showroom .bicycle")).map(box => box.height))
    tab.click("Cancel")
  }

  expect every at in 0..8 { heights[0][at] < heights[1][at] < heights[2][at] }
}

test "until I press a size I have none, whatever size a save, a code or a link is in" {
  tab = open_tab("/")
  start_from(tab, "Town bike")
  expect shown_code(tab) == "6725-3632-7656-39DE"
  expect missed_size(tab) == "" and said_in_showroom(tab) == []

  match each(0..3) {
    0 => {
      tab.store(:local, "bench", `{"code":"4456-5455-4332-463A","locked":[]}`)
      tab.visit("/")
    }
    1 => open_code(tab, gravel_in_l)
    else => tab.visit("/?bike={gravel_in_l}")
  }

  expect shown_code(tab) == gravel_in_l and tab.count(role(:alert)) == 0
  start_from(tab, "Road racer")
  expect shown_code(tab) == "2272-5277-6222-32S7"
  expect missed_size(tab) == "" and said_in_showroom(tab) == []
}

test "a size that was undone is still mine, until I press the one that the bicycle is" {
  tab = open_tab("/")
  tab.click("Small")
  tab.click("Undo")
  start_from(tab, "Road racer")
  expect shown_code(tab) == "2272-5277-6222-22R5" and missed_size(tab) == ""
  tab.click("Undo")
  expect shown_code(tab) == gravel_in_m and missed_size(tab) == "Small"
  tab.click("Medium")
  expect missed_size(tab) == ""
  start_from(tab, "Road racer")
  expect shown_code(tab) == "2272-5277-6222-32S7"
}

test "an earlier bicycle comes back in its own size" {
  tab = open_tab("/")
  tab.click("Plum")
  start_from(tab, "Town bike")
  tab.click("Large")
  pick_earlier(tab, 0)
  expect shown_code(tab) == "4456-5455-4332-384A" and missed_size(tab) == "Large"
  expect earlier(tab) == ["Plover Gravel | Plum, size M | $2,911.10"]
  tab.click("Large")
  expect shown_code(tab) == "4456-5455-4332-485C"
}

test "every tab shares my size, and pressing it resizes only that tab's bicycle" {
  (first, second) = (open_tab("/"), open_tab("/"))
  first.click("Large")
  expect shown_code(second) == gravel_in_m and missed_size(second) == "Large"
  start_from(second, "Snow bike")
  expect shown_code(second) == "8CBD-5AA9-A537-47T7"

  later = open_tab("/")
  start_from(later, "Pocket rocket")
  expect shown_code(later) == "9ECE-4744-8432-489C"
}

test "a Showroom that's already open follows a size that's pressed in another tab" {
  (first, second) = (open_tab("/"), open_tab("/"))
  second.click("Showroom")
  first.click("Large")
  second.click(css(".showroom strong", text: "Snow bike"))
  expect shown_code(second) == "8CBD-5AA9-A537-47T7"
}

test "the Showroom has my size in a tab that didn't hear of it" {
  tab = open_tab("/")
  tab.store(:local, "rider", `{"size":"large"}`, is_heard: false)
  start_from(tab, "Snow bike")
  expect shown_code(tab) == "8CBD-5AA9-A537-47T7"
}

test "a visit with no work to bring back starts from the shop's own bicycle, in my size" {
  open_tab("/?bike={tourer_in_l}").click("Large")
  expect shown_code(open_tab("/")) == gravel_in_l
}

test "Undo and Redo leave my size alone, and the page says when the bicycle isn't in it" {
  tab = open_tab("/")
  tab.click("Small")
  expect missed_size(tab) == ""
  tab.click("Undo")
  expect shown_code(tab) == gravel_in_m
  expect tab.texts(css(".wrong-size")) == ["This bicycle isn't in your size, which is Small."]
  tab.click("Redo")
  expect missed_size(tab) == ""
}

test "a reload and a new visit keep my size, and bring my bicycle back as I left it" {
  tab = open_tab("/")
  tab.click("Small")
  tab.click("Undo")
  if each(true, false) { tab.reload() } else { tab.visit("/") }
  expect shown_code(tab) == gravel_in_m and missed_size(tab) == "Small"
}

test "pressing the size that the bicycle already is makes it mine, and isn't a step or a save" {
  tab = open_tab("/?bike={tourer_in_l}")
  tab.click("Large")
  expect tab.stored(:local, "bench") is none
  tab.click("Undo")
  expect shown_code(tab) == gravel_in_m and missed_size(tab) == "Large"
}

test "a code in my size opens with no word of a wrong size" {
  tab = open_tab("/")
  tab.click("Large")
  open_code(tab, tourer_in_l)
  expect shown_code(tab) == tourer_in_l and total(tab) == "$2,379.70"
  expect tab.is_visible("Albatross Tourer in Moss, size Large") and missed_size(tab) == ""
}

test "a code or a link in another size opens exactly as it was shared, and the page says so" {
  tab = open_tab("/")
  tab.click("Large")
  if each(true, false) { open_code(tab, tourer_code) } else { tab.visit("/?bike={tourer_code}") }
  expect shown_code(tab) == tourer_code and missed_size(tab) == "Large"
  tab.click("Large")
  expect shown_code(tab) == tourer_in_l and missed_size(tab) == ""
}

test "a size that can't be read counts as none, and doesn't disturb the bicycle" {
  tab = open_tab("/")
  tab.click("Large")
  tab.store(:local, "rider", each("?", `{"size":"huge"}`))
  tab.reload()
  expect shown_code(tab) == gravel_in_l and missed_size(tab) == ""
  tab.click("Small")
  tab.click("Undo")
  expect missed_size(open_tab("/")) == "Small"
}

test "a size that the browser has no room to keep still counts, and the page says so" {
  tab = open_tab("/")
  tab.set_storage_full(true)
  tab.click("Large")
  tab.click("Undo")
  expect missed_size(tab) == "Large" and tab.has_text(role(:alert), "couldn't be saved")
}

test "a wrong size is said just below the size buttons, which don't move for it" {
  set_time_limit(120s)
  (width, height) = each((320, 640), (844, 390), (1280, 800))
  tab = open_at_size(width, height)
  tab.click("Large")
  tab.click("Undo")
  (buttons, said) =
    (tab.bounding_box(css(".finish .segmented")), tab.bounding_box(css(".wrong-size")))
  expect 0.0 <= said.y - (buttons.y + buttons.height) < 16.0
  expect said.x <= buttons.x < said.x + said.width and not tab.overflows_horizontally(css("html"))
  tab.click("Medium")
  expect tab.bounding_box(css(".finish .segmented")) == buttons
}
