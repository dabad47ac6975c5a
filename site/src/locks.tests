// The claims in app.stet say which controls may lift a lock. These check what each control does.
import test_tabs { BrowserTab, css, open_tab, role }
import ./helpers { choose, lock, locked, open_code, sheet_titles, total, tourer_code }

with test_tabs

const held: List<Text> = ["Cassette", "Saddle"]

fn open_with_locks() -> BrowserTab {
  tab = open_tab("/")
  lock(tab, held)
  tab
}

type Change = part | offer | paint | size | undo | redo | never_mind | bad_code | no_starter

fn make(change: Change, tab: BrowserTab) {
  match change {
    :part => choose(tab, "Tires", "Terrier 50")
    :offer => {
      choose(tab, "Frame", "Albatross Tourer")
      tab.click("Make 2 swaps")
    }
    :paint => tab.click("Plum")
    :size => tab.click("Large")
    :undo => {
      make(:part, tab)
      tab.click("Undo")
    }
    :redo => {
      make(:undo, tab)
      tab.click("Redo")
    }
    :never_mind => {
      choose(tab, "Saddle (locked)", "Perch Blade")
      tab.click("Never mind")
    }
    :bad_code => {
      open_code(tab, "5646-4533")
      tab.click("Cancel")
    }
    :no_starter => {
      tab.click("Showroom")
      tab.click("Cancel")
    }
  }
}

test "every kind of change keeps the locks, on the page, in what's saved and in the next offer" {
  set_time_limit(180s)
  tab = open_with_locks()
  make(each(Change.all), tab)
  expect locked(tab) == held

  later = open_tab("/")
  expect locked(later) == held
  expect later.texts(css(".sheet code")) == tab.texts(css(".sheet code"))

  // Without its lock, the cassette would be the first to go.
  choose(tab, "Derailleur", "Meridian 11 Short")
  expect tab.texts(css(".swap strong")) == ["Meridian Solo 52", "Meridian Solo 40"]
}

test "a button that lifts a lock leaves the others" {
  tab = open_with_locks()
  if each(true, false) {
    tab.click("Lock the saddle")
  } else {
    choose(tab, "Saddle (locked)", "Perch Blade")
    tab.click("Unlock the saddle")
  }

  expect locked(tab) == ["Cassette"]
}

test "the locks that are in the way are lifted together, and one Undo puts them back" {
  tab = open_with_locks()
  lock(tab, ["Frame", "Crankset"])
  choose(tab, "Tires", "Husky 26 × 4.0")
  tab.click("Unlock the frame and crankset")
  expect locked(tab) == held and tab.count(css(".offer")) > 0
  tab.click("Undo")
  expect locked(tab) == ["Frame", "Crankset", "Cassette", "Saddle"]
}

test "keeping a part from an offer adds to the locks, and the sheet marks them all" {
  tab = open_with_locks()
  choose(tab, "Frame", "Albatross Tourer")
  tab.click("Keep my fork")
  expect sheet_titles(tab).filter_map(title => Text((try title.strip_suffix("Locked")).trim()))
    == ["Quill Gravel Carbon", "Meridian 11–34", "Perch All-Day"]
}

test "a code lifts the locks, and Undo brings them back" {
  tab = open_with_locks()
  open_code(tab, tourer_code)
  expect total(tab) == "$2,379.70" and locked(tab) == []
  tab.click("Undo")
  expect total(tab) == "$2,911.10" and locked(tab) == held
}
