// Two tabs take turns at random, and the earlier bicycles and my size have to follow a plain model.
// The model is written from README.md and calls nothing in rules/, so it can't share their slips.
import random
import test_tabs { BrowserTab, css, open_tab }
import ./helpers { earlier, locked, missed_size, open_code, pick_earlier, shown_code, start_from }
import ./helpers { total }

with test_tabs

// The Gravel explorer and the Town bike are all that a step picks.
table Fitting | title: Str | gravel: Str           | town: Str {
  small       | "Small"    | "4456-5455-4332-26Z6" | "6725-3632-7656-29CC"
  medium      | "Medium"   | "4456-5455-4332-3628" | "6725-3632-7656-39DE"
  large       | "Large"    | "4456-5455-4332-463A" | "6725-3632-7656-49EG"
}

// The Gravel explorer with the Perch Leather, which no step makes, so it can only be opened.
const leather_saddle_code = "4456-5455-4342-363C"
const paints: List<Text> = ["Plum", "Slate", "Lagoon"]

type Step =
  | paint
  | size
  | lock
  | gravel
  | town
  | code
  | pick
  | undo
  | redo
  | link
  | reload
  | new_visit

data Work { code: Text, locked: List<Text>, card: Text, is_only_opened: Bool = false }

fn work_in(tab: BrowserTab) -> Work {
  chosen = tab.texts(css(".finish [aria-label=Paint] span, .segmented [aria-pressed=true]"))
  locks = locked(tab)
  finish = "{chosen[0]}, size {chosen[1]}{if locks.is_empty() { "" } else { ", 1 lock" }}"
  frame = tab.texts(css(".caption h2"))[0]
  Work { code: shown_code(tab), locked: locks, card: "{frame} | {finish} | {total(tab)}" }
}

data Model { saved: Work? = none, listed: List<Work> = [], size: Fitting? = none }

fn Model.save(edit self, step: Step, before: Work, after: Work) {
  last = replace(edit @saved, after) else return
  is_replaced = step is :gravel | :town | :code | :pick or before.code != last.code
  is_from_showroom =
    last.locked.is_empty() and Fitting.all.any(it => it.gravel == last.code or it.town == last.code)
  is_still_saved = after.code == last.code and not after.is_only_opened
  if is_still_saved or not is_replaced or is_from_showroom or last.is_only_opened { return }

  @listed.retain(other => other.code != last.code)
  @listed.insert(0, last)
  if @listed.size > 5 { _ = @listed.pop() }
}

// Whether each bicycle that a tab can reach by Undo and Redo was only opened, and the tab's save.
data Trail { past: List<Bool> = [], now: Bool = false, future: List<Bool> = [], kept: Work? = none }

fn Trail.follow(edit self, step: Step, is_mine: Bool) {
  if step == :undo {
    @future.push(replace(edit @now, @past.pop() else panic("there was nothing to undo")))
  } else if step == :redo {
    @past.push(replace(edit @now, @future.pop() else panic("there was nothing to redo")))
  } else {
    @past.push(replace(edit @now, step is :code | :link and not is_mine))
    @future.clear()
  }
}

fn Model.is_mine(self, written: Str, trail: Trail) -> Bool {
  known = @listed + [@saved, trail.kept].filter_map(it => it)
  known.any(work => work.code == written and not work.is_only_opened)
}

// A page starts from a save, and a link to another bicycle is a step away from that.
fn Model.load(self, edit trail: Trail, shown: Work, has_link: Bool) {
  first = if has_link and trail.kept is not none { copy trail.kept } else { copy @saved }
  trail = Trail { now: first?.is_only_opened else false, kept: trail.kept }
  if not has_link { return }

  if (first?.code else @gravel_code()) == shown.code {
    trail.kept = Work { ..shown, is_only_opened: trail.now }
  } else {
    trail.follow(:link, @is_mine(shown.code, trail))
  }
}

fn Model.gravel_code(self) -> Text { (@size else Fitting.medium).gravel }

fn Model.missed_size(self, tab: BrowserTab) -> Text {
  mine = @size else return ""
  if tab.attribute(mine.title, "aria-pressed") == "true" { "" } else { mine.title }
}

test "whatever two tabs do, a replaced bicycle is listed, and comes back as it was" {
  set_time_limit(300s)
  var rng = random.new(each(1..=6))
  tabs = [open_tab("/"), open_tab("/")]
  var model = Model {}, has_edited = [false, false], trails = [Trail {}, Trail {}]

  // Painting, sizing and locking come up more often, so that there's work to lose.
  steps = Step.all[..] + [Step.paint, :paint, :size, :lock, :lock, :pick]
  for _ in 0..30 {
    (turn, step) = (rng.below(2), steps[rng.below(steps.size)])
    tab = tabs[turn]
    (before, others) = (work_in(tab), shown_code(tabs[1 - turn]))
    fitting = model.size else Fitting.medium
    match step {
      :paint => tab.click(css(".swatch[aria-label={paints[rng.below(paints.size)]}]"))
      :size => {
        pressed = Fitting.all[rng.below(3)]
        tab.click(pressed.title)
        model.size = pressed
      }
      :lock => tab.click("Lock the frame")
      :gravel => start_from(tab, "Gravel explorer")
      :town => start_from(tab, "Town bike")
      :code => open_code(tab, leather_saddle_code)
      :pick => {
        if model.listed.is_empty() { continue }
        row = rng.below(model.listed.size)
        pick_earlier(tab, row)
        expect work_in(tab) == model.listed[row]
      }
      :undo => tab.press("ctrl+z")
      :redo => tab.press("ctrl+shift+z")
      :link => tab.visit("/?bike={leather_saddle_code}")
      :reload => tab.reload()
      :new_visit => tab.visit("/")
    }

    after = work_in(tab)
    if step == :gravel { expect after.code == fitting.gravel }
    if step == :town { expect after.code == fitting.town }
    if step is :code | :link { expect after.code == leather_saddle_code }

    edit trail = trails[turn]
    if step is :link | :reload | :new_visit {
      has_edited[turn] = false
      model.load(edit trail, after, tab.address() != "/")
    } else if after != before {
      trail.follow(step, after.code == before.code or model.is_mine(after.code, trail))
      current = Work { ..after, is_only_opened: trail.now }

      // Undo and Redo are only looking, until something has been changed since the page loaded.
      if step is not :undo | :redo { has_edited[turn] = true }
      if has_edited[turn] { model.save(step, before, current) }
      if has_edited[turn] or trail.past.is_empty() { trail.kept = current }
    }

    expect earlier(tabs[1 - turn]) == model.listed.map(work => work.card)
    expect shown_code(tabs[1 - turn]) == others
    for either in tabs { expect missed_size(either) == model.missed_size(either) }
  }
}
