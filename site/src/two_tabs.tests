// Two tabs take turns at random, and the earlier bicycles have to follow a plain model.
import random
import test_tabs { BrowserTab, css, open_tab }
import ./helpers { earlier, locked, open_code, pick_earlier, shown_code, start_from, total }

with test_tabs

// These are the Gravel explorer and the Town bike, which are all that a step picks.
const showroom_codes: List<Text> = ["4456-5455-4332-3628", "6725-3632-7656-39DE"]
const friends_code = "4456-5455-4342-363C"
const paints: List<Text> = ["Plum", "Slate", "Lagoon"]

type Step = paint | lock | gravel | town | code | pick | undo | redo | link | reload | new_visit

data Work { code: Text, locked: List<Text>, card: Text }

fn work_in(tab: BrowserTab) -> Work {
  chosen = tab.texts(css(".finish [aria-label=Paint] span, .segmented [aria-pressed=true]"))
  locks = locked(tab)
  finish = "{chosen[0]}, size {chosen[1]}{if locks.is_empty() { "" } else { ", 1 lock" }}"
  frame = tab.texts(css(".caption h2"))[0]
  Work { code: shown_code(tab), locked: locks, card: "{frame} | {finish} | {total(tab)}" }
}

data Model { saved: Work? = none, listed: List<Work> = [] }

fn Model.save(edit self, step: Step, before: Work, after: Work) {
  last = replace(edit @saved, after) else return
  is_replaced = step is :gravel | :town | :code | :pick or before.code != last.code
  is_from_showroom = showroom_codes.has(last.code) and last.locked.is_empty()
  if after.code == last.code or not is_replaced or is_from_showroom { return }

  @listed.retain(other => other.code != last.code)
  @listed.insert(0, last)
  if @listed.size > 5 { _ = @listed.pop() }
}

test "whatever two tabs do, a replaced bicycle is listed, and comes back as it was" {
  set_time_limit(300s)
  var rng = random.new(each(1, 2, 3, 4))
  tabs = [open_tab("/"), open_tab("/")]
  var model = Model {}, has_edited = [false, false]

  // Painting and locking come up more often, so that there's work to lose.
  steps = Step.all[..] + [Step.paint, :paint, :lock, :lock, :pick]
  for _ in 0..30 {
    (turn, step) = (rng.below(2), steps[rng.below(steps.size)])
    tab = tabs[turn]
    before = work_in(tab)
    match step {
      :paint => tab.click(css(".swatch[aria-label={paints[rng.below(paints.size)]}]"))
      :lock => tab.click("Lock the frame")
      :gravel => start_from(tab, "Gravel explorer")
      :town => start_from(tab, "Town bike")
      :code => open_code(tab, friends_code)
      :pick => {
        if model.listed.is_empty() { continue }
        row = rng.below(model.listed.size)
        pick_earlier(tab, row)
        expect work_in(tab) == model.listed[row]
      }
      :undo => tab.press("ctrl+z")
      :redo => tab.press("ctrl+shift+z")
      :link => tab.visit("/?bike={friends_code}")
      :reload => tab.reload()
      :new_visit => tab.visit("/")
    }

    // Undo and Redo are only looking, until something has been changed since the page loaded.
    after = work_in(tab)
    if step is :link | :reload | :new_visit {
      has_edited[turn] = false
    } else if after != before and (has_edited[turn] or step is not :undo | :redo) {
      has_edited[turn] = true
      model.save(step, before, after)
    }

    expect earlier(tabs[1 - turn]) == model.listed.map(work => work.card)
  }
}
