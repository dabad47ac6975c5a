// Whatever a customer does short of changing a bicycle, none of their work is lost.
import test_tabs { BrowserTab, css, open_tab }
import ./helpers { choose, lock, locked, preview_offer, shown_code, tourer_code }

with test_tabs

type Look =
  | undo
  | redo
  | reload
  | friends_link
  | other_tabs_link
  | own_link
  | retyped_link
  | damaged_link
  | preview

type Looks = List<Look> where it.size <= 5

fn take_look(look: Look, tab: BrowserTab, own: Work, others: Work) {
  match look {
    :undo => tab.press("ctrl+z")
    :redo => tab.press("ctrl+shift+z")
    :reload => tab.reload()
    :friends_link => tab.visit("/?bike={tourer_code}")
    :other_tabs_link => tab.visit("/?bike={others.code}")
    :own_link => tab.visit("/?bike={own.code}")
    :retyped_link => tab.visit("/?bike={own.code.lower_ascii().replace("-", "")}")
    :damaged_link => tab.visit("/?bike={own.code[..9]}")
    :preview => {
      tab.press("escape")
      choose(tab, "Frame", "Wren Mini Velo")
      preview_offer(tab, "Closest match")
    }
  }
}

data Work { code: Text, locked: List<Text> }

fn work_in(tab: BrowserTab) -> Work { Work { code: shown_code(tab), locked: locked(tab) } }

fn do_work(tab: BrowserTab, paint: Str, shelf: Str) -> Work {
  tab.click(paint)
  lock(tab, [shelf])
  work_in(tab)
}

test "looking around loses neither the tab's own work nor another's" (
  has_worked: Bool,
  looks: Looks,
) {
  set_time_limit(180s)
  first = open_tab("/")
  own = do_work(first, "Plum", "Saddle")
  second = open_tab("/?bike={tourer_code}")
  (looker, other) = if has_worked { (first, second) } else { (second, first) }
  latest = do_work(other, "Slate", "Handlebar")

  // This empties its history, so that Undo can't take back the work itself.
  if has_worked { looker.reload() }
  for look in looks { take_look(look, looker, own, latest) }
  expect work_in(open_tab("/")) == latest

  // What was made in this tab is still showing, or is one Undo away.
  if has_worked {
    if work_in(looker).code != own.code { looker.press("ctrl+z") }
    expect work_in(looker) == own
  }
}
