// Whatever a customer does short of changing a bicycle, none of their work is lost.
import test_tabs { BrowserTab, css, open_tab }
import ./helpers { choose, lock, locked }

with test_tabs

const friends_link = "/?bike=5646-4533-2345-34Y4"

type Look = undo | redo | reload | friends_link | own_link | retyped_link | damaged_link | preview
type Looks = List<Look> where it.size <= 5

fn take_look(look: Look, tab: BrowserTab, own_code: Str) {
  match look {
    :undo => tab.press("ctrl+z")
    :redo => tab.press("ctrl+shift+z")
    :reload => tab.reload()
    :friends_link => tab.visit(friends_link)
    :own_link => tab.visit("/?bike={own_code}")
    :retyped_link => tab.visit("/?bike={own_code.lower_ascii().replace("-", "")}")
    :damaged_link => tab.visit("/?bike={own_code[..9]}")
    :preview => {
      tab.press("escape")
      choose(tab, "Frame", "Wren Mini Velo")
      tab.click(css(".offer[aria-label='Closest match'] header button"))
    }
  }
}

data Work { code: Text, locked: List<Text> }

fn work_in(tab: BrowserTab) -> Work {
  Work { code: tab.texts(css(".sheet code"))[0], locked: locked(tab) }
}

fn do_work(tab: BrowserTab, paint: Str, shelf: Str) -> Work {
  tab.click(paint)
  lock(tab, [shelf])
  work_in(tab)
}

test "a tab that only looks leaves the last change for the next visit" (looks: Looks) {
  set_time_limit(180s)
  worker = open_tab("/")
  earlier = do_work(worker, "Plum", "Saddle")
  looker = open_tab(friends_link)
  latest = do_work(worker, "Slate", "Handlebar")

  for look in looks { take_look(look, looker, earlier.code) }
  expect work_in(open_tab("/")) == latest
}
