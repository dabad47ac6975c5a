import icons { Icon }
import site
import widgets/shortcuts
import widgets/toasts
import widgets/tooltips
import ./memory
import ./my_needs
import ./my_size
import ./press
import ./rules/session { Session }
import ./rules/sheet
import ./rules/wording
import ./views/build_sheet { BuildSheet }
import ./views/checks { Checks }
import ./views/clash
import ./views/gear_chart { GearChart }
import ./views/needs_offer
import ./views/notices { Notices }
import ./views/sharing
import ./views/shelf { Catalog }
import ./views/showroom
import ./views/stage { Finish, Stage }
import ./views/toolbar { Toolbar }
import ./views/your_needs { YourNeeds }
import ./work
import ./workshop

// Every other step of a Session is proved to keep each lock and its part. So these are all the ways
// in which the page can lift a lock, and a handler that's added later gets none of them.
claim never uses Session.new except [work.resume]

claim never uses Session.unlock except [
  shelf.LockButton,
  clash.LocksInTheWay,
  needs_offer.NoBicycle,
]

claim never uses Session.start_from except [showroom.Showroom, sharing.OpenDialog, work.open_link]

claim never uses Session.step_back except [run, toolbar.UndoButtons]
claim never uses Session.step_forward except [run, toolbar.UndoButtons]

// Nor can a handler save a bench of its own making, for a reload to pick up.
claim never uses memory.keep except [work.step, work.retrace]
claim never uses memory.keep_in_tab except [work.step, work.retrace, work.open_link]

// Only pressing S, M or L sets the customer's size.
claim never uses my_size.set except [stage.SizeButtons]

// Only its own field changes a need, so the Showroom, codes, links and Undo leave the needs alone.
claim never uses my_needs.set_budget except [YourNeeds]
claim never uses my_needs.set_hills except [YourNeeds]

// Only its own button takes away the notice of a save that couldn't be opened.
claim never uses memory.dismiss except [Notices]

const config = site.Config { base: "./" }

type Shortcut = undo | redo | never_mind

const commands = [
  shortcuts.Command { id: Shortcut.undo, label: "Undo", keys: "mod+z" },
  shortcuts.Command { id: Shortcut.redo, label: "Redo", keys: "mod+shift+z" },
  shortcuts.Command { id: Shortcut.never_mind, label: "Never mind", keys: "escape" },
]

fn run(shortcut: Shortcut) {
  match shortcut {
    :undo => workshop.step_back()
    :redo => workshop.step_forward()
    :never_mind => workshop.show_shelf()
  }
}

view Page() {
  var listener = shortcuts.Listener()

  <div
    class="page"
    role="presentation"
    on.keydown={if @listener.press(event, commands) is some(shortcut) { run(shortcut) }}
    on.mousedown={press.begin()}
    on.click={press.end()}
  >
    <header class="bar">
      <h1><Icon name={icons.bike}/>"Build Your Own Bicycle"</h1>
      <Toolbar/>
      <output class="total" aria-label="Total">
        {wording.dollars(sheet.total(workshop.bike))}
      </output>
    </header>
    <Notices/>
    <main>
      <div class="builder">
        <div class="drawing"><Stage/></div>
        <Finish/>
        <YourNeeds/>
        <div class="parts"><Catalog/></div>
      </div>
      <div class="results">
        <Checks build={workshop.shown}/>
        <GearChart bike={workshop.bike}/>
        <BuildSheet bike={workshop.bike}/>
      </div>
    </main>
    <toasts.ToastList/>
    <tooltips.Tooltips/>
  </div>
}
