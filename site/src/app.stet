import icons { Icon }
import site
import widgets/shortcuts
import widgets/toasts
import widgets/tooltips
import ./rules/sheet
import ./rules/wording
import ./views/build_sheet { BuildSheet }
import ./views/checks { Checks }
import ./views/gear_chart { GearChart }
import ./views/shelf { Catalog }
import ./views/stage { Finish, Stage }
import ./views/toolbar { Toolbar }
import ./workshop

const config = site.Config { base: "./" }

type Shortcut = undo | redo | close_clash

const commands = [
  shortcuts.Command { id: Shortcut.undo, label: "Undo", keys: "mod+z" },
  shortcuts.Command { id: Shortcut.redo, label: "Redo", keys: "mod+shift+z" },
  shortcuts.Command { id: Shortcut.close_clash, label: "Never mind", keys: "escape" },
]

fn run(shortcut: Shortcut) {
  match shortcut {
    :undo => workshop.step_back()
    :redo => workshop.step_forward()
    :close_clash => workshop.close_clash()
  }
}

view Page() {
  var listener = shortcuts.Listener()

  <div
    class="page"
    on.keydown={if @listener.press(event, commands) is some(shortcut) { run(shortcut) }}
  >
    <header class="bar">
      <h1><Icon name={icons.bike}/>"Build Your Own Bicycle"</h1>
      <Toolbar/>
      <output class="total" aria-label="Total">
        {wording.dollars(sheet.total(workshop.bike))}
      </output>
    </header>
    <main>
      <div class="builder">
        <div class="drawing"><Stage/></div>
        <Finish/>
        <div class="parts"><Catalog/></div>
      </div>
      <div class="results">
        <Checks build={workshop.shown}/>
        <GearChart bike={workshop.bike}/>
        <BuildSheet bike={workshop.bike}/>
      </div>
    </main>
    <toasts.ToastList/>
    <tooltips.Tooltips/>
  </div>
}
