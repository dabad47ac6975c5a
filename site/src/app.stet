import icons { Icon }
import site
import widgets/toasts
import widgets/tooltips
import ./rules/sheet
import ./rules/wording
import ./views/build_sheet { BuildSheet }
import ./views/checks { Checks }
import ./views/gear_chart { GearChart }
import ./views/shelf { Catalog }
import ./views/stage { Finish, Stage }
import ./views/toolbar { Toolbar }
import ./workshop

const config = site.Config { base: "./" }

view Page() {
  <div class="page" on.keydown.escape={workshop.close_clash()}>
    <header class="bar">
      <h1><Icon name={icons.bike}/>"Build Your Own Bicycle"</h1>
      <Toolbar/>
      <output class="total" aria-label="Total">
        {wording.dollars(sheet.total(workshop.bike))}
      </output>
    </header>
    <main>
      <div class="drawing"><Stage/></div>
      <Finish/>
      <div class="parts"><Catalog/></div>
      <div class="results">
        <Checks build={workshop.shown}/>
        <GearChart bike={workshop.bike}/>
        <BuildSheet bike={workshop.bike}/>
      </div>
    </main>
    <toasts.ToastList/>
    <tooltips.Tooltips/>
  </div>
}
