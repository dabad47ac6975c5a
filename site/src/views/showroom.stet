// The shop's ready-made bicycles.
import widgets/dialog
import ../drawing/portrait { Portrait }
import ../rules/sheet
import ../rules/starters { Starter }
import ../rules/wording
import ../workshop

pub view Showroom(on.close) {
  fn start_from(starter: Starter) {
    workshop.start_from(starter.bike)
    on.close()
  }

  <dialog.Dialog class="showroom" aria-labelledby="showroom-title" on.close={on.close()}>
    <h2 id="showroom-title">"Start from one of ours"</h2>
    <p class="muted">
      "It replaces your whole bicycle, and lifts your locks. Undo brings them back."
    </p>
    <div class="floor">
      for starter in Starter.all {
        <button class="plain" on.click={start_from(starter)}>
          <span class="picture"><Portrait build={starter.bike}/></span>
          <strong>{starter.title}</strong>
          <small class="muted">{wording.dollars(sheet.total(starter.bike))}</small>
        </button>
      }
    </div>
    <footer><button on.click={on.close()}>"Cancel"</button></footer>
  </dialog.Dialog>
}
