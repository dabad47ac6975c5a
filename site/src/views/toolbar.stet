import icons { Icon }
import ../work
import ../workshop
import ./sharing { OpenDialog, ShareDialog }
import ./showroom { Showroom }

type Popup = showroom | open_code | share

pub view Toolbar() {
  var popup: Popup? = none

  <div class="toolbar">
    <UndoButtons/>
    <button class="ghost" on.click={@popup = :showroom}>
      <Icon name={icons.store}/>"Showroom"
    </button>
    <button class="ghost" on.click={@popup = :open_code}>
      <Icon name={icons.ticket}/>"Open a code"
    </button>
    <button class="ghost" on.click={@popup = :share}><Icon name={icons.share_2}/>"Share"</button>
  </div>
  match @popup {
    some(:showroom) => <Showroom on.close={@popup = none}/>
    some(:open_code) => <OpenDialog on.close={@popup = none}/>
    some(:share) => <ShareDialog bike={workshop.bike} on.close={@popup = none}/>
    none => {}
  }
}

view UndoButtons() {
  <button
    class="ghost icon"
    aria-label="Undo"
    data-tip="Undo"
    disabled={not work.session.history.can_undo()}
    on.click={workshop.step_back()}
  >
    <Icon name={icons.undo_2}/>
  </button>
  <button
    class="ghost icon"
    aria-label="Redo"
    data-tip="Redo"
    disabled={not work.session.history.can_redo()}
    on.click={workshop.step_forward()}
  >
    <Icon name={icons.redo_2}/>
  </button>
}
