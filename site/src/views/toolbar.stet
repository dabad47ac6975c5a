import icons { Icon }
import ../workshop
import ./sharing { OpenDialog, ShareDialog }

type Popup = open_code | share

pub view Toolbar() {
  var popup: Popup? = none

  <div class="toolbar">
    <button class="ghost" on.click={@popup = :open_code}>
      <Icon name={icons.ticket}/>"Open a code"
    </button>
    <button class="ghost" on.click={@popup = :share}><Icon name={icons.share_2}/>"Share"</button>
  </div>
  match @popup {
    some(:open_code) => <OpenDialog on.close={@popup = none}/>
    some(:share) => <ShareDialog bike={workshop.bike} on.close={@popup = none}/>
    none => {}
  }
}
