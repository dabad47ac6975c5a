// Giving out a bicycle's code, and opening one.
import browser
import icons { Icon }
import widgets/dialog
import widgets/toasts
import ../drawing/portrait { Portrait }
import ../rules/build { Build }
import ../rules/code
import ../rules/wording
import ../workshop

action copy_out(what: Text, text: Text) {
  queue if running

  if await Clipboard.write(text) {
    toasts.show("The {what} is copied.", kind: :success)
  } else {
    toasts.show("This browser wouldn't copy it. Select the code, and copy that.", kind: :warning)
  }
}

fn link_to(written: Str) -> Text { "{window.origin}{window.location.pathname}?bike={written}" }

pub view ShareCode(bike: Build) {
  written = code.encode(bike)

  <div class="share">
    <p>
      <small class="muted">"This code brings back exactly this bicycle."</small>
      <code>{written}</code>
    </p>
    <div class="row">
      <button on.click={copy_out("code", written)}>
        <Icon name={icons.clipboard}/>"Copy code"
      </button>
      <button on.click={copy_out("link", link_to(written))}>
        <Icon name={icons.link}/>"Copy link"
      </button>
    </div>
  </div>
}

pub view ShareDialog(bike: Build, on.close) {
  <dialog.Dialog aria-labelledby="share-title" on.close={on.close()}>
    <h2 id="share-title">"Share your bicycle"</h2>
    <div class="picture"><Portrait build={bike}/></div>
    <ShareCode bike={bike}/>
    <footer><button on.click={on.close()}>"Done"</button></footer>
  </dialog.Dialog>
}

pub view OpenDialog(on.close) {
  var typed = ""
  var problem = ""

  fn open() {
    bike = code.decode(code.within_link(@typed)) catch error {
      @problem = wording.code_problem(error)
      return
    }

    workshop.open_code(bike)
    on.close()
  }

  <dialog.Dialog aria-labelledby="open-title" on.close={on.close()}>
    <form on.submit={open()}>
      <h2 id="open-title">"Open a shared bicycle"</h2>
      <p class="muted">"It replaces your whole bicycle, and lifts your locks."</p>
      <label>
        "Code or link"
        <input
          class="entry"
          value={edit @typed}
          on.input={@problem = ""}
          placeholder="XXXX-XXXX-XXXX-XXXX"
          autocomplete="off"
          spellcheck="false"
          aria-invalid={@problem != ""}
          autofocus
        />
      </label>
      if @problem != "" { <p class="alert danger" role="alert">{@problem}</p> }
      <footer>
        <button type="button" on.click={on.close()}>"Cancel"</button>
        <button class="primary">"Open"</button>
      </footer>
    </form>
  </dialog.Dialog>
}
