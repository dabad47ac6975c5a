// Where the customer sets their needs, and sees how the bicycle stands against them.
import icons { Icon }
import ../my_needs
import ../press
import ../rules/build { Build }
import ../rules/needs { Hills, Need }
import ../rules/wording
import ../workshop
import ./figures { Figures }
import ./needs_offer

pub view YourNeeds() {
  var typed = written_budget()
  var is_refused = false

  fn show_budget() {
    @typed = written_budget()
    @is_refused = false
  }

  fn set_budget() {
    budget = needs.read_budget(@typed) catch _ {
      @is_refused = true
      return
    }

    my_needs.set_budget(budget)
    show_budget()
  }

  // Another tab may set it too.
  task follow_budget {
    restart on my_needs.current.budget

    show_budget()
  }

  <section class="needs panel" id="needs" tabindex="-1" aria-labelledby="needs-title">
    <h2 id="needs-title">"Your needs"</h2>
    <form on.submit={set_budget()}>
      <label for="budget">"Budget"</label>
      <div class="input">
        <input
          id="budget"
          inputmode="decimal"
          placeholder="None"
          autocomplete="off"
          aria-invalid={@is_refused}
          value={edit @typed}
          on.change={
            await press.wait_out()
            set_budget()
          }
        />
        <button class="small ghost">"Set"</button>
      </div>
    </form>
    <label class="hills">
      "Hills"
      // Its list opens at the press, and may keep the release from the page.
      <select
        value={my_needs.current.hills}
        on.mousedown={event.stop_propagation()}
        on.change={my_needs.set_hills(value)}
      >
        for hills in Hills.all { <option value={hills.name}>{hills.title}</option> }
      </select>
    </label>
    if @is_refused {
      <p class="alert danger" role="alert">{wording.budget_problem(my_needs.current.budget)}</p>
    }
    <div class="standings" aria-live="polite">
      for need in Need.all { <Standing need={need} build={workshop.bike}/> }
    </div>
    if workshop.misses_a_need {
      <button class="meet primary" on.click={meet_needs()}>"Meet my needs"</button>
    }
  </section>
}

fn meet_needs() {
  workshop.meet_needs()
  needs_offer.take_focus()
}

pub fn take_focus() { Window.focus("needs") }

fn written_budget() -> Text { wording.dollars(my_needs.current.budget else return "") }

// This draws nothing for a need that isn't set.
pub view Standing(need: Need, build: Build) {
  figures = wording.standing(need, my_needs.current, build) else return
  is_met = my_needs.current.is_met(need, build)

  <p class="standing" class.missed={not is_met}>
    <Icon name={if is_met { icons.circle_check } else { icons.circle_alert }}/>
    <span>
      <b>"{if is_met { "Meets" } else { "Misses" }} your {need.name}."</b>" "
      <Figures text={figures}/>
    </span>
  </p>
}
