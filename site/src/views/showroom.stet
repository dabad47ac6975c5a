// The shop's ready-made bicycles, and the customer's earlier ones.
import widgets/dialog
import ../drawing/portrait { Portrait }
import ../memory
import ../my_size
import ../rules/bench { Bench }
import ../rules/fit { Bike }
import ../rules/saves { bench_in }
import ../rules/sheet
import ../rules/starters { Starter }
import ../rules/wording
import ../workshop

pub view Showroom(on.close) {
  task catch_up { my_size.read_again() }

  fn start_from(picked: Bench) {
    workshop.start_from(picked.bike, picked.locked)
    on.close()
  }

  <dialog.Dialog class="showroom" aria-labelledby="showroom-title" on.close={on.close()}>
    <h2 id="showroom-title">"Start from one of ours"</h2>
    <p class="muted">
      "It replaces your whole bicycle, and lifts your locks. Undo brings them back."
    </p>
    if my_size.current is some(mine) {
      <p class="my-size">"These eight are in your size, "<b>{mine.title}</b>"."</p>
    }
    <div class="floor">
      for starter in Starter.all {
        bike = starter.in_size(my_size.current)
        <Card bike={bike} title={starter.title} on.pick={start_from(Bench(bike))}/>
      }
    </div>
    if not memory.earlier_bikes.is_empty() {
      <section class="earlier" aria-labelledby="earlier-title">
        <h2 id="earlier-title">"Your earlier bicycles"</h2>
        <p class="muted">"Each comes back with the size and locks that it had."</p>
        <ul class="floor">
          for row, form in memory.earlier_bikes key row {
            if bench_in(form) is some(bench) {
              <li>
                <Card
                  bike={bench.bike}
                  title={bench.bike.frame.title}
                  detail={finish_and_locks(bench)}
                  on.pick={start_from(bench)}
                />
              </li>
            } else {
              <Unopened written={form.code}/>
            }
          }
        </ul>
      </section>
    }
    <footer><button on.click={on.close()}>"Cancel"</button></footer>
  </dialog.Dialog>
}

view Card(bike: Bike, title: Str, detail: Str = "", on.pick) {
  <button class="plain" on.click={on.pick()}>
    <span class="picture"><Portrait build={bike}/></span>
    <strong>{title}</strong>
    if detail != "" { <small class="muted">{detail}</small> }
    <small class="muted">{wording.dollars(sheet.total(bike))}</small>
  </button>
}

// Two earlier bicycles often have the same frame and total.
fn finish_and_locks(bench: Bench) -> Text {
  finish = "{bench.bike.paint.title}, size {bench.bike.size.letter}"
  if bench.locked.is_empty() { return finish }

  "{finish}, {bench.locked.size.with_noun("lock", "locks")}"
}

view Unopened(written: Str) {
  <li class="unopened">
    <strong>"This one can't be opened"</strong>
    if written != "" { <code>{written}</code> }
    <small class="muted">{wording.save_problem(written)}</small>
  </li>
}
