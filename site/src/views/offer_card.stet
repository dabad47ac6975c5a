// One offer, whether it's for a clash or for the needs.
import icons { Icon }
import ../my_needs
import ../rules/build { Build }
import ../rules/code
import ../rules/faults { Fault }
import ../rules/needs { Needs }
import ../rules/offers { Merit, Offer }
import ../rules/sheet
import ../rules/swaps { Chain, Swap }
import ../rules/wording
import ../workshop
import ./answer { answer_id }
import ./figures { Figures }
import ./pin { Pin }
import ./your_needs { Standing }

table heading(merit: Merit) -> Text {
  :closest     => "Closest match"
  :cheapest    => "Costs less"
  :keeps(slot) => "Keeps your {slot.name}"
  :meets_needs => "Meets your needs"
}

pub view OfferCard(index: Int, offer: Offer, on.accept) {
  Chain { swaps, outcome } = offer.chain
  total = sheet.total(outcome)
  is_previewed = workshop.preview_index == index

  <section class="offer" class.previewed={is_previewed} aria-label={heading(offer.merit)}>
    <header id={if index == 0 { answer_id } else { none }}>
      <h3>{heading(offer.merit)}</h3>
      <button
        class="small ghost"
        aria-pressed={is_previewed}
        on.click={workshop.preview(if is_previewed { none } else { index })}
      >
        <Icon name={icons.eye}/>"Preview"
      </button>
    </header>
    if outcome.frame != workshop.bike.frame {
      <p class="new-frame">"Replaces your frame with the "<b>{outcome.frame.title}</b>"."</p>
    }
    <ol>
      for step, swap in swaps key swap.part.slot() {
        <SwapRow
          number={step + 1}
          swap={swap}
          before={made(swaps[..step], workshop.forced)}
          is_different={
            workshop.offered.first() is some(first) and not first.chain.outcome.has(swap.part)
          }
        />
      }
    </ol>
    for change in wording.gear_changes(workshop.bike, outcome) {
      <p class="gearing"><Figures text={change}/></p>
    }
    <Misses outcome={outcome}/>
    <footer>
      <p class="sum">
        <strong>{wording.price_change(total - sheet.total(workshop.bike))}</strong>
        <small class="muted">"{wording.dollars(total)} in all"</small>
      </p>
      // Another bicycle gets another button, so a press that began on the last one can't fit it.
      <button key={code.encode(outcome)} class.primary={index == 0} on.click={on.accept()}>
        "Make {swaps.size.with_noun("swap", "swaps")}"
      </button>
    </footer>
  </section>
}

view Misses(outcome: Build) {
  missed = my_needs.current.missed_by(outcome)

  for need in missed { <Standing need={need} build={outcome}/> }
  if missed.is_empty() and (my_needs.current != Needs {}) {
    <p class="misses-none">"Misses none of your needs."</p>
  }
}

fn made(swaps: [Swap<Fault>], start: Build) -> Build {
  var so_far = start
  for swap in swaps { so_far = so_far.with_part(swap.part) }
  so_far
}

view SwapRow(number: Int, swap: Swap<Fault>, before: Build, is_different: Bool) {
  slot = swap.part.slot()

  <li class="swap">
    <Pin mark="{number}"/>
    <div>
      <p class="parts">
        <span class="muted">"{slot.title}: {before.part(slot).title()} → "</span>
        <strong>{swap.part.title()}</strong>
      </p>
      <small class="muted"><Figures text={wording.reason(swap, before)}/></small>
      if is_different {
        <span class="different badge primary">"Not in the first offer"</span>
      }
    </div>
    <button
      class="small ghost icon"
      aria-label="Keep my {slot.name}"
      data-tip="Lock my {slot.name}, and find another way"
      on.click={workshop.lock(slot)}
    >
      <Icon name={icons.lock_open}/>
    </button>
  </li>
}
