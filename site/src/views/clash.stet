// What takes a shelf's place: the offers for a part that doesn't fit, or for the needs.
import icons { Icon }
import ../catalog/parts { Part, Slot }
import ../customer
import ../rules/advice { Advice, advice_for }
import ../rules/build { Build }
import ../rules/code
import ../rules/fit
import ../rules/needs { Needs }
import ../rules/offers { Merit, Offer }
import ../rules/sheet
import ../rules/swaps { Chain, Swap }
import ../rules/wording
import ../workshop
import ./figures { Figures }
import ./your_needs { Standing }

pub view Clash(part: Part) {
  <div
    class="clash"
    id="clash"
    tabindex="-1"
    autofocus
    role="group"
    aria-labelledby="wanted"
    on.focusin={workshop.note_focus(part)}
    on.focusout={workshop.note_focus(none)}
  >
    <header>
      <h2 id="wanted"><small class="muted">"What it takes to fit "</small>{part.title()}</h2>
      <button class="small" on.click={workshop.show_shelf_and_scroll()}>"Never mind"</button>
    </header>
    <Problems/>
    if workshop.offered.is_empty() {
      <LocksInTheWay part={part}/>
    } else if not workshop.offered.any(offer => customer.needs.are_met_by(offer.chain.outcome)) {
      <p class="no-way">"No way of fitting it meets your needs{and_locks()}."</p>
    }
    for index, offer in workshop.offered key index { <OfferCard index={index} offer={offer}/> }
  </div>
}

view Problems() {
  broken = fit.broken_rules(workshop.forced)

  if broken.is_empty() { return }

  <ul class="problems" aria-label="What clashes">
    for rule in broken {
      <li>
        <span class="pin" aria-hidden="true">"!"</span>
        <p><Figures text={wording.clash(rule, workshop.forced)}/></p>
      </li>
    }
  </ul>
}

view LocksInTheWay(part: Part) {
  slots = workshop.bench.locks_against(part)

  <div class="blocked" id="answer">
    <Icon name={icons.lock}/>
    <p>"There's no way to fit it that keeps everything you've locked."</p>
    <button on.click={unlock_for(part, slots)}>"Unlock the {names_of(slots)}"</button>
  </div>
}

fn names_of(slots: [Slot]) -> Text { wording.listed(slots.map(slot => Text(slot.name))) }

fn unlock_for(part: Part, slots: [Slot]) {
  workshop.unlock(slots)
  workshop.choose(part)
}

pub view NeedsOffer() {
  <div
    class="clash"
    id="needs-offer"
    tabindex="-1"
    role="group"
    aria-labelledby="needs-offer-title"
    on.keydown.escape={Window.focus("needs")}
  >
    <header>
      <h2 id="needs-offer-title">
        <small class="muted">"What it takes to meet "</small>"Your needs"
      </h2>
      <button class="small" on.click={leave_needs_offer()}>"Never mind"</button>
    </header>
    if workshop.offered.first() is some(offer) {
      <OfferCard index={0} offer={offer}/>
    } else {
      <NoBicycle/>
    }
  </div>
}

fn leave_needs_offer() {
  workshop.show_shelf_and_scroll()
  Window.focus("needs")
}

view NoBicycle() {
  Advice { least_budget, locks_to_lift, least_unlocked } =
    advice_for(workshop.bench, customer.needs)
  with_locks = if workshop.bench.locked.is_empty() { "" } else { " with these locks" }

  <div class="blocked" id="answer">
    <p><strong>"No bicycle meets your needs{and_locks()}."</strong></p>
    if least_budget is some(least) {
      <p>"The least budget that would do{with_locks} is "<b>{wording.dollars(least)}</b>"."</p>
    }
    if least_unlocked is some(least) {
      <p>"With no locks, the least budget that would do is "<b>{wording.dollars(least)}</b>"."</p>
    }
    if not locks_to_lift.is_empty() {
      <button on.click={unlock_for_needs(locks_to_lift)}>
        "Unlock the {names_of(locks_to_lift)}"
      </button>
    }
  </div>
}

fn unlock_for_needs(slots: [Slot]) {
  workshop.unlock(slots)
  Window.focus("needs-offer")
}

fn and_locks() -> Str {
  if workshop.bench.locked.is_empty() { "" } else { " and keeps everything you've locked" }
}

fn accept(offer: Offer) {
  if workshop.shelf_place == :needs_offer { Window.focus("needs") }
  workshop.accept(offer)
}

table heading(merit: Merit) -> Text {
  :closest     => "Closest match"
  :cheapest    => "Costs less"
  :keeps(slot) => "Keeps your {slot.name}"
  :meets_needs => "Meets your needs"
}

view OfferCard(index: Int, offer: Offer) {
  Chain { swaps, outcome } = offer.chain
  total = sheet.total(outcome)
  is_previewed = workshop.preview_index == index

  <section class="offer" class.previewed={is_previewed} aria-label={heading(offer.merit)}>
    <header id={if index == 0 { "answer" } else { none }}>
      <h3>{heading(offer.merit)}</h3>
      <button
        class="small ghost"
        aria-pressed={is_previewed}
        on.click={workshop.preview(if is_previewed { none } else { index })}
      >
        <Icon name={icons.eye}/>"Preview"
      </button>
    </header>
    if outcome.frame != workshop.bike.frame {
      <p class="new-frame">"Replaces your frame with the "<b>{outcome.frame.title}</b>"."</p>
    }
    <ol>
      for step, swap in swaps key swap.part.slot() {
        <SwapRow
          number={step + 1}
          swap={swap}
          before={made(swaps[..step], workshop.forced)}
          is_different={
            workshop.offered.first() is some(first) and not first.chain.outcome.has(swap.part)
          }
        />
      }
    </ol>
    for change in wording.gear_changes(workshop.bike, outcome) {
      <p class="gearing"><Figures text={change}/></p>
    }
    <Misses outcome={outcome}/>
    <footer>
      <p class="sum">
        <strong>{wording.price_change(total - sheet.total(workshop.bike))}</strong>
        <small class="muted">"{wording.dollars(total)} in all"</small>
      </p>
      // Another bicycle gets another button, so a press that began on the last one can't fit it.
      <button key={code.encode(outcome)} class.primary={index == 0} on.click={accept(offer)}>
        "Make {swaps.size.with_noun("swap", "swaps")}"
      </button>
    </footer>
  </section>
}

view Misses(outcome: Build) {
  missed = customer.needs.missed_by(outcome)

  for need in missed { <Standing need={need} build={outcome}/> }
  if missed.is_empty() and (customer.needs != Needs {}) {
    <p class="misses-none">"Misses none of your needs."</p>
  }
}

fn made(swaps: [Swap], start: Build) -> Build {
  var so_far = start
  for swap in swaps { so_far = so_far.with_part(swap.part) }
  so_far
}

view SwapRow(number: Int, swap: Swap, before: Build, is_different: Bool) {
  slot = swap.part.slot()

  <li class="swap">
    <span class="pin" aria-hidden="true">{number}</span>
    <div>
      <p class="parts">
        <span class="muted">"{slot.title}: {before.part(slot).title()} → "</span>
        <strong>{swap.part.title()}</strong>
      </p>
      <small class="muted"><Figures text={wording.reason(swap, before)}/></small>
      if is_different {
        <span class="different badge primary">"Not in the first offer"</span>
      }
    </div>
    <button
      class="small ghost icon"
      aria-label="Keep my {slot.name}"
      data-tip="Lock my {slot.name}, and find another way"
      on.click={workshop.lock(slot)}
    >
      <Icon name={icons.lock_open}/>
    </button>
  </li>
}
