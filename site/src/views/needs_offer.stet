// What takes a shelf's place after Meet my needs: the one offer, or what it would take to get one.
import ../catalog/parts { Slot }
import ../my_needs
import ../rules/advice { Advice, advice_for }
import ../rules/offers { Offer }
import ../rules/wording
import ../workshop
import ./offer_card { OfferCard }
import ./offer_panel { Blocked, OfferPanel, UnlockButton, and_locks }
import ./your_needs

pub view NeedsOffer() {
  <OfferPanel
    class="needs-offer"
    id="needs-offer"
    aim="meet"
    subject="Your needs"
    on.keydown.escape={your_needs.take_focus()}
    on.leave={leave()}
  >
    if workshop.offered.first() is some(offer) {
      <OfferCard index={0} offer={offer} on.accept={accept(offer)}/>
    } else {
      <NoBicycle/>
    }
  </OfferPanel>
}

pub fn take_focus() { Window.focus("needs-offer") }

fn leave() {
  workshop.show_shelf_and_scroll()
  your_needs.take_focus()
}

fn accept(offer: Offer) {
  your_needs.take_focus()
  workshop.accept(offer)
}

view NoBicycle() {
  Advice { least_budget, locks_to_lift, least_unlocked } =
    advice_for(workshop.bench, my_needs.current)
  with_locks = if workshop.bench.locked.is_empty() { "" } else { " with these locks" }

  <Blocked>
    <p><strong>"No bicycle meets your needs{and_locks()}."</strong></p>
    if least_budget is some(least) {
      <p>"The least budget that would do{with_locks} is "<b>{wording.dollars(least)}</b>"."</p>
    }
    if least_unlocked is some(least) {
      <p>"With no locks, the least budget that would do is "<b>{wording.dollars(least)}</b>"."</p>
    }
    if not locks_to_lift.is_empty() {
      <UnlockButton slots={locks_to_lift} on.unlock={unlock(locks_to_lift)}/>
    }
  </Blocked>
}

fn unlock(slots: [Slot]) {
  workshop.unlock(slots)
  take_focus()
}
