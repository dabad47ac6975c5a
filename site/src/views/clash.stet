// What takes a shelf's place when a part doesn't fit: why it doesn't, and the offers for it.
import icons { Icon }
import ../catalog/parts { Part, Slot }
import ../my_needs
import ../rules/fit
import ../rules/wording
import ../workshop
import ./figures { Figures }
import ./offer_card { OfferCard }
import ./offer_panel { Blocked, OfferPanel, UnlockButton, and_locks }
import ./pin { Pin }

pub view Clash(part: Part) {
  <OfferPanel
    class="clash"
    aim="fit"
    subject={part.title()}
    autofocus
    on.focusin={workshop.note_focus(part)}
    on.focusout={workshop.note_focus(none)}
    on.leave={workshop.show_shelf_and_scroll()}
  >
    <Problems/>
    if workshop.offered.is_empty() {
      <LocksInTheWay part={part}/>
    } else if not workshop.offered.any(offer => my_needs.current.are_met_by(offer.chain.outcome)) {
      <p class="no-way">"No way of fitting it meets your needs{and_locks()}."</p>
    }
    for index, offer in workshop.offered key index {
      <OfferCard index={index} offer={offer} on.accept={workshop.accept(offer)}/>
    }
  </OfferPanel>
}

view Problems() {
  broken = fit.broken_rules(workshop.forced)

  if broken.is_empty() { return }

  <ul class="problems" aria-label="What clashes">
    for rule in broken {
      <li>
        <Pin mark="!" is_problem={true}/>
        <p><Figures text={wording.clash(rule, workshop.forced)}/></p>
      </li>
    }
  </ul>
}

view LocksInTheWay(part: Part) {
  slots = workshop.bench.locks_against(part)

  <Blocked>
    <Icon name={icons.lock}/>
    <p>"There's no way to fit it that keeps everything you've locked."</p>
    <UnlockButton slots={slots} on.unlock={unlock_for(part, slots)}/>
  </Blocked>
}

fn unlock_for(part: Part, slots: [Slot]) {
  workshop.unlock(slots)
  workshop.choose(part)
}
