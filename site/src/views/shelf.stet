// The catalog, a slot at a time.
import icons { Icon }
import widgets/tabs
import ../catalog/parts { Part, Slot }
import ../drawing/thumbnail { Thumbnail }
import ../my_needs
import ../rules/wording
import ../workshop
import ./answer { answer_id, heading_id }
import ./clash { Clash }
import ./figures { Figures }
import ./needs_offer { NeedsOffer }

pub view Catalog() {
  <aside class="catalog panel" aria-label="Catalog">
    <tabs.Tabs
      id="slots"
      class="slots"
      aria-label="Kinds of part"
      items={Slot.all.map(slot => some(slot))}
      selected={if workshop.shelf_place == :needs_offer { none } else { some(workshop.open_slot) }}
      on.select={if value is some(slot) { workshop.open_shelf(slot) }}
    >
      view label(item) {
        slot = item else return
        {slot.title}
        if workshop.bench.is_locked(slot) {
          <Icon name={icons.lock}/><span class="sr-only">" (locked)"</span>
        }
      }
    </tabs.Tabs>
    <tabs.Panel id="slots" class="drawer">
      match workshop.shelf_place {
        :shelf => <Shelf key={workshop.open_slot} slot={workshop.open_slot}/>
        :clash(part) => <Clash part={part}/>
        :needs_offer => <NeedsOffer/>
      }
    </tabs.Panel>
  </aside>
}

view Shelf(slot: Slot) {
  <div class="shelf">
    <header>
      <hgroup><h2 id={heading_id}>{slot.title}</h2><p class="muted">{slot.about}</p></hgroup>
      <LockButton slot={slot}/>
    </header>
    <p class="fitted" id={answer_id}>
      "Fitted: "<strong>{workshop.bike.part(slot).title()}</strong>
    </p>
    <ul>
      for row, part in slot.parts() key row { <li><PartCard part={part}/></li> }
    </ul>
  </div>
}

view PartCard(part: Part) {
  listing = part.listing()
  is_fitted = workshop.bike.has(part)

  <button
    class="part plain"
    aria-pressed={is_fitted}
    autofocus={workshop.focused_part == part}
    on.click={workshop.choose(part)}
  >
    <span class="picture">
      <Thumbnail slot={part.slot()} build={workshop.bike.with_part(part)}/>
    </span>
    <strong>{listing.title}</strong>
    <span class="price">{wording.dollars(listing.price)}</span>
    <small class="muted">
      <Figures text="{wording.features(part)} · {listing.grams.with_commas()} g"/>
    </small>
    <span class="verdict">
      if is_fitted { <span class="badge primary">"Fitted"</span> } else { <Verdict part={part}/> }
    </span>
    <Breaks part={part}/>
  </button>
}

// A part that needs swaps leaves this to its offers.
view Breaks(part: Part) {
  changed = workshop.bike.with_part(part)
  broken = my_needs.current.broken_by(workshop.bike, changed)

  if broken.is_empty() or not workshop.bench.allows(changed) { return }

  <span class="breaks">
    for need in broken {
      <span class="badge danger">"Would miss your {need.name}"</span>
    }
  </span>
}

view Verdict(part: Part) {
  match workshop.bench.fewest_swaps(part) {
    some(0) => <span class="badge success">"Fits"</span>
    some(count) => <span class="badge warning">{count.with_noun("swap", "swaps")}</span>
    none => <span class="badge">"Locked out"</span>
  }
}

view LockButton(slot: Slot) {
  is_locked = workshop.bench.is_locked(slot)

  <button
    class="lock small"
    class.primary={is_locked}
    aria-label="Lock the {slot.name}"
    aria-pressed={is_locked}
    data-tip="No swap will replace a locked part"
    on.click={if is_locked { workshop.unlock([slot]) } else { workshop.lock(slot) }}
  >
    if is_locked { <Icon name={icons.lock}/>"Locked" } else { <Icon name={icons.lock_open}/>"Lock" }
  </button>
}
