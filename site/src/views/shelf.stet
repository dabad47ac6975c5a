// The catalog, a slot at a time.
import widgets/tabs
import ../catalog/parts { Part, Slot }
import ../drawing/thumbnail { Thumbnail }
import ../rules/wording
import ../workshop

pub view Catalog() {
  <aside class="catalog panel" aria-label="Catalog">
    <tabs.Tabs
      id="slots"
      class="slots"
      aria-label="Kinds of part"
      items={Slot.all}
      selected={workshop.open_slot}
      on.select={workshop.open_shelf(value)}
    >
      view label(slot) { {slot.title} }
    </tabs.Tabs>
    <tabs.Panel id="slots" class="drawer">
      <Shelf key={workshop.open_slot} slot={workshop.open_slot}/>
    </tabs.Panel>
  </aside>
}

view Shelf(slot: Slot) {
  <div class="shelf">
    <header>
      <hgroup><h2>{slot.title}</h2><p class="muted">{slot.about}</p></hgroup>
    </header>
    <ul>
      for row, part in slot.parts() key row { <li><PartCard part={part}/></li> }
    </ul>
  </div>
}

view PartCard(part: Part) {
  listing = part.listing()
  is_fitted = workshop.bike.has(part)

  <button class="part plain" aria-pressed={is_fitted} on.click={workshop.choose(part)}>
    <span class="picture">
      <Thumbnail slot={part.slot()} build={workshop.bike.with_part(part)}/>
    </span>
    <strong>{listing.title}</strong>
    <span class="price">{wording.dollars(listing.price)}</span>
    <small class="muted">"{wording.features(part)} · {listing.grams.with_commas()}\u{a0}g"</small>
    <span class="verdict">
      if is_fitted { <span class="badge primary">"Fitted"</span> } else { <Verdict part={part}/> }
    </span>
  </button>
}

view Verdict(part: Part) {
  match workshop.bench.fewest_swaps(part) {
    some(0) => <span class="badge success">"Fits"</span>
    some(count) => <span class="badge warning">{count.with_noun("swap", "swaps")}</span>
    none => <span class="badge">"Locked out"</span>
  }
}
