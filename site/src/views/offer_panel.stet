// What a clash and the offer for the needs have in common, around their cards.
import ../catalog/parts { Slot }
import ../rules/wording
import ../workshop
import ./answer { answer_id, heading_id }

pub view OfferPanel(aim: Str, subject: Str, children: view(), on.leave, ...div) {
  <div class="offer-panel" tabindex="-1" role="group" aria-labelledby={heading_id} ...>
    <header>
      <h2 id={heading_id}><small class="muted">"What it takes to {aim} "</small>{subject}</h2>
      <button class="small" on.click={on.leave()}>"Never mind"</button>
    </header>
    children()
  </div>
}

// The answer when there's no offer to make.
pub view Blocked(children: view()) {
  <div class="blocked" id={answer_id}>children()</div>
}

pub view UnlockButton(slots: [Slot], on.unlock) {
  <button class="unlock" on.click={on.unlock()}>
    "Unlock the {wording.listed(slots.map(slot => Text(slot.name)))}"
  </button>
}

pub fn and_locks() -> Str {
  if workshop.bench.locked.is_empty() { "" } else { " and keeps everything you've locked" }
}
