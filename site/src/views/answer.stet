// Scrolls to whatever a control has put in the shelf's place.
import ../press
import ../workshop

// Whichever view is in that place gives these ids to its heading and its answer. The answer is a
// shelf's fitted part, the top of the first offer, or the sentence that says why there's no offer.
pub const heading_id: Literal = "place-heading"
pub const answer_id: Literal = "place-answer"

task show_answer {
  run while workshop.has_new_answer

  // The press may yet set a budget, whose figures push the catalog down on a phone.
  await press.wait_out()
  await next_draw()

  // A shelf that comes back after a clash stays at the part that was chosen.
  is_back_at_part = workshop.shelf_place == :shelf and workshop.focused_part is not none
  if not is_back_at_part { Window.scroll_into_view(heading_id) }

  // This is last, since there may not be room for both.
  Window.scroll_into_view(answer_id)
  workshop.note_answer_shown()
}
