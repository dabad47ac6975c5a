// The mark beside a clash or a swap, which matches its pin in the drawing.
pub view Pin(mark: Str, is_problem: Bool = false) {
  <span class="pin" class.problem={is_problem} aria-hidden="true">{mark}</span>
}
