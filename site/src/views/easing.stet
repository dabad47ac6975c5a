import ../geometry/shape { Shape }

const glide_ms = 450.0

// A shape that glides to each new goal, from wherever it has got to.
pub helper gliding(goal: Shape) {
  pub var shape = goal

  task glide {
    restart on goal

    start = @shape
    if start != goal and not Window.matches_media("(prefers-reduced-motion: reduce)") {
      started_at = await Window.next_frame()
      loop {
        share = (await Window.next_frame() - started_at) / glide_ms
        if share >= 1.0 { break }
        @shape = start.toward(goal, 1.0 - (1.0 - share).powi(3))
      }
    }

    @shape = goal
  }
}
