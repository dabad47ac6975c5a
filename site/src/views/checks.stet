// The three checks that a mechanic makes first, for whatever the side view shows.
import icons { Icon }
import ../rules/build { Build }
import ../rules/fit { Rule }

pub view Checks(build: Build) {
  <ul class="checks" aria-label="Fit checks">
    <Axles build={build}/>
    <Clearance build={build}/>
    <Slack build={build}/>
  </ul>
}

table axle_verdict(front_fits: Bool, rear_fits: Bool) -> Str {
  true  | true  => "Both match"
  true  | false => "The rear differs"
  false | true  => "The front differs"
  false | false => "Neither matches"
}

view Axles(build: Build) {
  (front_fits, rear_fits) = (Rule.front_axle.holds(build), Rule.rear_axle.holds(build))

  <Check
    title="Axles"
    passes={front_fits and rear_fits}
    verdict={axle_verdict(front_fits, rear_fits)}
  >
    <small>"Front wheel: {build.wheels.front.label}"</small>
    <small>"Rear wheel: {build.wheels.rear.label}"</small>
  </Check>
}

view Clearance(build: Build) {
  (in_frame, in_fork) = (fit.spare_in_frame(build), fit.spare_in_fork(build))
  spare = min(in_frame, in_fork)
  verdict = if spare > 0 {
    "{spare} mm to spare"
  } else if spare == 0 {
    "At the limit"
  } else {
    "{-spare} mm too big"
  }

  fenders = if build.extras.has_fenders { " and fenders" } else { "" }

  <Check title="Tire clearance" passes={spare >= 0} verdict={verdict}>
    <Gauge used={build.tires.width} limit={build.tires.width + spare}/>
    <small>
      "{build.tires.width} mm tires{fenders}, in the {if in_fork < in_frame { "fork" } else { "frame" }}"
    </small>
  </Check>
}

view Slack(build: Build) {
  (slack, capacity) = (fit.slack(build), build.derailleur.capacity)

  <Check title="Chain slack" passes={Rule.chain_slack.holds(build)} verdict="{slack} teeth">
    <Gauge used={slack} limit={capacity}/>
    <small>"The derailleur takes up {capacity}"</small>
  </Check>
}

view Check(title: Str, passes: Bool, verdict: Str, children: view()) {
  <li class="check panel" class.failed={not passes}>
    <h3>
      <Icon name={if passes { icons.circle_check } else { icons.circle_alert }}/>
      {title}
      <span class="sr-only">
        if passes { ": passes" } else { ": fails" }
      </span>
    </h3>
    <strong>{verdict}</strong>
    children()
  </li>
}

view Gauge(used: Int, limit: Int) {
  <div class="gauge"><div style.width="{100 * used / max(used, limit)}%"></div></div>
}
