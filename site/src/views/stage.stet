// The side view, with the controls around it.
import icons { Icon }
import extra/zoomable { Zoomable }
import ../catalog/finishing { FrameSize, Paint }
import ../drawing/backdrop { Backdrop, Wheelbase }
import ../drawing/bicycle { Bicycle }
import ../drawing/pins { ClashPins, SwapPins }
import ../geometry/layout { Layout }
import ../geometry/shape { Shape }
import ../my_size
import ../ride
import ../rules/fit { Rule }
import ../rules/gears
import ../rules/sheet
import ../rules/wording
import ../workshop
import ./easing { gliding }
import ./gear_chart { PedalButton }

pub view Stage() {
  live build = workshop.shown

  // If the chain would sag, it's put in the gear that shows it.
  live gear = if Rule.chain_slack.holds(@build) {
    ride.preferred_gear
  } else {
    gears.slackest(@build)
  }

  live eased = gliding(Shape(@build, @gear))
  live layout = Layout(@eased.shape)

  <section class="stage panel" aria-label="Your bicycle">
    <Zoomable label="Side view" class="light" fills={true}>
      <svg
        viewBox="-1080 -1300 2160 1430"
        role="img"
        aria-label="{@build.paint.title} {@build.frame.title}, to scale"
      >
        <Backdrop paint={@build.paint}/>
        <Wheelbase layout={@layout}/>
        <Bicycle
          build={@build}
          layout={@layout}
          moved={ride.moved}
          on.pick={if workshop.shelf_place == :shelf { workshop.open_shelf(value) }}
        />
        <ClashPins build={@build} layout={@layout}/>
        if workshop.previewed is some(offer) {
          <SwapPins swaps={offer.chain.swaps} build={@build} layout={@layout}/>
        }
      </svg>
    </Zoomable>
    <Caption/>
    <div class="corner light"><PedalButton/></div>
  </section>
}

view Caption() {
  build = workshop.shown
  clashes = fit.broken_rules(build).size
  head_angle = Layout(Shape(build)).head_angle

  <div class="caption light">
    <h2>{build.frame.title}</h2>
    <p>
      "{wording.kilograms(sheet.grams(build))} · {gears.count(build)} gears · {head_angle.to_fixed(1)}° steering"
    </p>
    if clashes > 0 {
      <span class="badge danger">{clashes.with_noun("clash", "clashes")}</span>
    } else if workshop.shelf_place is :clash(_) or workshop.previewed is not none {
      <span class="badge primary">"Not fitted yet"</span>
    }
  </div>
}

pub view Finish() {
  bike = workshop.bike

  <div class="finish">
    <div class="choice" role="group" aria-label="Paint">
      for paint in Paint.all {
        <button
          class="swatch plain"
          style.background-color={paint.color}
          aria-label={paint.title}
          aria-pressed={paint == bike.paint}
          on.click={workshop.set_paint(paint)}
        ></button>
      }
      <span class="muted">{bike.paint.title}</span>
    </div>
    <div class="choice">
      <span class="muted">"For riders {bike.size.riders}"</span>
      <SizeButtons/>
    </div>
    <div class="sizing" aria-live="polite">
      if my_size.current is some(mine) and mine != bike.size {
        <p class="wrong-size">
          <Icon name={icons.circle_alert}/>
          <span>"This bicycle isn't in your size, which is "<b>{mine.title}</b>"."</span>
        </p>
      }
    </div>
  </div>
}

view SizeButtons() {
  <div class="segmented" role="group" aria-label="Frame size">
    for size in FrameSize.all {
      <button
        aria-label={size.title}
        aria-pressed={size == workshop.bike.size}
        on.click={workshop.set_size(size)}
      >
        {size.letter}
      </button>
    }
  </div>
}
