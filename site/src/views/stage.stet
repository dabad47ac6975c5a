// The side view, with the controls and figures around it.
import extra/zoomable { Zoomable }
import ../catalog/finishing { FrameSize, Paint }
import ../drawing/bicycle { Bicycle }
import ../geometry/layout { Layout }
import ../geometry/shape { Shape }
import ../workshop

pub view Stage() {
  bike = workshop.bike

  <section class="stage panel" aria-label="Your bicycle">
    <Zoomable label="Side view" class="light" fills={true}>
      <svg
        viewBox="-1100 -1290 2200 1420"
        role="img"
        aria-label="{bike.paint.title} {bike.frame.title}, to scale"
      >
        <Bicycle build={bike} layout={Layout(Shape(bike))}/>
      </svg>
    </Zoomable>
  </section>
}

pub view Finish() {
  bike = workshop.bike

  <div class="finish">
    <div class="choice" role="group" aria-label="Paint">
      for paint in Paint.all {
        <button
          class="swatch plain"
          style.background-color={paint.color}
          aria-label={paint.title}
          aria-pressed={paint == bike.paint}
          on.click={workshop.set_paint(paint)}
        ></button>
      }
      <span class="muted">{bike.paint.title}</span>
    </div>
    <div class="choice">
      <span class="muted">"For riders {bike.size.riders}"</span>
      <div class="segmented" role="group" aria-label="Frame size">
        for size in FrameSize.all {
          <button
            aria-label={size.title}
            aria-pressed={size == bike.size}
            on.click={workshop.set_size(size)}
          >
            {size.letter}
          </button>
        }
      </div>
    </div>
  </div>
}
