import ./drawing/bicycle { Bicycle }
import ./geometry/layout { Layout }
import ./geometry/shape { Shape }
import ./rules/starters { Starter }

view Page() {
  <main>
    for starter in Starter.all {
      <svg viewBox="-1100 -1250 2200 1300" width="620" role="img" aria-label={starter.title}>
        <Bicycle build={starter.bike} layout={Layout(Shape(starter.bike))}/>
      </svg>
    }
  </main>
}
