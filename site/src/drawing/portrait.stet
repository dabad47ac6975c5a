import ../geometry/layout { Layout }
import ../geometry/shape { Shape }
import ../rules/build { Build }
import ./bicycle { Bicycle }

// A still picture of a bicycle, with nothing around it.
pub view Portrait(build: Build) {
  <svg viewBox="-1080 -1300 2160 1360" width="100%" aria-hidden="true">
    <Bicycle build={build} layout={Layout(Shape(build))}/>
  </svg>
}
