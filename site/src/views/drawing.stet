import page
import vectors { vec2 }
import ../drawing/camera { Camera }
import ../drawing/picture { Picture }
import ../drawing/scene { Scene }
import ../drawing/tube { Tube }

// It's drawn in the screen's own pixels, so that its lines and words are the same size on a phone.
pub view Drawing(scene: Scene, camera: Camera, label: Str, tallest: F64) {
  var id = page.uuid()
  var width = 480.0
  live height = min(tallest, (0.85 * @width).round())
  live picture = Picture(scene, camera, vec2(@width, @height))

  task follow_width {
    await page.watch_rect("#drawing-{@id}", box => {
      if box is some(seen) { @width = max(seen.width.round(), 200.0) }
    })
  }

  <svg
    id="drawing-{@id}"
    class="drawing"
    viewBox="0 0 {@width} {@height}"
    role="img"
    aria-label={label}
  >
    for i, points in @picture.guides key i { <polyline class="guide" points={points}/> }
    for i, tube in @picture.tubes key i { <TubeShape tube={tube}/> }
  </svg>
}

view TubeShape(tube: Tube) {
  <g class="tube" data-material={tube.material}>
    <path class="body" d={tube.body}/>
    <polyline
      class="shine"
      points={tube.spine}
      stroke-width={0.45 * tube.radius}
      transform="translate({-0.2 * tube.radius} {-0.42 * tube.radius})"
    />
    <path class="ends" d={tube.ends}/>
  </g>
}
