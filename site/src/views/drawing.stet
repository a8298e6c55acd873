import page
import vectors { vec2 }
import ../drawing/camera { Camera }
import ../drawing/labels { Placed, label_height }
import ../drawing/picture { Picture, extra_height }
import ../drawing/scene { Scene, hue_of }
import ../drawing/tube { Tube }

// It's drawn in the screen's own pixels, so that its lines and words are the same size on a phone.
pub view Drawing(scene: Scene, camera: Camera, label: Str, tallest: F64) {
  var id = page.uuid()
  var width = 480.0
  live frame = vec2(@width, min(tallest, (0.85 * @width).round()) + extra_height(scene))
  live picture = Picture(scene, camera, @frame)
  live height = @picture.height(@frame)

  task follow_width {
    await page.watch_rect("#drawing-{@id}", box => {
      if box is some(seen) { @width = max(seen.width.round(), 200.0) }
    })
  }

  <svg
    id="drawing-{@id}"
    class="drawing"
    viewBox="0 0 {@width} {@height}"
    style.max-height="{@height}px"
    role="img"
    aria-label={label}
  >
    for i, panes in @picture.blocks key i {
      <g class="block" data-ink="obstacle" data-hue={hue_of(i)}>
        for j, pane in panes key j {
          <polygon class.wall={pane.is_face} points={pane.points}/>
        }
      </g>
    }
    for i, points in @picture.guides key i { <polyline class="guide" points={points}/> }
    for i, points in @picture.arrows key i {
      <polyline class="arrow" data-ink="across" points={points}/>
    }
    for i, triangle in @picture.triangles key i {
      <g class="triangle" data-ink={triangle.ink}>
        <polygon points={triangle.points}/>
        <polyline points={triangle.right_angle}/>
      </g>
    }
    for i, tube in @picture.tubes key i { <TubeShape tube={tube}/> }
    for i, placed in @picture.labels key i { <Leader placed={placed}/> }
    for i, placed in @picture.labels key i { <Tag placed={placed}/> }
  </svg>
}

view TubeShape(tube: Tube) {
  <g class="tube" data-material={tube.material}>
    <path class="body" d={tube.body}/>
    <polyline
      class="shine"
      points={tube.spine}
      stroke-width={0.45 * tube.radius}
      transform="translate({-0.2 * tube.radius} {-0.42 * tube.radius})"
    />
    <path class="ends" d={tube.ends}/>
  </g>
}

view Leader(placed: Placed) {
  (anchor, center) = (placed.anchor, placed.center)

  <g class="leader" data-ink={placed.ink} data-hue={placed.hue}>
    <line x1={anchor.x} y1={anchor.y} x2={center.x} y2={center.y}/>
    <circle cx={anchor.x} cy={anchor.y} r="2"/>
  </g>
}

view Tag(placed: Placed) {
  <g
    class="tag"
    data-ink={placed.ink}
    data-hue={placed.hue}
    transform="translate({placed.center.x} {placed.center.y})"
  >
    <rect
      x={-placed.width / 2.0}
      y={-label_height / 2.0}
      width={placed.width}
      height={label_height}
      rx={label_height / 2.0}
    />
    <text>{placed.text}</text>
  </g>
}
