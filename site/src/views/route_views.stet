import icons { Icon }
import ../drawing/blocks { has_far_faces }
import ../drawing/camera { Camera, from_corner, from_side, from_top }
import ../drawing/model { Model, is_shortened }
import ../drawing/sheets { corner_scene, side_scene, top_scene }
import ../route { Route }
import ../words { say }
import ./drawing { Drawing }

const degrees_per_pixel = 0.4
const degrees_per_key = 8.0

pub view CornerView(route: Route) {
  var turned: Camera? = none
  var dragging_pointer: Int? = none
  live camera = @turned else from_corner(route.job.offset)
  live scene = corner_scene(Model(route))

  fn turn(right: F64, down: F64) { @turned = @camera.turned(right, down) }

  // This removes its own button, so the focus has to move.
  fn reset() {
    @turned = none
    Window.focus("turntable")
  }

  <section class="panel sheet corner">
    <header>
      <h2>{say(:from_corner)}</h2>
      if @turned is none {
        <span class="hint screen-only"><Icon name={icons.rotate_3d}/>" {say(:drag_hint)}"</span>
      } else {
        <button class="small screen-only" on.click={reset()}>{say(:reset_view)}</button>
      }
    </header>
    <div
      id="turntable"
      class="turntable"
      role="group"
      tabindex="0"
      aria-label={say(:turn_drawing)}
      on.pointerdown={if event.button == 0 { @dragging_pointer = event.id }}
      on.pointermove={
        if @dragging_pointer == event.id {
          turn(degrees_per_pixel * event.dx, degrees_per_pixel * event.dy)
        }
      }
      on.pointerup={@dragging_pointer = none}
      on.pointercancel={@dragging_pointer = none}
      on.keydown.left.prevent={turn(-degrees_per_key, 0.0)}
      on.keydown.right.prevent={turn(degrees_per_key, 0.0)}
      on.keydown.up.prevent={turn(0.0, -degrees_per_key)}
      on.keydown.down.prevent={turn(0.0, degrees_per_key)}
    >
      <Drawing scene={@scene} camera={@camera} label={say(:from_corner)} tallest={480.0}/>
    </div>
    <ScaleNote route={route}/>
  </section>
}

pub view FlatViews(route: Route) {
  live model = Model(route)

  <section class="panel sheet top">
    <h2>{say(:from_top)}</h2>
    <Drawing scene={top_scene(@model)} camera={from_top} label={say(:from_top)} tallest={215.0}/>
    <ScaleNote route={route}/>
  </section>
  <section class="panel sheet side">
    <h2>{say(:from_side)}</h2>
    <Drawing scene={side_scene(@model)} camera={from_side} label={say(:from_side)} tallest={215.0}/>
    <ScaleNote route={route}/>
  </section>
}

view ScaleNote(route: Route) {
  if is_shortened(route) { <p class="hint scale-note">{say(:shortened)}</p> }
  if has_far_faces(Model(route)) { <p class="hint far-note">{say(:far_faces)}</p> }
}
