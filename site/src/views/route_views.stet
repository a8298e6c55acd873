import ../drawing/camera { from_corner, from_side, from_top }
import ../drawing/model { Model, is_shortened }
import ../drawing/sheets { corner_scene, side_scene, top_scene }
import ../route { Route }
import ../words { say }
import ./drawing { Drawing }

pub view CornerView(route: Route) {
  live camera = from_corner(route.job.offset)

  <section class="panel sheet corner">
    <h2>{say(:from_corner)}</h2>
    <Drawing
      scene={corner_scene(Model(route))}
      camera={@camera}
      label={say(:from_corner)}
      tallest={500.0}
    />
    <ScaleNote route={route}/>
  </section>
}

pub view FlatViews(route: Route) {
  live model = Model(route)

  <section class="panel sheet top">
    <h2>{say(:from_top)}</h2>
    <Drawing scene={top_scene(@model)} camera={from_top} label={say(:from_top)} tallest={215.0}/>
    <ScaleNote route={route}/>
  </section>
  <section class="panel sheet side">
    <h2>{say(:from_side)}</h2>
    <Drawing scene={side_scene(@model)} camera={from_side} label={say(:from_side)} tallest={215.0}/>
    <ScaleNote route={route}/>
  </section>
}

view ScaleNote(route: Route) {
  if is_shortened(route) { <p class="hint scale-note">{say(:shortened)}</p> }
}
