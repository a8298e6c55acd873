// The two triangles in their true shapes, with the working for anyone who wants to check it.
import ../angle { Angle, angle_text, cosine, sine, trillion }
import ../drawing/camera { from_a, from_side }
import ../drawing/model { Model }
import ../drawing/sheets { across_scene, along_scene }
import ../offset { Offset }
import ../route { Route }
import ../words { say }
import ./drawing { Drawing }

const most_places = 9

pub view Triangles(route: Route) {
  live model = Model(route)
  offset = route.job.offset
  (exact, angle) = (unrounded(offset, route.elbow.angle), angle_text(route.elbow.angle))

  <section class="panel sheet across">
    <h2>{say(:across_run)}</h2>
    <Drawing scene={across_scene(@model)} camera={from_a} label={say(:across_run)} tallest={215.0}/>
    <dl>
      <Step
        name={say(:true_offset)}
        working="√({offset.sideways}² + {offset.vertical}²)"
        answer="{offset.true_offset()}"
      />
      if offset.sideways > 0 and offset.vertical > 0 {
        <Step
          name={say(:rotation)}
          working={roll_working(offset)}
          answer="{offset.roll().to_fixed(1)}°"
        />
      }
    </dl>
  </section>
  <section class="panel sheet along">
    <h2>{say(:along_run)}</h2>
    <Drawing
      scene={along_scene(@model)}
      camera={from_side}
      label={say(:along_run)}
      tallest={215.0}
    />
    <dl>
      <Step
        name={say(:travel)}
        working="{exact} ÷ sin {angle}°"
        answer="{route.middle.center_to_center}"
      />
      <Step name={say(:advance)} working="{exact} × cot {angle}°" answer="{route.advance}"/>
    </dl>
  </section>
}

view Step(name: Str, working: Str, answer: Str) {
  <div><dt>{name}</dt><dd dir="ltr">"{working} = " <b>{answer}</b></dd></div>
}

// With the true offset in whole millimeters, a calculator wouldn't get the page's answers. Two
// decimals are enough, unless an answer is nearly a half.
fn unrounded(offset: Offset, bend: Angle) -> Text {
  exact = F64(offset.sideways).hypot(F64(offset.vertical))
  for places in 2..most_places {
    shown = exact.to_fixed(places)
    if gives_answers(shown.to_float() else panic("that's no number"), offset, bend) {
      return shown.strip_suffix(".00") else shown
    }
  }

  exact.to_fixed(most_places)
}

fn gives_answers(shown: F64, offset: Offset, bend: Angle) -> Bool {
  rounds_to(shown, offset.true_offset())
    and rounds_to(shown * F64(trillion) / F64(sine(bend)), offset.travel(bend))
    and rounds_to(shown * F64(cosine(bend)) / F64(sine(bend)), offset.advance(bend))
}

// An exact half won't do, since it could be rounded either way.
fn rounds_to(number: F64, whole: Int) -> Bool { number.is_near(F64(whole), 0.499999) }

fn roll_working(offset: Offset) -> Text {
  from_vertical = "atan({offset.sideways} ÷ {offset.vertical})"
  if offset.is_down { "180° − {from_vertical}" } else { from_vertical }
}
