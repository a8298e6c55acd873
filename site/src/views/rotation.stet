import ../offset { Offset }
import ../state
import ../summary { tape_mark, way }
import ../words { say, say_parts }

pub view Rotation(offset: Offset) {
  <section class="panel rotation">
    <h2>{say(:rotate)}</h2>
    <div class="reading">
      <Dial offset={offset}/>
      <div>
        <p class="turn"><b dir="ltr">"{offset.roll().to_fixed(1)}°"</b> " {way(offset)}"</p>
        <p class="hint">{say(:rotate_hint)}</p>
      </div>
    </div>
    <div class="tape">
      <p class="mark">
        if state.diameter is some(diameter) {
          for i, part in say_parts(:mark(tape_mark(offset, diameter))) key i {
            if part.tag == "b" { <b>{part.text}</b> } else { {part.text} }
          }
        } else {
          {say(:mark_hint)}
        }
      </p>
      // The printout doesn't have the diameter's field.
      if state.diameter is some(diameter) {
        <p class="hint diameter">{say(:diameter_is(diameter))}</p>
      }
    </div>
    if state.diameter is some(diameter) {
      <p class="hint miss">{say(:mark_miss(offset.miss_per_millimeter(diameter)))}</p>
    }
  </section>
}

// The first elbow as it's seen from A, on a protractor.
view Dial(offset: Offset) {
  turn = if offset.is_left { -offset.roll() } else { offset.roll() }
  (x, y) = (62.0 * turn.to_radians().sin(), -62.0 * turn.to_radians().cos())

  <svg
    class="dial"
    viewBox="-72 -72 144 144"
    role="img"
    aria-label={say(:dial(offset.roll().to_fixed(1), way(offset)))}
  >
    <circle class="face" r="70"/>
    <path
      class="swept"
      d="M0 0V-62A62 62 0 0 {if offset.is_left { 0 } else { 1 }} {x.to_fixed(1)} {y.to_fixed(1)}Z"
    />
    for degrees in 0..360 by 10 {
      <line
        class="tick"
        y1="-70"
        y2={if degrees % 90 == 0 { -59 } else { -65 }}
        transform="rotate({degrees})"
      />
    }
    <rect class="ghost-arm" x="-12" y="-48" width="24" height="48" rx="3"/>
    <g class="arm" transform="rotate({turn.to_fixed(1)})">
      <line class="pointer" y2="-70"/>
      <rect x="-12" y="-40" width="24" height="40"/>
      <rect x="-15" y="-50" width="30" height="16" rx="3"/>
    </g>
    <circle class="hub" r="17"/>
    <circle class="bore" r="10"/>
  </svg>
}
