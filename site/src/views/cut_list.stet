import browser
import ../angle { angle_text }
import ../route { Route }
import ../state
import ../stretch { Stretch }
import ../summary { listed, names }
import ../words { say }
import ./obstacle_list { LostObstacles }
import ./offcut_field { OffcutField }

pub view CutList(route: Route) {
  (socket, end_socket) = (route.elbow.socket, route.job.end_socket)
  longest = max(route.middle.cut, route.longest_straight())

  <section class="panel cut-list">
    <header>
      <h2>{say(:cut_list)}</h2>
      <span class="badge primary">{say(:for_elbows(angle_text(route.elbow.angle)))}</span>
      // She may have two elbows of this angle.
      <span class="hint sizes">{say(:elbow_sizes(socket, route.elbow.center_to_mouth))}</span>
    </header>
    <LostObstacles/>
    if state.choice.elbow is some(wanted) and wanted != route.elbow {
      <p class="alert warning" role="status">{say(:fell_back(angle_text(wanted.angle)))}</p>
    }
    <ol>
      <Cut
        number={1}
        name={say(:first_piece)}
        length={route.first.cut}
        is_offcut={route.is_offcut(:first)}
      >
        <Bar length={route.first.cut} start={end_socket} end={socket} longest={longest}/>
      </Cut>
      <Cut number={2} name={say(:middle_piece)} length={route.middle.cut}>
        <Bar length={route.middle.cut} start={socket} end={socket} longest={longest}/>
      </Cut>
      <Cut
        number={3}
        name={say(:last_piece)}
        length={route.last.cut}
        is_offcut={route.is_offcut(:last)}
      >
        <Bar length={route.last.cut} start={socket} end={end_socket} longest={longest}/>
      </Cut>
    </ol>
    <p class="hint total">{say(:total(route.total_cut()))}</p>
    <Slider route={route}/>
    <OffcutField route={route}/>
    // It's below the controls, which would otherwise jump from under her finger as this appears.
    <p class="moved" role="status">{moved_text(route)}</p>
  </section>
}

fn moved_text(route: Route) -> Text {
  shift = route.first.cut - route.aim
  if shift == 0 { return "" }
  hit = names(route.places.hit_at(route.aim))
  say(if shift < 0 { :moved_toward_a(-shift, hit) } else { :moved_toward_b(shift, hit) })
}

view Cut(number: Int, name: Str, length: Int, is_offcut: Bool = false, children: view()) {
  <li>
    <span class="piece-number">"{number}"</span>
    <span class="name">{name} children()</span>
    <span class="length"><b>"{length}"</b> " {say(:mm)}"</span>
    if is_offcut {
      <span class="badge primary offcut-mark">{say(:no_cut_needed)}</span>
    }
  </li>
}

// A piece to scale, with the ends that go into sockets in a darker color.
view Bar(length: Int, start: Int, end: Int, longest: Int) {
  <svg class="bar" viewBox="0 0 {longest} 1" preserveAspectRatio="none" aria-hidden="true">
    <rect width={length} height="1"/>
    <rect class="socket" width={start} height="1"/>
    <rect class="socket" x={length - end} width={end} height="1"/>
  </svg>
}

// A finger on the slider, and where in the window it landed.
data Finger { x: F64, y: F64, course: Course = :elsewhere }

// A tap or a scroll never gets to `dragging`. A drag stays one, wherever it strays.
type Course = elsewhere | sideways | dragging

// In pixels. A finger that's held still wanders by less than this.
const shortest_drag = 8.0

fn Finger.move_to(edit self, x: F64, y: F64) {
  if @course == :dragging { return }
  is_sideways = (x - @x).abs() > max((y - @y).abs(), shortest_drag)
  @course = if is_sideways { :sideways } else { :elsewhere }
}

view Slider(route: Route) {
  var finger: Finger? = none
  live is_stuck = route.shortest_straight() == route.longest_straight()
  live blocked = route.places.blocked()
  live is_centered = state.choice.first_cut is none and state.choice.offcut.length.is_empty()

  // This disables its own button, so the focus has to move. A slider that's stuck can't take it.
  fn center() {
    state.slide(none)
    Window.focus(if @is_stuck { "slide-controls" } else { "slide" })
  }

  // The browser moves the thumb as soon as a finger lands, and may go on as the page scrolls.
  fn slide(first_cut: Int) {
    if edit @finger is some(finger) {
      if finger.course == :elsewhere { return }
      finger.course = :dragging
    }

    state.slide(first_cut)
  }

  // Only touch events go on during a scroll. If they weren't passive, the slider could stop one.
  fn watch_touches(slider: HTMLElement) {
    slider.on_touchstart(event => note_touch(event), passive: true)
    slider.on_touchend(event => note_touch(event), passive: true)
    slider.on_touchcancel(event => note_touch(event), passive: true)
  }

  fn note_touch(event: TouchEvent) {
    @finger = event.target_touches.first().map(at => Finger { x: at.client_x, y: at.client_y })
  }

  <div id="slide-controls" class="slider screen-only" tabindex="-1">
    <label for="slide">{say(:slide)}</label>
    <button class="small ghost" disabled={@is_centered} on.click={center()}>
      {say(:center_it)}
    </button>
    <Blocked
      stretches={@blocked}
      shortest={route.shortest_straight()}
      longest={route.longest_straight()}
    />
    <input
      id="slide"
      type="range"
      dir="ltr"
      aria-describedby="blocked-cuts"
      min={route.shortest_straight()}
      max={route.longest_straight()}
      disabled={@is_stuck}
      value={route.first.cut}
      on.input={slide(value)}
      on.keydown={jump(event)}
      on.mount={watch_touches(element)}
      on.pointermove={
        if edit @finger is some(finger) { finger.move_to(event.client_x, event.client_y) }
      }
      on.pointercancel={if edit @finger is some(finger) { finger.course = :elsewhere }}
    />
    <p id="blocked-cuts" class="hint">
      if not @blocked.is_empty() { {say(:blocked_cuts(listed(@blocked.map(stretch_text))))} }
    </p>
  </div>
}

// One step into a blocked stretch would only be moved back, so an arrow key goes to its far side.
fn jump(event: KeyEvent) {
  route = state.route else return
  if event.alt or event.ctrl or event.meta { return }
  next = match event.key {
    "ArrowRight" | "ArrowUp" => route.places.clear_from(route.first.cut + 1)
    "ArrowLeft" | "ArrowDown" => route.places.clear_back_from(route.first.cut - 1)
    else => return
  }

  event.prevent_default()
  if next is some(cut) { state.slide(cut) }
}

// It lies behind the slider's track.
view Blocked(stretches: [Stretch], shortest: Int, longest: Int) {
  <svg
    class="blocked"
    viewBox="{shortest} 0 {max(longest - shortest, 1)} 1"
    preserveAspectRatio="none"
    aria-hidden="true"
  >
    for stretch in stretches key stretch.from {
      // It reaches to the clear place on either side, so that one blocked place has a width.
      (from, to) = (max(stretch.from - 1, shortest), min(stretch.to + 1, longest))
      <rect x={from} width={to - from} height="1"/>
    }
  </svg>
}

fn stretch_text(stretch: Stretch) -> Text {
  if stretch.from == stretch.to {
    "{stretch.from}"
  } else {
    say(:from_to(stretch.from, stretch.to))
  }
}
