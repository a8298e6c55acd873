// Slides the offset along the run, and shows where the obstacles don't let it go.
import browser
import ../route { Route }
import ../state
import ../stretch { Stretch }
import ../summary { listed }
import ../words { say }
import ./drag { drag_guard }

pub view Slider(route: Route) {
  live guard = drag_guard()
  live is_stuck = route.shortest_straight() == route.longest_straight()
  live blocked = route.places.blocked()
  live is_centered = state.choice.first_cut is none and state.choice.offcut.length.is_empty()

  // This disables its own button, so the focus has to move. A slider that's stuck can't take it.
  fn center() {
    state.slide(none)
    Window.focus(if @is_stuck { "slide-controls" } else { "slide" })
  }

  // One step into a blocked stretch would only be moved back, so an arrow key goes to its far side.
  fn jump(event: KeyEvent) {
    if event.alt or event.ctrl or event.meta { return }
    next = match event.key {
      "ArrowRight" | "ArrowUp" => route.places.clear_from(route.first.cut + 1)
      "ArrowLeft" | "ArrowDown" => route.places.clear_back_from(route.first.cut - 1)
      else => return
    }

    event.prevent_default()
    if next is some(cut) { state.slide(cut) }
  }

  <div id="slide-controls" class="slider screen-only" tabindex="-1">
    <label for="slide">{say(:slide)}</label>
    <button class="small ghost" disabled={@is_centered} on.click={center()}>
      {say(:center_it)}
    </button>
    <Blocked
      stretches={@blocked}
      shortest={route.shortest_straight()}
      longest={route.longest_straight()}
    />
    <input
      id="slide"
      type="range"
      dir="ltr"
      aria-describedby="blocked-cuts"
      min={route.shortest_straight()}
      max={route.longest_straight()}
      disabled={@is_stuck}
      value={route.first.cut}
      on.mount={@guard.watch(element)}
      on.input={if @guard.accept_move() { state.slide(value) }}
      on.keydown={jump(event)}
    />
    <p id="blocked-cuts" class="hint">
      if not @blocked.is_empty() { {say(:blocked_cuts(listed(@blocked.map(stretch_text))))} }
    </p>
  </div>
}

// It lies behind the slider's track.
view Blocked(stretches: [Stretch], shortest: Int, longest: Int) {
  <svg
    class="blocked"
    viewBox="{shortest} 0 {max(longest - shortest, 1)} 1"
    preserveAspectRatio="none"
    aria-hidden="true"
  >
    for stretch in stretches key stretch.from {
      // It reaches to the clear place on either side, so that one blocked place has a width.
      (from, to) = (max(stretch.from - 1, shortest), min(stretch.to + 1, longest))
      <rect x={from} width={to - from} height="1"/>
    }
  </svg>
}

fn stretch_text(stretch: Stretch) -> Text {
  if stretch.from == stretch.to {
    "{stretch.from}"
  } else {
    say(:from_to(stretch.from, stretch.to))
  }
}
