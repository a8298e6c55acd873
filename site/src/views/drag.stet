// Tells a finger that drags a slider from one that only taps it, or scrolls the page from it.
import browser

// A finger on the slider, and where in the window it landed.
data Finger { x: F64, y: F64, course: Course = :still }

// A finger that's heading `sideways` is `dragging` once the browser moves the thumb for it. A drag
// stays one, wherever it strays, unless the browser takes it over to scroll.
type Course = still | scrolling | sideways | dragging

// In pixels. A finger that's held still wanders by less than this.
const shortest_drag = 8.0

fn Finger.move_to(edit self, x: F64, y: F64) {
  if @course == :dragging { return }
  (level, upright) = ((x - @x).abs(), (y - @y).abs())
  @course = if max(level, upright) <= shortest_drag {
    :still
  } else if level > upright {
    :sideways
  } else {
    :scrolling
  }
}

// The browser moves a slider's thumb as soon as a finger lands, and may go on as the page scrolls.
pub helper drag_guard() {
  var finger: Finger? = none

  // Only touch events go on during a scroll. If they weren't passive, the slider could stop one.
  pub fn watch(slider: HTMLElement) {
    slider.on_touchstart(event => note_touch(event), passive: true)
    slider.on_touchend(event => note_touch(event), passive: true)
    slider.on_touchcancel(event => note_touch(event), passive: true)
    slider.on_pointermove(event => {
      if edit @finger is some(finger) { finger.move_to(event.client_x, event.client_y) }
    })

    slider.on_pointercancel(_ => if edit @finger is some(finger) { finger.course = :scrolling })
  }

  fn note_touch(event: TouchEvent) {
    @finger = event.target_touches.first().map(at => Finger { x: at.client_x, y: at.client_y })
  }

  // Call this when the thumb has moved. It returns false for a tap or a scroll, and true for a
  // drag, the mouse or a key.
  pub fn accept_move() -> Bool {
    if edit @finger is some(finger) {
      if finger.course is :still | :scrolling { return false }
      finger.course = :dragging
    }

    true
  }
}
