// A dialog is gone by the time that a second tap on its button lands, so that would press whatever
// was behind. Stet drops such a click only if it's quick and very near the first, and a slider or a
// field needs no click.
import browser
import page { Rect }

// In milliseconds, from the end of one tap to the start of the next.
const longest_gap = 500.0

// In pixels. A tap that's this far off a button may still be meant for it.
const margin = 16.0

// Places are on the screen, since the window can shift as a phone's keyboard closes.
data Tap { button: Rect, time: F64 }

// It goes around the whole page, and so covers every dialog and all that can be behind one.
pub view DoubleTapGuard(children: view(), ...div) {
  var first_tap: Tap? = none
  var is_second_tap = false

  // A press is judged as it begins, since she may hold it for any time. Preventing that keeps it
  // from moving the focus or a slider.
  fn judge(event: PointerEvent) {
    @is_second_tap = @first_tap is some(first) and first.is_repeated_by(event)
    if @is_second_tap { event.prevent_default() } else { @first_tap = none }
  }

  // These hear the rest of the press before any control does. A key's click has no count.
  fn listen() {
    window.on_pointerdown(_ => @is_second_tap = false, capture: true)
    window.on_pointermove(event => if @is_second_tap { ignore(event) }, capture: true)
    window.on_click(
      event => if @is_second_tap and event.detail > 0 { ignore(event) },
      capture: true,
    )
  }

  <div
    on.mount={listen()}
    on.pointerdown={judge(event)}
    on.pointerup={if tap_in_dialog(event) is some(tap) { @first_tap = tap }}
    ...
  >
    children()
  </div>
}

fn tap_in_dialog(event: PointerEvent) -> Tap? {
  press = details_of(event)
  box = (try press.target_element?.closest("dialog button")).get_bounding_client_rect()
  button = Rect {
    x: box.x + press.screen_x - press.client_x,
    y: box.y + press.screen_y - press.client_y,
    width: box.width,
    height: box.height,
  }

  Tap { button, time: event.time_stamp }
}

// While the dialog stays open, its buttons take every tap.
fn Tap.is_repeated_by(self, event: PointerEvent) -> Bool {
  press = details_of(event)
  event.time_stamp - @time < longest_gap
    and -margin <= press.screen_x - @button.x <= @button.width + margin
    and -margin <= press.screen_y - @button.y <= @button.height + margin
    and press.target_element?.closest("dialog") is none
}

fn details_of(event: PointerEvent) -> MouseEvent {
  browser.event_of(event.handle)?.as<MouseEvent>() else panic("the pointer's event is over")
}

fn ignore(event: MouseEvent) {
  event.prevent_default()
  event.stop_propagation()
}
