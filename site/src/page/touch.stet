// Watches the fingers all over the page, so that one only presses what it landed on, and two press
// nothing.
import browser
import ./new_line

// The control that the latest pointer landed on, or else the element. It's none for a mouse.
var landed_on: browser.Element? = none

// Whether a second finger has landed anywhere on the page, since this touch began.
pub var has_second_finger = false

// These listeners hear each event before any control does.
pub fn watch(whole_page: HTMLElement) {
  whole_page.on_pointerdown(event => land(event), capture: true)
  whole_page.on_mousedown(event => stop_if_stray(event), capture: true)
  whole_page.on_click(event => stop_if_stray(event), capture: true)
}

fn land(event: browser.PointerEvent) {
  @has_second_finger = event.pointer_type == "touch" and not event.is_primary
  if @has_second_finger { new_line.drop() }

  @landed_on = none
  if event.pointer_type == "mouse" { return }
  target = event.target_element else return
  @landed_on = target.closest("button, label, summary") else target
}

// After a tap, a browser pretends that a mouse has clicked whatever is there by then, such as the
// panel that the tap has opened. A click that a key makes has a `detail` of 0.
fn stop_if_stray(event: MouseEvent) {
  touched = @landed_on else return
  if event.detail == 0 { return }
  if touched.contains(event.target_element) and not @has_second_finger { return }
  event.prevent_default()
  event.stop_propagation()
}
