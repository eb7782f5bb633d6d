// What the keys do while the mountain has the focus. The arrows pan the view, or move the end of a
// line that's being drawn, which the view then follows. The shortcuts are in help.stet.
import extra/gestures
import ../rules/survey { Spot }
import ./landmarks
import ./new_line
import ./pointer
import ./viewport

// A pointer that's still down is forgotten, so that lifting it doesn't build this line.
pub fn begin_line(from: Spot) {
  pointer.forget_presses()
  new_line.begin(from)
  Window.focus("mountain")
  show_end(from)
}

table nudge_for(key: Str) -> (Int, Int)? {
  "ArrowLeft"  => (-1, 0)
  "ArrowRight" => (1, 0)
  "ArrowUp"    => (0, 1)
  "ArrowDown"  => (0, -1)
  else         => none
}

pub fn steer(event: KeyEvent) {
  if new_line.draft is not none and nudge_for(event.key) is some((columns, levels)) {
    new_line.nudge(columns, levels)
  } else if event.key == "Enter" and not event.repeat {
    new_line.build()
  } else if gestures.key(event, viewport.lens.width, viewport.lens.height) is some(motion) {
    viewport.follow(motion)
  } else {
    return
  }

  if new_line.draft is some(drawn) { show_end(drawn.to) }
}

fn show_end(end: Spot) { viewport.pan_clear_of_panels(end, ".{landmarks.verdict}") }
