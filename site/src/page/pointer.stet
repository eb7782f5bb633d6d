// What the pointer does on the mountain. A drag pans the view, and a pinch or the wheel zooms it.
import extra/gestures { Motion, Pointers }
import ../scene/lens { Lens }

pub var lens = Lens {}

var pointers = Pointers()

pub fn resize(width: F64, height: F64) {
  if (width, height) != (@lens.width, @lens.height) { @lens = Lens { ..@lens, width, height } }
}

pub fn press(event: PointerEvent) {
  if event.button == 0 { @pointers.press(event) }
}

pub fn move(event: PointerEvent) {
  if @pointers.move(event) is some(motion) { @lens.follow(motion) }
}

pub fn lift(event: PointerEvent) { @pointers.lift(event) }

pub fn cancel(event: PointerEvent) { @pointers.cancel(event) }

pub fn turn_wheel(event: PointerEvent) {
  event.prevent_default()
  @lens.follow(gestures.wheel(event, always_zooms: true))
}

pub fn steer(event: KeyEvent) {
  if gestures.key(event, @lens.width, @lens.height) is some(motion) { @lens.follow(motion) }
}

pub fn zoom_by(scale: F64) {
  @lens.follow(Motion { x: @lens.width / 2.0, y: @lens.height / 2.0, scale })
}
