// How far to pan, so that some things show in the window and aren't under a panel. It's in pixels.
import page { Rect }
import ../scene/lens { Lens }

// A pan leaves this much space round what it shows, if there's room.
const margin = 12.0

// The view after the shortest pan that shows most of what's wanted. If no pan would show more than
// shows now, there's none.
pub fn showing(seen: Lens, wanted: [Rect], covers: [Rect]) -> Lens {
  window = Rect { x: 0.0, y: 0.0, width: seen.width, height: seen.height }
  roomy = wanted.map(box => grown(box, margin))
  best = pans_to_try(seen, wanted + roomy, window, covers).min_by(
    pan => (
      hidden(wanted, pan, window, covers),
      hidden(roomy, pan, window, covers),
      (pan.0.abs() + pan.1.abs()).round(),
    )
  ) else return seen

  if hidden(wanted, best, window, covers) >= hidden(wanted, (0.0, 0.0), window, covers) {
    return seen
  }

  seen.panned(best.0, best.1)
}

pub fn grown(box: Rect, by: F64) -> Rect {
  Rect { x: box.x - by, y: box.y - by, width: box.width + 2.0 * by, height: box.height + 2.0 * by }
}

// Each way, the best pan is none, or brings a box just inside the window or just past a cover, or
// else goes as far toward that as the view can.
fn pans_to_try(seen: Lens, boxes: [Rect], window: Rect, covers: [Rect]) -> List<(F64, F64)> {
  var across: List<F64> = [0.0], down: List<F64> = [0.0]
  for box in boxes {
    across.extend([-box.x, window.width - box.width - box.x])
    down.extend([-box.y, window.height - box.height - box.y])
    for cover in covers {
      across.extend([cover.x - box.width - box.x, cover.x + cover.width - box.x])
      down.extend([cover.y - box.height - box.y, cover.y + cover.height - box.y])
    }
  }

  across.flat_map(dx => down.map(dy => seen.possible_pan(dx, dy)))
}

// How much of the boxes a pan would leave outside the window, and how much under the covers. Each
// box counts for 1,000, however small it is.
fn hidden(boxes: [Rect], pan: (F64, F64), window: Rect, covers: [Rect]) -> (F64, F64) {
  moved = boxes.map(box => Rect { ..box, x: box.x + pan.0, y: box.y + pan.1 })
  (
    moved.sum(box => 1000.0 - thousandths_in(box, window)),
    moved.sum(box => covers.sum(cover => thousandths_in(box, cover))),
  )
}

fn thousandths_in(box: Rect, other: Rect) -> F64 {
  width = min(box.x + box.width, other.x + other.width) - max(box.x, other.x)
  height = min(box.y + box.height, other.y + other.height) - max(box.y, other.y)
  if width <= 0.0 or height <= 0.0 { return 0.0 }
  (1000.0 * width * height / (box.width * box.height)).round()
}
