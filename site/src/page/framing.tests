import extra/zoomable/zoom { Zoom }

fn is_clear(box: Rect, covers: [Rect]) -> Bool {
  0.0 <= box.x <= 820.0 - box.width
    and 0.0 <= box.y <= 500.0 - box.height
    and not covers.any(cover => cover.overlaps(box))
}

// Where a box that's pinned to the mountain has gone, once the view has moved.
fn carried(box: Rect, was: Lens, now: Lens) -> Rect {
  (x, y) = now.to_window(was.to_world(box.x, box.y))
  Rect { ..box, x, y }
}

type Corners = List<(u8, u8)> where it.size <= 3

test "a box is shown if any pan would show it, and the view holds still if it shows already" (
  at: (u8, u8),
  middle: (u8, u8),
  corners: Corners,
) {
  opening = Lens { width: 820.0, height: 500.0, zoom: Zoom(2.0) }
  was = opening.panned(F64(middle.0) * 3.0 - 400.0, F64(middle.1) * 2.0 - 250.0)
  box = Rect { x: F64(at.0) * 6.0 - 400.0, y: F64(at.1) * 4.0 - 250.0, width: 120.0, height: 24.0 }
  covers =
    corners.map(((x, y)) => Rect { x: F64(x) * 3.0, y: F64(y) * 2.0, width: 310.0, height: 200.0 })

  now = showing(was, [box], covers)
  expect now.zoom.scale == 2.0
  expect now == was or not is_clear(box, covers)
  if is_clear(grown(carried(box, was, now), -0.1), covers) { return }
  for dx in -820..=820 by 20 {
    for dy in -500..=500 by 20 {
      expect not is_clear(carried(box, was, was.panned(F64(dx), F64(dy))), covers)
    }
  }
}
