// The part of the world that the window shows. The world is measured in feet, with y running down
// and the sea at y = 0. The window is measured in CSS pixels.
import shading { Camera2d, Vec2, vec2 }
import extra/gestures { Motion }
import extra/zoomable/zoom { Extent, Zoom }
import ../rules/survey { Spot, column_feet, level_feet }

pub const most_zoom = 6.0
const quay_feet = 24

// What's in view when it's zoomed all the way out.
const whole = Camera2d { top_left: vec2(-40, -850), size: vec2(1640, 1000) }

// The middle of a spot's ledge, at the height of the rails.
pub fn place_of(spot: Spot) -> Vec2 {
  vec2(F32(spot.column * column_feet), -F32(quay_feet + spot.level * level_feet))
}

// The spot on the grid that's nearest to a place, though it may be off the mountain.
pub fn spot_near(at: Vec2) -> Spot {
  Spot {
    column: (at.x / F32(column_feet)).round().to_int_clamped(0, 60),
    level: ((-at.y - F32(quay_feet)) / F32(level_feet)).round().to_int_clamped(0, 8),
  }
}

pub data Lens { width: F64, height: F64, zoom: Zoom }

// The whole mountain would be tiny on an upright phone, so that starts close to the first lines.
pub fn Lens.opening(size: (Int, Int)) -> Lens {
  (width, height) = (F64(max(size.0, 1)), F64(max(size.1, 1)))
  Lens { width, height, zoom: if width < height * 0.7 { Zoom(2.1, 0.41, 0.5) } else { Zoom() } }
}

fn Lens.extents(self) -> (Extent, Extent) {
  fit = min(@width / whole.size.x, @height / whole.size.y)
  (Extent(@width, whole.size.x * fit), Extent(@height, whole.size.y * fit))
}

pub fn Lens.follow(edit self, motion: Motion) {
  (across, down) = @extents()
  @zoom.follow(motion, across, down, most_zoom)
}

// The view once the picture has been moved by so many pixels, or as far as it will go.
pub fn Lens.panned(take self, dx: F64, dy: F64) -> Lens {
  @follow(Motion { x: @width / 2.0, y: @height / 2.0, dx, dy })
  self
}

// How far that would really move it.
pub fn Lens.possible_pan(self, dx: F64, dy: F64) -> (F64, F64) {
  @panned(dx, dy).to_window(@to_world(0.0, 0.0))
}

pub fn Lens.to_world(self, x: F64, y: F64) -> Vec2 {
  (across, down) = @extents()
  share = vec2(
    F32(zoom.point_at(x, @zoom.x, @zoom.scale, across)),
    F32(zoom.point_at(y, @zoom.y, @zoom.scale, down)),
  )
  whole.top_left + share * whole.size
}

pub fn Lens.camera(self) -> Camera2d {
  top_left = @to_world(0.0, 0.0)
  Camera2d { top_left, size: @to_world(@width, @height) - top_left }
}

pub fn Lens.feet_per_pixel(self) -> F32 { @camera().size.x / F32(@width) }

pub fn Lens.to_window(self, at: Vec2) -> (F64, F64) {
  camera = @camera()
  share = (at - camera.top_left) / camera.size
  (share.x * @width, share.y * @height)
}
