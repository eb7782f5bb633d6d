// The surveyor's chalk marks, which are drawn over the picture.
import shading { Rgb, Vec2, srgb }
import ../rules/survey { Route, Spot }
import ./lens { place_of }
import ./paint
import ./shape { Sketch, block, disc, stroke }
import ./track { Track, far_road }
import ./works { ledge_reach }

pub const chalk = srgb(0xfff3c4)
pub const allowed = srgb(0x7dffa8)
pub const refused = srgb(0xff5a48)

fn middle_of(spot: Spot) -> Vec2 { place_of(spot) + far_road / 2 }

pub fn ledge(edit sketch: Sketch, spot: Spot, color: Rgb) {
  at = middle_of(spot)
  sketch.add(
    block(at.x, at.y + 11, 2 * ledge_reach + 8, 22, color)
      .rounded(11)
      .faded(0.22)
      .finished(:glowing)
  )
  peg(edit sketch, spot, 6, color)
}

pub fn peg(edit sketch: Sketch, spot: Spot, radius: F32, color: Rgb) {
  at = middle_of(spot)
  sketch.add(disc(at.x, at.y, radius + 1.2, paint.iron).faded(0.6).finished(:glowing))
  sketch.add(disc(at.x, at.y, radius, color).finished(:glowing))
}

pub fn line(edit sketch: Sketch, from: Spot, to: Spot, color: Rgb) {
  sketch.add(stroke(middle_of(from), middle_of(to), 6, color).finished(:glowing))
}

// Dashes along both sides of a line, which leave its wagons in plain view.
pub fn outline(edit sketch: Sketch, route: Route) {
  track = Track.of(route)
  dashes = (track.length() / 16).to_int_clamped(1, 100)
  for k in 1..dashes {
    pose = track.pose(track.length() * F32(k) / F32(dashes), false)
    sketch.place(pose, [F32(-28), 16].map(y => block(0, y, 9, 2, chalk).finished(:glowing)))
  }
}
