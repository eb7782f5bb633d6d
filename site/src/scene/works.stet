// The civil engineering: ledges, embankments, rails and drum houses.
import shading { Vec2, black, direction, vec2 }
import ./paint
import ./shape { Lamp, Pose, Sketch, block, disc, stroke }
import ./track { Track, far_road }

pub const ledge_reach: F32 = 84

// A shelf with two sidings, on a retaining wall.
pub fn draw_ledge(edit sketch: Sketch, at: Vec2) {
  width = 2 * ledge_reach
  sketch.place(Pose { at }, [
    block(4, 34, width, 30, black).rounded(15).faded(0.4).finished(:soft),
    block(0, 17, width - 34, 15, paint.stone).tapered(width / (width - 34)).finished(:masonry),
    block(0, 3, width, 15, paint.gravel).rounded(2),
  ])

  draw_rails(edit sketch, at - vec2(ledge_reach - 4, 0), at + vec2(ledge_reach - 4, 0))
}

pub fn draw_embankment(edit sketch: Sketch, track: Track) {
  (shadow, wall, bed) = (vec2(5, 15), vec2(0, 5), far_road / 2)
  sketch.add(stroke(track.head + shadow, track.foot + shadow, 24, black).faded(0.4).finished(:soft))
  sketch.add(stroke(track.head + wall, track.foot + wall, 12, paint.stone).finished(:masonry))
  sketch.add(stroke(track.head + bed, track.foot + bed, 14, paint.gravel))
  draw_rails(edit sketch, track.head, track.foot)
}

pub fn draw_rails(edit sketch: Sketch, from: Vec2, to: Vec2) {
  sleepers = ((to - from).length() / 9).to_int_clamped(1, 100)
  for road in [far_road, Vec2.zero()] {
    for k in 0..sleepers {
      at = from.mix(to, (F32(k) + 0.5) / F32(sleepers)) + road
      sketch.add(block(at.x, at.y + 2.2, 2.4, 3.4, paint.wood))
    }

    sketch.add(stroke(from + road, to + road, 1.2, paint.iron))
  }
}

const drum_radius: F32 = 8

// The middle of the drum that the rope is wound on.
pub fn drum_of(track: Track) -> Vec2 { track.head + vec2(track.heading() * -4, -25) }

// `paid_out` is how far the rope has run, which turns the drum. The brakeman leans on his lever
// while it's running.
pub fn draw_drum_house(edit sketch: Sketch, track: Track, paid_out: F32, is_braking: Bool) {
  drum = drum_of(track)
  pose = Pose { at: drum, facing: track.heading() }
  spoke = direction(paid_out / drum_radius / 2) * (drum_radius - 1)
  lever = if is_braking { vec2(-25, 3) } else { vec2(-21, -3) }
  sketch.place(pose, [
    block(0, 14, 30, 27, paint.iron),
    block(-13, 15, 7, 28, paint.stone * 1.5).finished(:masonry),
    block(13, 15, 7, 28, paint.stone * 1.5).finished(:masonry),
    block(0, -12, 40, 10, paint.roof).tapered(0.55),
    disc(0, 0, drum_radius, paint.sawn),
    disc(0, 0, drum_radius - 1.8, paint.wood),
    stroke(-spoke, spoke, 1.6, paint.sawn),
    stroke(-spoke.perpendicular(), spoke.perpendicular(), 1.6, paint.sawn),
    stroke(vec2(-15, 12), lever, 1.2, paint.rust),
  ])

  draw_person(edit sketch, Pose { ..pose, at: drum + vec2(-27 * pose.facing, 14) }, paint.linen)
  sketch.lamps.push(Lamp { at: drum + vec2(0, 4), reach: 75 })
}

pub fn draw_person(edit sketch: Sketch, pose: Pose, shirt: shading.Rgb) {
  sketch.place(pose, [
    block(0, 0, 3.4, 5.5, paint.iron),
    block(0, -5, 4.4, 6, shirt).rounded(1.5),
    disc(0.3, -12.6, 2, paint.skin),
    block(0.7, -13.4, 5, 1.7, paint.iron).rounded(0.8),
  ])
}
