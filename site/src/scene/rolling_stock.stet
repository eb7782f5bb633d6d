// The rolling stock and its loads. Each is drawn standing on its rails at (0, 0).
import shading { Vec2, sin, vec2 }
import ../rules/wagon { Good }
import ./paint
import ./shape { Pose, Shape, Sketch, block, disc, stroke }

const chassis: List<Shape> = [
  block(0, -3.5, 22, 1.6, paint.iron),
  block(0, -4.5, 18, 5, paint.rust).tapered(1.12),
  disc(-5.5, -2.8, 2.8, paint.iron),
  disc(5.5, -2.8, 2.8, paint.iron),
  disc(-5.5, -2.8, 1, paint.gravel),
  disc(5.5, -2.8, 1, paint.gravel),
]

const slates: List<Shape> = [block(0, 0, 18, 10, paint.slate * 0.45)] + List.filled_by(5, k => {
  color = if k % 2 == 0 { paint.pale_slate } else { paint.slate }
  block(F32(k) * 3.4 - 6.8, -0.5, 2.9, 10 + F32(k % 2), color).turned(0.08)
})

const logs: List<Shape> = [
  block(0, 0, 24, 4.4, paint.log * 0.6).rounded(2),
  block(-0.5, -4, 22, 4.4, paint.log).rounded(2),
  disc(10, -2.2, 2.1, paint.sawn),
  disc(8.6, -6.2, 2.1, paint.sawn),
]

const loaves: List<Shape> = [
  block(-4.4, -3.5, 8.4, 6, paint.crust).rounded(3),
  block(4.4, -3.5, 8.4, 6, paint.crust).rounded(3),
  block(0, 0, 16, 4.5, paint.linen).tapered(1.15),
]

// One load, standing at a pose.
fn draw_load(edit sketch: Sketch, pose: Pose, good: Good) {
  match good {
    :slate => sketch.place(pose, slates)
    :timber => sketch.place(pose, logs)
    :bread => sketch.place(pose, loaves)
  }
}

// Loads that are stacked in rows, from `corner` toward the right.
pub fn draw_stack(edit sketch: Sketch, corner: Vec2, good: Good, count: Int, per_row: Int) {
  for k in 0..count {
    draw_load(
      edit sketch,
      Pose { at: corner + vec2(F32(k % per_row) * 19, F32(k / per_row) * -9) },
      good,
    )
  }
}

pub fn draw_wagon(edit sketch: Sketch, pose: Pose, cargo: Good?) {
  if cargo is some(good) {
    draw_load(edit sketch, Pose { ..pose, at: pose.at + vec2(0, -9).rotate(pose.axis) }, good)
  }

  sketch.place(pose, chassis)
}

// A ballast tank is fixed to each end of an incline's rope, so that their own weights cancel.
// `fullness` runs from 0 to 1.
pub fn draw_tank(edit sketch: Sketch, pose: Pose, fullness: F32) {
  sketch.place(pose, [
    block(0, -3, 14, 13, paint.linen).rounded(4),
    block(0, -4.5, 11, 10, paint.water * 0.1).rounded(3),
    block(0, -15.5, 4, 2.5, paint.linen),
    disc(-4, -2.2, 2.2, paint.iron),
    disc(4, -2.2, 2.2, paint.iron),
  ])

  if fullness > 0 {
    sketch.place(pose, [
      block(0, -4.5, 11, 10 * fullness, paint.water).rounded(1).finished(:glowing),
    ])
  }
}

// Ballast gushing out, as `age` goes from 0 to 1.
pub fn draw_splash(edit sketch: Sketch, at: Vec2, age: F32) {
  if age == 0 { return }
  for k in 0..12 {
    flight = age * (0.6 + shading.random(k) * 0.6)
    drop = at + vec2((F32(k) - 5.5) * 5 * flight, flight * (flight * 60 - 25))
    sketch.add(disc(drop.x, drop.y, 2.4, paint.water).faded(1 - age * age).finished(:glowing))
  }
}

// `walked` is how far it has come, which swings its legs.
pub fn draw_pony(edit sketch: Sketch, pose: Pose, walked: F32) {
  (swing, coat) = (sin(walked / 4) * 2.6, paint.wood * 0.8)
  sketch.place(pose, [
    stroke(vec2(-14, -6), vec2(3, -11), 0.8, paint.iron),
    stroke(vec2(-5, -9), vec2(-5 + swing, 0), 1.7, paint.iron),
    stroke(vec2(4, -9), vec2(4 - swing, 0), 1.7, paint.iron),
    stroke(vec2(-5, -9), vec2(-5 - swing, 0), 1.8, coat),
    stroke(vec2(4, -9), vec2(4 + swing, 0), 1.8, coat),
    stroke(vec2(-7, -12), vec2(-10, -5), 1.8, paint.linen),
    block(-0.5, -6.5, 15, 7, coat).rounded(3.4),
    stroke(vec2(4, -11), vec2(8.5, -17.5), 4.2, coat),
    stroke(vec2(7.5, -18), vec2(13, -14.5), 3.2, coat).rounded(1.4),
    stroke(vec2(2.5, -13.5), vec2(7, -19.5), 1.5, paint.linen),
  ])
}
