// The villages. Their chimneys smoke and their windows are lit for as long as they have bread.
import shading { Rgb, Vec2, fract, sin, srgb, vec2 }
import ../game/village { Village, most_houses }
import ../rules/station { Loads }
import ./lens { place_of }
import ./paint
import ./rolling_stock
import ./shape { Lamp, Pose, Sketch, block, disc, stroke }
import ./sky { Sky }

// Where each house goes, in the order that they're built. The middle is left for a drum house.
const plots: [Vec2; most_houses] = [
  vec2(-50, -12),
  vec2(50, -12),
  vec2(-32, -40),
  vec2(32, -40),
  vec2(-76, -12),
  vec2(76, -12),
  vec2(-58, -40),
  vec2(58, -40),
]

pub const limewashes: [Rgb; 4] = [paint.linen, srgb(0xf2d79b), srgb(0xefc0b0), srgb(0xc6dde4)]

pub fn draw(edit sketch: Sketch, village: Village, stock: Loads, sky: Sky) {
  at = place_of(village.hamlet.spot)
  sketch.add(block(at.x, at.y - 10, 150, 30, paint.stone).tapered(0.96).finished(:masonry))
  draw_chapel(edit sketch, at + vec2(0, -40))
  if village.beams > 0 { draw_frame(edit sketch, at + plots[village.houses]) }
  for k in reverse 0..village.houses {
    wall = limewashes[(k + k / 4 + Int(village.hamlet)) % 4]
    draw_house(edit sketch, at + plots[k], wall, village.is_fed(), sky)
  }

  rolling_stock.draw_stack(edit sketch, at + vec2(-28, -11), :timber, stock.timber, 1)
  rolling_stock.draw_stack(edit sketch, at + vec2(28, -11), :bread, stock.bread, 1)
}

pub fn draw_house(edit sketch: Sketch, at: Vec2, wall: Rgb, has_fire: Bool, sky: Sky) {
  glow = if has_fire { sky.night } else { 0 }
  pane = (paint.iron * sky.light).mix(paint.lamplight * 1.3, glow)
  sketch.place(Pose { at }, [
    block(0, 0, 24, 16, wall),
    block(7.5, -20, 4, 8, paint.stone),
    block(0, -15, 27, 9, paint.roof).tapered(0.72),
    block(0, 0, 4.6, 10, paint.rust * 0.6),
    block(-7, -5, 4.4, 5.4, pane).finished(:glowing),
    block(7, -5, 4.4, 5.4, pane).finished(:glowing),
  ])

  if not has_fire { return }
  draw_smoke(edit sketch, at + vec2(7.5, -29), sky.time)
  sketch.lamps.push(Lamp { at: at + vec2(0, -6), reach: 38 })
}

fn draw_smoke(edit sketch: Sketch, chimney: Vec2, time: F32) {
  for k in 0..5 {
    age = fract(time * 0.2 + F32(k) / 5 + chimney.x * 0.37)
    at = chimney + vec2(age * age * 22 + sin(age * 7 + chimney.x) * 2, age * -30)
    sketch.add(disc(at.x, at.y, 2.5 + age * 7, paint.linen).faded((1 - age) * 0.55).finished(:soft))
  }
}

// The next house, for which the first timber has come.
fn draw_frame(edit sketch: Sketch, at: Vec2) {
  corners = [
    vec2(-11, 0), vec2(-11, -15), vec2(0, -24), vec2(11, -15), vec2(11, 0), vec2(-11, -15),
    vec2(11, -15),
  ]
  for k in 1..corners.size {
    sketch.add(stroke(at + corners[k - 1], at + corners[k], 1.6, paint.sawn))
  }
}

fn draw_chapel(edit sketch: Sketch, at: Vec2) {
  sketch.place(Pose { at }, [
    block(0, -23, 34, 15, paint.roof).tapered(0.02),
    block(0, -23, 27, 11, paint.gravel).tapered(0.02),
    block(0, 0, 27, 23.5, paint.gravel),
    block(-8, -7, 4, 12, paint.iron).rounded(2),
    block(8, -7, 4, 12, paint.iron).rounded(2),
    block(0, 0, 6, 12, paint.wood),
    disc(0, -25, 2, paint.iron),
  ])
}
