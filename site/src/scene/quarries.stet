// The slate quarries: benches cut in the rock, tips of waste, and the rockmen at work.
import shading { Rgb, Vec2, abs, floor, fract, noise, sin, smoothstep, srgb, vec2 }
import ../game/places { Gallery }
import ../game/village { Quarry }
import ./lens { place_of }
import ./paint
import ./rolling_stock
import ./shape { Lamp, Pose, Sketch, block, disc, stroke }
import ./sky { Sky }
import ./works

const bench_height: F32 = 21
const rock = srgb(0x5e5f74)
const waste = srgb(0x83848f)

const floors: List<Vec2> = Gallery.all.map(gallery => place_of(gallery.spot) + vec2(0, -10))

// Cuts a ragged hollow into the color of the ground, with benches running across it.
pub fn with_benches(ground: Rgb, at: Vec2, sky: Sky) -> Rgb {
  var nearest = vec2(999, 999)
  for middle in floors {
    if (at - middle).length() < nearest.length() { nearest = at - middle }
  }

  depth = depth_in_hollow(nearest, at)
  if depth < -6 or nearest.y > 14 { return ground }
  height = (-nearest.y + (noise(vec2(at.x / 26, 3)) - 0.5) * 3) / bench_height
  (bench, up) = (floor(height), fract(height))

  // Slate splits in tall slabs. The sun catches each bench's floor, except under the western rim.
  slabs =
    noise(vec2(floor(at.x / 6 + at.y / 30), bench * 5)) * 0.6 + noise(at / vec2(1.6, 14)) * 0.3
  face = (rock * (0.3 + slabs + up * 0.25)).mix(waste * 1.5, smoothstep(0.19, 0.13, up))
  sunlit = 0.4 + 0.6 * smoothstep(-2, 3, depth_in_hollow(nearest - vec2(15, 9), at - vec2(15, 9)))
  rim = ground.mix(paint.gravel * 0.7, smoothstep(-6, 0, depth) * 0.55)
  rim.mix(face * sunlit, sky.coverage(-depth))
}

// How far inside a quarry's rim a place is. `offset` is from the middle of its floor.
fn depth_in_hollow(offset: Vec2, at: Vec2) -> F32 {
  100
    - (offset * vec2(0.85, 1.1)).length()
    + (noise(at / 34) - 0.5) * 34
    + (noise(at / 8) - 0.5) * 7
}

// The tips grow with every load, since most of what's cut is waste.
pub fn draw_tips(edit sketch: Sketch, quarry: Quarry) {
  growth = min(F32(quarry.won), 150).sqrt() * 3.2
  for k, x in [F32(-62), 66, 0] {
    height = 44 + growth + F32((k + Int(quarry.gallery)) % 3) * 9
    width = 70 + height * 1.5
    at = place_of(quarry.gallery.spot) + vec2(x, height - 4)
    sketch.add(block(at.x, at.y, width, height, waste).tapered(70 / width).finished(:scree))
  }
}

pub fn draw(edit sketch: Sketch, quarry: Quarry, stacked: Int, is_working: Bool, time: F32) {
  at = place_of(quarry.gallery.spot)
  beat = time + F32(Int(quarry.gallery)) * 3.7
  for k, stand in [vec2(52, -32), vec2(-30, -53), vec2(30, -53)] {
    swing = if is_working { sin(beat * 5 + F32(k) * 2) } else { 1 }
    draw_rockman(edit sketch, Pose { at: at + stand, facing: if k == 1 { -1 } else { 1 } }, swing)
  }

  if is_working {
    draw_blast(edit sketch, at + vec2(-8, -58), fract(beat / 17) * 4)
  }

  rolling_stock.draw_stack(edit sketch, at + vec2(-76, -12), :slate, stacked, 3)
  sketch.lamps.push(Lamp { at: at + vec2(30, -45), reach: 80 })
}

fn draw_rockman(edit sketch: Sketch, pose: Pose, swing: F32) {
  hammer = vec2(1, -9) + shading.direction(swing * 0.9 - 0.5) * 8
  works.draw_person(edit sketch, pose, paint.linen)
  sketch.place(pose, [
    stroke(vec2(1, -9), hammer, 1, paint.sawn),
    disc(hammer.x, hammer.y, 1.4, paint.iron),
  ])
}

// A cloud of dust from a charge of powder. It has cleared by the time that `age` reaches 1.
fn draw_blast(edit sketch: Sketch, at: Vec2, age: F32) {
  if age >= 1 { return }
  for k in 0..6 {
    puff = at + shading.direction(F32(k) * -0.6) * (age.sqrt() * 20) + vec2(age * 14, 0)
    sketch.add(
      disc(puff.x, puff.y, 7 + age * 17, paint.linen).faded((1 - age) * 0.7).finished(:soft)
    )
  }
}
