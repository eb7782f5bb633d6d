// The trees, sheep and gulls, which have no part in the game.
import shading { Rgb, Vec2, black, noise, random, sin, srgb, vec2 }
import ../game/places
import ./lens { place_of }
import ./mountain { skyline, stream_x }
import ./paint
import ./shape { Pose, Sketch, block, disc, stroke }

const leaves: [Rgb; 4] = [srgb(0x3f7445), srgb(0x5a8a42), srgb(0x7c9a40), srgb(0xb5953c)]
const needles = srgb(0x2f5c48)

// Trees grow in copses and along the stream, and thin out with height.
pub fn woods() -> Sketch {
  var sketch = Sketch {}
  sites = List.filled_by(3000, k => vec2(200 + random(2 * k) * 2000, -22 - random(2 * k + 1) * 400))
  for k, at in sites.sorted_by(at => at.y) {
    shelter = if (at.x - stream_x(at.y)).abs() < 45 { F32(0.16) } else { 0 }
    if noise(at / vec2(130, 70) + 5) + shelter + at.y / 900 > 0.52 and is_open_ground(at) {
      draw_tree(edit sketch, at, k)
    }
  }

  sketch
}

fn is_open_ground(at: Vec2) -> Bool {
  at.y > skyline(at.x) + 6
    and (at.x - stream_x(at.y)).abs() > 12
    and flocks.all(flock => ((at - flock - vec2(0, 12)) / vec2(90, 45)).length() > 1)
    and places.named.all(
      spot => ((at - place_of(spot)) / vec2(140, 120) + vec2(0, 0.1)).length() > 0.85
    )
}

fn draw_tree(edit sketch: Sketch, at: Vec2, seed: Int) {
  size = 7 + random(seed) * 5
  sketch.add(block(at.x + 5, at.y + 5, size * 3.2, 11, black).rounded(5).faded(0.4).finished(:soft))
  sketch.add(block(at.x, at.y, 2, size, paint.wood * 0.6))
  if random(seed + 1) < at.y / -330 {
    sketch.add(block(at.x, at.y - 3, size * 1.7, size * 3, needles).tapered(0.12).finished(:leafy))
    return
  }

  color = leaves[(random(seed + 2).powi(2) * 4).to_int_clamped(0, 3)]
  for offset in [vec2(0, -1.8), vec2(-0.5, -1.15), vec2(0.55, -1.1)] {
    clump = at + offset * size
    sketch.add(disc(clump.x, clump.y, size * 0.85, color).finished(:leafy))
  }
}

const flocks: [Vec2; 4] = [vec2(700, -112), vec2(990, -118), vec2(1430, -160), vec2(960, -385)]

// Each sheep ambles to and fro, and grazes when it pauses to turn.
pub fn draw_sheep(edit sketch: Sketch, time: F32) {
  for k in 0..20 {
    phase = time * 0.07 + F32(k) * 1.9
    home = flocks[k % 4] + vec2(random(k) * 110 - 55, F32(k / 4) * 9 - 18)
    pose = Pose {
      at: home + vec2(sin(phase) * 16, 0),
      facing: if phase.cos() < 0 { -1 } else { 1 },
    }

    sketch.place(pose, [
      block(-2, 0, 1, 3, paint.iron),
      block(2, 0, 1, 3, paint.iron),
      block(0, -2, 8.5, 5.4, paint.linen).rounded(2.7),
      disc(4.8, -2.4 - phase.cos().abs() * 3.8, 1.6, paint.iron),
    ])
  }
}

// The gulls wheel over the harbor, and go to roost at night.
pub fn draw_gulls(edit sketch: Sketch, time: F32, night: F32) {
  for k in 0..7 {
    turn = time * (0.22 + random(k) * 0.12) + F32(k) * 2.3
    at = vec2(130 + turn.cos() * (70 + F32(k) * 14), -165 - F32(k) * 11 + sin(turn * 2) * 16)
    lift = sin(time * 5 + F32(k)) * 2.4 - 1.5
    for side in [F32(-1), 1] {
      elbow = at + vec2(side * 3.5, lift * 0.7 - 1)
      sketch.add(stroke(at, elbow, 2, paint.linen).faded(1 - night))
      sketch.add(stroke(elbow, at + vec2(side * 8, lift), 1.5, paint.roof).faded(1 - night))
    }
  }
}
