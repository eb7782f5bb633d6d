// The mountain: its outline, its pasture, bracken and crags, and the stream that runs down it.
import shading { Rgb, Rgba, Vec2, abs, mix, noise, rgb, sin, smoothstep, srgb, vec2 }
import ./quarries
import ./sky { Sky, rough }

const summit = vec2(1030, -795)

// Where the stream leaves the tarn.
pub const outfall = vec2(1165, -632)

const pasture = srgb(0x6b9459)
const meadow = srgb(0x93ab62)
const bracken = srgb(0xb39a66)
const heather = srgb(0x8d7486)
const crag = srgb(0x9a9aa0)
const foam = srgb(0xe2f3f7)
const brook = srgb(0x5fa3c4)

// The y of the mountain's outline. It clears every spot that can be built on.
pub fn skyline(x: F32) -> F32 {
  west = summit.y + (summit.x - x) * 0.9 + smoothstep(300, 150, x) * 80
  east = summit.y + (x - summit.x) * 0.5
  shoulders = (noise(vec2(x / 130, 4)) - 0.6) * 64 + (rough(vec2(x / 34, 9)) - 0.5) * 22
  lesser_peaks = min(abs(x - 770) * 0.8 - 665, abs(x - 1390) * 0.75 - 700)
  max(min(max(west, east), lesser_peaks), west - 75 * smoothstep(350, 700, x)) + shoulders
}

// The height of the ribs and gullies that fan out from the summit.
fn relief(at: Vec2) -> F32 {
  fan = vec2((at.x - summit.x) / (at.y - summit.y + 520) * 5.5, at.y / 330)
  bent = fan + (rough(at / 110) - 0.5) * 0.55
  -abs(noise(bent) - 0.5) * 2 - abs(noise(bent * 2.6 + 7) - 0.5) * 0.55
}

fn cover(at: Vec2, rib: F32) -> Rgb {
  (patch, grain) = (rough(at / vec2(110, 50)), rough(at / vec2(13, 6)))
  height = -at.y / 800 + (patch - 0.5) * 0.3 + (grain - 0.5) * 0.14
  plants = pasture
    .mix(meadow, smoothstep(0.35, 0.75, patch + height * 0.4 + rib * 0.1))
    .mix(bracken, smoothstep(0.3, 0.55, height) * 0.75)
    .mix(
      heather,
      smoothstep(0.48, 0.66, height) * smoothstep(0.42, 0.54, patch * 0.6 + grain * 0.4) * 0.85,
    )

  // Rock breaks through along the ribs, toward the top, and where the sea has washed it bare.
  bare = height * 0.6 + rib * 0.22 + grain * 0.36 + smoothstep(-30, -4, at.y) * 0.8
  strata = noise(at.rotate(vec2(0.9, 0.45)) / vec2(4, 26))
  (plants * (0.86 + grain * 0.28)).mix(crag * (0.7 + strata * 0.55), smoothstep(0.47, 0.5, bare))
}

// The bare mountain, before any light falls on it. It's clear above the skyline.
pub fn ground(at: Vec2, sky: Sky) -> Rgba {
  rib = relief(at)
  facing_west = smoothstep(-0.5, 0.5, (relief(at + vec2(5, 2)) - rib) * 13)
  shade = rgb(0.46, 0.53, 0.68).mix(rgb(1, 0.98, 0.92), facing_west) * (1.05 + rib * 0.16)
  quarries.with_benches(cover(at, rib) * shade, at, sky)
    .with_alpha(sky.coverage((skyline(at.x) - at.y) * 0.7))
}

pub fn stream_x(y: F32) -> F32 {
  fall = y - outfall.y
  outfall.x + fall * 0.24 + sin(fall / 47) * 20 + sin(fall / 17) * 5
}

fn with_stream(bank: Rgb, at: Vec2, sky: Sky) -> Rgb {
  off = abs(at.x - stream_x(at.y)) - (1.6 + (at.y - outfall.y) / 230 + sky.rain * 1.5)
  if off > 12 or at.y < outfall.y { return bank }
  white = smoothstep(0.35, 0.75, noise(vec2(at.x / 2.5, at.y / 14 - sky.time * 2.2)))
  (bank * mix(0.55, 1, smoothstep(0, 12, off))).mix(brook.mix(foam, white), sky.coverage(off))
}

// The color of the land or the sky at a place above the sea, given the ground that's there.
pub fn landscape(at: Vec2, land: Rgba, sky: Sky) -> Rgb {
  haze = 0.035 + sky.rain * 0.03 + smoothstep(-300, -850, at.y) * 0.05
  lit = (with_stream(land.rgb(), at, sky) * sky.light_at(at)).mix(sky.horizon, haze)
  if land.a > 0.999 { lit } else { sky.backdrop(at).mix(lit, land.a) }
}
