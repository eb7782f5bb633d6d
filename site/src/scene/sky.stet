// The time of day and the weather, the light that they give, and all that's behind the mountain.
import math { tau }
import shading {
  Rgb, Vec2, abs, exp, floor, fract, mix, noise, rgb, saturate, sin, smoothstep, srgb, vec2,
}
import ../game/weather

const day_seconds: F32 = 300

// `night` and `rain` run from 0 to 1, and `pixel` is the size of one of the screen's, in feet.
// At night, `sun_at` is where the moon is.
pub data Sky {
  time: F32,
  pixel: F32,
  night: F32,
  rain: F32,
  sun_at: Vec2,
  light: Rgb,
  zenith: Rgb,
  horizon: Rgb,
}

pub fn Sky.new(time: F32, pixel: F32) -> Sky {
  // The sun is lifted a little, which makes the days longer than the nights.
  angle = time / day_seconds * tau + 0.45
  height = sin(angle) + 0.45
  (day, night) = (smoothstep(0.1, 0.8, height), smoothstep(0.1, -0.25, height))
  rain = rain_at(time)
  gloom = rain * (1 - night) * 0.7
  Sky {
    time,
    pixel,
    night,
    rain,
    sun_at: vec2(620 + angle.cos() * 620, -abs(height) * 480 - night * 280 - 60),
    light: rgb(1.05, 0.66, 0.48)
      .mix(rgb(1.08, 1.02, 0.92), day)
      .mix(rgb(0.2, 0.27, 0.5), night)
      .mix(rgb(0.6, 0.66, 0.74), gloom),
    zenith: srgb(0x5d6ba8)
      .mix(srgb(0x66a3cf), day)
      .mix(srgb(0x0b1436), night)
      .mix(srgb(0x6a7888), gloom),
    horizon: srgb(0xffb478)
      .mix(srgb(0xf0f0e0), day)
      .mix(srgb(0x30457c), night)
      .mix(srgb(0xb4bec4), gloom),
  }
}

// The clouds gather a little before the game's shower, and clear a little after it.
fn rain_at(time: F32) -> F32 {
  into = F32(weather.into_shower((time * 10).to_int_clamped()))
  smoothstep(-60, 10, into) * smoothstep(60, -10, into - F32(weather.shower_ticks))
}

// How much of a pixel a shape covers, given the distance to its edge, which is negative inside.
pub fn Sky.coverage(self, distance: F32) -> F32 { saturate(0.5 - distance / @pixel) }

// Noise with finer and finer detail. Each layer is turned, which hides the grid that it's made on.
pub fn rough(at: Vec2) -> F32 {
  noise(at) * 0.55
    + noise(at.rotate(vec2(1.7, 1.2))) * 0.3
    + noise(at.rotate(vec2(2.3, 4.1))) * 0.15
}

// The light that falls on a place, with the shadows of passing clouds.
pub fn Sky.light_at(self, at: Vec2) -> Rgb {
  shadow = smoothstep(0.55, 0.8, noise(at / vec2(420, 230) - vec2(@time * 0.03, 0)))
  @light * rgb(1, 1, 1).mix(rgb(0.68, 0.72, 0.84), shadow * (1 - @night))
}

pub fn Sky.backdrop(self, at: Vec2) -> Rgb {
  var color = @horizon.mix(@zenith, smoothstep(60, -760, at.y))
  color = @with_sun(color + rgb(1, 1, 1) * (@starlight(at) * @night * (1 - @rain)), at)
  @with_ranges(@with_clouds(color, at), at)
}

fn Sky.with_sun(self, color: Rgb, at: Vec2) -> Rgb {
  distance = (at - @sun_at).length()
  tint = (@light * 1.2).mix(rgb(0.8, 0.85, 0.9), @night)

  // It fades out while the sun gives way to the moon, and behind rain.
  clear = abs(@night * 2 - 1).powi(3) * (1 - @rain)
  halo = tint * (exp(distance / -90) * mix(0.45, 0.1, @night) * clear)
  (color + halo).mix(tint * 1.2, @coverage(distance - mix(24, 17, @night)) * clear)
}

fn Sky.starlight(self, at: Vec2) -> F32 {
  cell = (at / 26).map(floor)
  (a, b) = (noise(cell * 7 + 3), noise(cell * 13))
  star = (cell + vec2(a, b) * 0.8 + 0.1) * 26
  twinkle = 0.7 + 0.3 * sin(@time * 2 + a * 90)
  smoothstep(0.6 + @pixel, 0, (at - star).length()) * fract(a * 37).powi(4) * twinkle
}

fn Sky.with_clouds(self, color: Rgb, at: Vec2) -> Rgb {
  drifted = (at - vec2(@time * 5, 0)) / vec2(340, 80)
  density = rough(drifted) + @rain * 0.25 - smoothstep(-420, -120, at.y) * 0.3
  underside = saturate(0.45 + (rough(drifted - vec2(0, 0.2)) - rough(drifted)) * 4)
  cloud =
    (@light * 0.95).mix(@horizon.mix(@zenith, 0.45) * 0.9, underside * 0.8) * (1 - @night * 0.55)
  color.mix(cloud, smoothstep(0.58, 0.7, density) * 0.85)
}

// Three ranges of hills across the water, each paler than the one in front.
fn Sky.with_ranges(self, behind: Rgb, at: Vec2) -> Rgb {
  var color = behind
  for range in 0..3 {
    near = F32(range)
    crest = (rough(vec2(at.x / (330 - near * 50) + near * 9, near)) + 0.25) * (near * 85 - 270)
    haze = 0.62 - near * 0.2 + smoothstep(crest, 20, at.y) * 0.22
    hill = (@light * rgb(0.07, 0.17, 0.25)).mix(@horizon.mix(@zenith, 0.3), haze)
    color = color.mix(hill, @coverage(crest - at.y))
  }

  color
}

// Lays slanting streaks of rain over a color.
pub fn Sky.with_rain(self, color: Rgb, at: Vec2) -> Rgb {
  if @rain == 0 { return color }
  across = (at.x - at.y * 0.22) / 7
  offset = noise(vec2(floor(across) * 3, 0))
  along = fract((at.y - @time * (380 + offset * 200)) / 170 + offset * 23)
  streak = @coverage(abs(fract(across) - 0.5) * 7 - 0.2) * smoothstep(0.82, 1, along)
  color.mix(@horizon * 1.3, streak * @rain * 0.6)
}
