// The sea, which mirrors everything above it.
import shading { Rgb, Vec2, noise, smoothstep, srgb, vec2 }
import ./sky { Sky }

const deep = srgb(0x1b5068)

// The waves are closer together toward the far shore.
fn ripple(at: Vec2, sky: Sky) -> F32 {
  across = vec2(at.x / (22 + at.y * 0.12), (at.y + 6).sqrt() * 4.5)
  noise(across + vec2(0.3, -0.5) * sky.time) * 0.6
    + noise(across * 2.1 - vec2(0.5, 0.4) * sky.time) * 0.4
}

// The place above the water that's seen in it here.
pub fn mirrored(at: Vec2, sky: Sky) -> Vec2 {
  sway = (ripple(at, sky) - 0.5) * (5 + at.y * 0.25)
  vec2(at.x + sway, min(-at.y * 1.25 + sway * 0.3, -1.5))
}

pub fn color_at(at: Vec2, sky: Sky, reflection: Rgb) -> Rgb {
  wave = ripple(at, sky)
  water = (deep * sky.light).mix(sky.zenith, 0.14)
  mirror = 0.1 + 0.42 * smoothstep(150, 0, at.y)
  glint = smoothstep(0.7, 0.78, wave) * 0.16 + smoothstep(wave * 4, 0, at.y) * 0.35
  water.mix(reflection, mirror).mix(sky.horizon, glint)
}
