// The dammed lake near the summit, which all the ballast comes from.
import shading { Quad, Rgba, Vec2, noise, smoothstep, srgb, vec2 }
import ../rules/railway { tarn_capacity }
import ./mountain { outfall }
import ./paint
import ./shape { Pose, Sketch, block }
import ./sky { Sky }

const dam = outfall + vec2(-18, -8)
const mud = srgb(0x5f5750)
const lake = srgb(0x2a7fae)

// The water reaches `extent` of the way from the dam to the shore of a full lake.
pub data Tarn { extent: F32 }

pub fn Tarn.holding(water: Int) -> Tarn {
  Tarn { extent: (F32(water) / F32(tarn_capacity)).sqrt() }
}

pub fn Tarn.quad(self) -> Quad { Quad.rectangle(dam + vec2(-10, -24), vec2(190, 56), 0) }

pub fn Tarn.color_at(self, at: Vec2, sky: Sky) -> Rgba {
  from_dam =
    ((at - dam + vec2(8, 4)) / vec2(70, 32)).length() * (0.8 + noise(at / vec2(22, 7)) * 0.4)
  glint = smoothstep(0.62, 0.8, noise(at / vec2(9, 1.2) + vec2(sky.time * 0.5, 0)))
  water = (lake * sky.light).mix(sky.horizon, glint * 0.09 + from_dam * 0.07)
  wetness = sky.coverage((from_dam - @extent) * 32 + 0.5)
  (mud * sky.light).mix(water, wetness).with_alpha(smoothstep(1.2, 1.04, from_dam))
}

pub fn draw_dam(edit sketch: Sketch) {
  sketch.place(Pose { at: dam }, [
    block(-8, 14, 104, 16, paint.stone).tapered(1.5).finished(:masonry),
    block(-8, -1, 158, 2.5, paint.gravel),
    block(18, 11, 8, 9, paint.iron).rounded(3),
  ])
}
