// Everything that stands on the mountain is put together from one kind of shape: a box, which can
// be turned, tapered and rounded. The CPU lists them, and one shader cuts them out.
import shading {
  Quad, Rgb, Rgba, Vec2, abs, direction, floor, fract, mix, noise, sign, smoothstep, vec2,
}
import ./sky { Sky }

// A `soft` shape fades toward its edge, and a `glowing` one takes no notice of the daylight.
pub type Finish = plain | masonry | scree | leafy | soft | glowing

// `half` is half its size, `axis` is the way its right side faces, and `taper` is the width of its
// top as a share of its bottom's.
pub data Shape {
  center: Vec2,
  half: Vec2,
  color: Rgb,
  axis: Vec2 = vec2(1, 0),
  taper: F32 = 1,
  corner: F32 = 0,
  alpha: F32 = 1,
  finish: Finish = :plain,
}

// A box that stands on (x, y).
pub fn block(x: F32, y: F32, width: F32, height: F32, color: Rgb) -> Shape {
  Shape { center: vec2(x, y - height / 2), half: vec2(width, height) / 2, color }
}

pub fn disc(x: F32, y: F32, radius: F32, color: Rgb) -> Shape {
  Shape { center: vec2(x, y), half: vec2(radius, radius), color, corner: radius }
}

pub fn stroke(from: Vec2, to: Vec2, width: F32, color: Rgb) -> Shape {
  span = if to.x < from.x { from - to } else { to - from }
  axis = span.normalize() else vec2(1, 0)
  Shape { center: from.mix(to, 0.5), half: vec2(span.length(), width) / 2, color, axis }
}

pub fn Shape.tapered(self, taper: F32) -> Shape { Shape { ..self, taper } }

pub fn Shape.rounded(self, corner: F32) -> Shape { Shape { ..self, corner } }

pub fn Shape.faded(self, alpha: F32) -> Shape { Shape { ..self, alpha } }

pub fn Shape.turned(self, angle: F32) -> Shape { Shape { ..self, axis: direction(angle) } }

pub fn Shape.finished(self, finish: Finish) -> Shape { Shape { ..self, finish } }

// How it looks when what it's part of swings round, from facing right at 1 to facing left at -1.
pub fn Shape.foreshortened(self, facing: F32) -> Shape {
  axis = vec2(@axis.x * abs(facing), @axis.y * sign(facing))
  Shape {
    ..self,
    center: vec2(@center.x * facing, @center.y),
    half: vec2(max(@half.x * axis.length(), min(@half.x, 1)), @half.y),
    axis: axis.normalize() else @axis,
  }
}

// ## On the GPU

pub fn Shape.quad(self, sky: Sky) -> Quad {
  reach = vec2(@half.x * max(@taper, 1), @half.y) + sky.pixel
  Quad { center: @center, across: @axis * reach.x, down: @axis.perpendicular() * reach.y }
}

// The distance to the outline from a point in the shape's own frame. It's negative inside.
fn Shape.distance(self, local: Vec2) -> F32 {
  lean = (@taper - 1) * @half.x / (2 * @half.y)
  half_width = @half.x + lean * (@half.y - local.y)
  beyond =
    vec2((abs(local.x) - half_width) / vec2(1, lean).length(), abs(local.y) - @half.y) + @corner
  beyond.max(Vec2.zero()).length() + min(max(beyond.x, beyond.y), 0) - @corner
}

pub fn Shape.color_at(self, at: Vec2, sky: Sky) -> Rgba {
  local = vec2((at - @center).dot(@axis), (at - @center).dot(@axis.perpendicular()))
  distance = @distance(local)
  coverage = sky.coverage(distance) * @alpha
  lit = @color * sky.light
  match @finish {
    :plain => (lit * (1 - local.y / @half.y * 0.12)).with_alpha(coverage)
    :masonry => (lit * (courses(at, sky) - local.y / @half.y * 0.16)).with_alpha(coverage)
    :scree => {
      // It's lit from the west, and peters out toward the bottom.
      chips = noise(at / vec2(2.6, 1.5))
      depth = local.y / @half.y + chips * 0.45 + (local.x / @half.x).powi(2) * 0.9
      sunlit = 0.62 + chips * 0.55 - local.x / (local.y + @half.y + 40) * 0.42
      (lit * sunlit).with_alpha(sky.coverage(distance + chips * 3) * smoothstep(1.05, 0.9, depth))
    }
    :leafy => {
      clumps = noise(at / 2.6)
      sunlit = 0.7 - (local.x * 0.25 + local.y * 0.45) / @half.y + clumps * 0.5
      (lit * sunlit).with_alpha(sky.coverage(distance + clumps * 2.2) * @alpha)
    }
    :soft => lit.with_alpha(smoothstep(0, -min(@half.x, @half.y), distance) * @alpha)
    :glowing => @color.with_alpha(coverage)
  }
}

// Dry stone walling, as a brightness. The joints fade out when they're too fine to see.
fn courses(at: Vec2, sky: Sky) -> F32 {
  row = floor(at.y / 3)
  along = at.x / 7 + row * 0.37
  joint = max(smoothstep(0.3, 0.1, fract(at.y / 3)), smoothstep(0.12, 0.04, fract(along)))
  mix(0.8, 1.25, noise(vec2(floor(along), row)))
    - joint * mix(0.4, 0.1, smoothstep(0.4, 1.6, sky.pixel))
}

// ## Listing them

// Where a small drawing goes. A `facing` of -1 mirrors it.
pub data Pose { at: Vec2, axis: Vec2 = vec2(1, 0), facing: F32 = 1 }

// Shapes in the order that they're painted, and the lamps that shine on them at night.
pub data Sketch { shapes: List<Shape> = [], lamps: List<Lamp> = [] }

pub data Lamp { at: Vec2, reach: F32 }

pub fn Sketch.add(edit self, shape: Shape) { @shapes.push(shape) }

pub fn Sketch.place(edit self, pose: Pose, parts: [Shape]) {
  for part in parts {
    center = pose.at + vec2(part.center.x * pose.facing, part.center.y).rotate(pose.axis)
    axis = vec2(part.axis.x, part.axis.y * pose.facing).rotate(pose.axis)
    @shapes.push(Shape { ..part, center, axis })
  }
}
