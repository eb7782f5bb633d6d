// Where a line's rails run. Distances are measured along it from its head, and go on past both ends
// onto the ledges.
import shading { Vec2, sign, vec2 }
import ../rules/survey { Route }
import ./lens { place_of }
import ./shape { Pose }

// Every line and ledge has two roads. The far one is drawn this much higher.
pub const far_road = vec2(0, -9)

pub data Track { head: Vec2, foot: Vec2 }

pub fn Track.of(route: Route) -> Track {
  Track { head: place_of(route.head), foot: place_of(route.foot) }
}

pub fn Track.length(self) -> F32 { (@foot - @head).length() }

// 1 if the foot is to the right of the head, and -1 if it's to the left.
pub fn Track.heading(self) -> F32 { sign(@foot.x - @head.x) }

pub fn Track.point(self, distance: F32) -> Vec2 {
  on_line = distance.clamp(0, @length())
  @head.mix(@foot, on_line / @length()) + vec2((distance - on_line) * @heading(), 0)
}

// A wagon rests on two axles, so it tips gradually as it goes over the brow.
pub fn Track.pose(self, distance: F32, is_far: Bool) -> Pose {
  (back, front) = (@point(distance - 6), @point(distance + 6))
  at = back.mix(front, 0.5) + if is_far { far_road } else { Vec2.zero() }
  Pose { at, axis: (front - back).normalize_or_zero() * @heading() }
}

pub fn Track.distance_to(self, at: Vec2) -> F32 {
  along = (at - @head).dot(@foot - @head) / @length()
  (at - @point(along.clamp(0, @length()))).length()
}
