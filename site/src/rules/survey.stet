// Where lines can go on the mountain, and what a line between two spots would be like.
import json { Json }
import ./brakeman { Friction, Rig, RopeLimit }

// The mountain's face is a grid. These are the sizes of its cells, in feet.
pub const column_feet = 25
pub const level_feet = 72

const longest_feet = 520

pub type Column = Int where 0 <= it <= 60
pub type Level = Int where 0 <= it <= 8

// Level 0 is the quay's.
pub data Spot { column: Column, level: Level }

// The face has no hollows in its outline, so a straight line between two spots stays on it.
pub fn Spot.is_on_mountain(self) -> Bool { 12 + 3 * @level <= @column <= 80 - 4 * @level }

pub fn all_spots() -> List<Spot> {
  List
    .filled_by(61 * 9, k => Spot { column: k % 61, level: k / 61 })
    .filter(spot => spot.is_on_mountain())
}

// A pony works a level tramway. On an incline there's only the rope.
pub type Gear = pony | rope(Rig)

// `ticks` is how long a run takes, in tenths of a second, and `cost` is in pounds.
pub type Route {
  pub readonly head: Spot,
  pub readonly foot: Spot,
  pub readonly gear: Gear,
  pub readonly ticks: Size,
  pub readonly cost: Size,
}
  // No pony ever hauls a wagon uphill, and an incline's head is above its foot.
  claim if @gear is :pony { @head.level == @foot.level } else { @head.level > @foot.level }

pub Route is Json

pub type Unbuildable = off_the_mountain | too_short | too_long | too_steep

// Plans a line between two spots, which may be given in either order.
pub fn survey(a: Spot, b: Spot) -> Route {
  if not (a.is_on_mountain() and b.is_on_mountain()) { fail Unbuildable.off_the_mountain }
  (head, foot) = if (a.level, a.column) > (b.level, b.column) { (a, b) } else { (b, a) }
  (columns, levels) = ((head.column - foot.column).abs(), head.level - foot.level)
  if columns < 2 * levels { fail Unbuildable.too_steep }
  if columns < 4 { fail Unbuildable.too_short }

  (across, rise) = (columns * column_feet, levels * level_feet)
  length = (across * across + rise * rise).isqrt()
  if length > longest_feet { fail Unbuildable.too_long }
  if rise == 0 {
    return Route { head, foot, gear: :pony, ticks: 25 + length / 4, cost: length / 12 }
  }

  // A gentle slope turns less of the weight into pull. A long rope drags on more rollers, and uses
  // up more of its strength in holding itself.
  rig = Rig {
    friction: Friction(1 + 2 * across / rise + length / 150),
    rope_limit: RopeLimit(120 - length / 10),
  }

  Route { head, foot, gear: :rope(rig), ticks: 35 + length / 5, cost: 15 + length / 10 }
}

pub fn Route.touches(self, spot: Spot) -> Bool { @head == spot or @foot == spot }

pub fn Route.other_end(self, spot: Spot) -> Spot {
  if spot == @head { @foot } else { @head }
}
