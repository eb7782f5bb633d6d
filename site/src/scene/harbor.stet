// The harbor: its quay, its crane and stores, and the ship.
import shading { Vec2, abs, mix, sin, smoothstep, srgb, vec2 }
import ../game/ship { Ship, hold_loads, sailing_ticks }
import ../rules/station { Loads }
import ./paint
import ./rolling_stock
import ./shape { Lamp, Pose, Shape, Sketch, block, disc, stroke }
import ./sky { Sky }
import ./villages
import ./works

// The quay has room to show this much slate. Any more is under cover.
const most_shown = 24

const mooring_x: F32 = 58
const offing_x: F32 = -520
const hull = srgb(0x2c3140)
const canvas = srgb(0xf3e4c4)

pub fn draw_quay(edit sketch: Sketch, stock: Loads, sky: Sky) {
  sketch.add(block(362, 3, 470, 26, paint.stone).finished(:masonry))
  sketch.add(block(362, -21, 474, 15, paint.gravel).rounded(2))
  works.draw_rails(edit sketch, vec2(150, -24), vec2(400, -24))
  for x in [F32(135), 175, 215] { sketch.add(block(x, 3, 3, 26, paint.wood)) }
  for k, x in [F32(496), 524, 552, 582] {
    villages.draw_house(edit sketch, vec2(x, -33), villages.limewashes[k], true, sky)
  }

  draw_warehouse(edit sketch, vec2(300, -35))
  rolling_stock.draw_stack(edit sketch, vec2(186, -35), :slate, min(stock.slate, most_shown), 4)
  rolling_stock.draw_stack(edit sketch, vec2(404, -34), :timber, stock.timber, 2)
  rolling_stock.draw_stack(edit sketch, vec2(450, -34), :bread, stock.bread, 2)
}

fn draw_warehouse(edit sketch: Sketch, at: Vec2) {
  sketch.place(Pose { at }, [
    block(0, 0, 46, 38, paint.stone * 1.7).finished(:masonry),
    block(0, -37, 52, 14, paint.roof).tapered(0.6),
    block(0, 0, 13, 16, paint.rust * 0.6),
    block(-13, -23, 6, 8, paint.iron),
    block(0, -21, 8, 12, paint.rust * 0.6),
    block(13, -23, 6, 8, paint.iron),
  ])

  sketch.lamps.push(Lamp { at: at + vec2(-40, -10), reach: 110 })
}

// The jib swings between the quay and the hold while the ship is in.
pub fn draw_crane(edit sketch: Sketch, ship: Ship, time: F32) {
  swing = if ship.leg is :moored { sin(time * 1.6) } else { 1 }
  (heel, top, tip) = (vec2(140, -40), vec2(140, -92), vec2(125 + swing * 32, -96))
  sketch.add(stroke(vec2(140, -30), top, 3, paint.wood))
  sketch.add(stroke(heel, tip, 2.2, paint.wood))
  sketch.add(stroke(top, tip, 0.7, paint.iron))
  sketch.add(stroke(tip, tip + vec2(0, 26), 0.7, paint.iron))
  sketch.add(disc(tip.x, tip.y + 27, 1.8, paint.iron))
  sketch.lamps.push(Lamp { at: vec2(125, -55), reach: 110 })
}

// `spare` is the part of a tick that has passed since the game's last step.
pub fn draw_ship(edit sketch: Sketch, ship: Ship, spare: F32, time: F32) {
  sailed = (F32(ship.ticks) + spare) / F32(sailing_ticks)
  away = match ship.leg {
    :arriving => 1 - sailed
    :moored => 0
    :leaving => sailed
  }

  // She goes about as she leaves, and sits lower the more slate she has.
  facing = if ship.leg is :leaving { mix(1, -1, smoothstep(0.05, 0.3, away)) } else { 1 }
  at = vec2(
    mix(mooring_x, offing_x, away * away),
    F32(ship.slate) / F32(hold_loads) * 6 + sin(time * 1.3) * 0.7,
  )
  parts = rigging(mix(0.12, 1, smoothstep(0, 0.2, away)), time) + hull_with(ship.slate)
  sketch.place(
    Pose { at, axis: shading.direction(sin(time * 0.9) * 0.012) },
    parts.map(part => part.foreshortened(facing)),
  )
  sketch.lamps.push(Lamp { at: at + vec2(0, -30), reach: 90 })
}

fn hull_with(slate: Int) -> List<Shape> {
  cargo =
    List.filled_by(slate.ceil_div(2), k => block(F32(k) * 5.5 - 32, -22, 4.6, 8, paint.pale_slate))
  cargo + [
    block(-46, -22, 18, 8, paint.linen),
    block(0, 4, 92, 27, hull).tapered(1.32),
    block(0, -15, 112, 3, paint.crust).tapered(1.03),
    block(0, 4, 92, 9, paint.rust).tapered(1.11),
    stroke(vec2(54, -22), vec2(78, -31), 2, paint.wood),
  ]
}

// `spread` is how far the sails are let down, from 0 to 1.
fn rigging(spread: F32, time: F32) -> List<Shape> {
  var parts: List<Shape> = [
    stroke(vec2(77, -31), vec2(24, -122), 0.6, paint.iron),
    stroke(vec2(-58, -24), vec2(-22, -134), 0.6, paint.iron),
    stroke(vec2(24, -122), vec2(-22, -134), 0.6, paint.iron),
    block(52, -36, 26 * spread, 58, canvas).tapered(0.02).turned(-0.28),
    block(-29, -134, 13, 6, paint.rust).turned(sin(time * 4) * 0.12),
  ]

  for (x, height) in [(F32(24), F32(124)), (-22, 140)] {
    parts.push(block(x, -20, 2.2, height - 20, paint.wood))
    for tier in 0..3 {
      (yard, width) = (-height + 10 + F32(tier) * height * 0.22, 26 + F32(tier) * 8)
      drop = height * 0.205 * spread
      parts.push(block(x, yard + drop, width + 6 * spread, drop, canvas).tapered(0.82).rounded(1))
      parts.push(block(x, yard, width, 1.4, paint.wood))
    }
  }

  parts
}
