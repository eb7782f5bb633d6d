// Places every wagon in the picture, and draws it with the ropes, tanks and ponies that move it.
import shading { Vec2, saturate, sign, vec2 }
import ../game/places { harbor }
import ../rules/line { Line }
import ../rules/railway { Railway }
import ../rules/survey { Route, Spot }
import ../rules/wagon { Wagon, heaviest }
import ./lens { place_of }
import ./paint
import ./rakes { Crossing, front_of_queue, wagon_length }
import ./rolling_stock
import ./shape { Lamp, Pose, Sketch, stroke }
import ./track { Track, far_road }
import ./works

// In feet a second. It's faster than any run, so a wagon only lags when it's being shunted.
const shunting_speed: F32 = 190

// Where a wagon belongs at the moment.
pub data Berth { wagon: Wagon, pose: Pose, is_far: Bool }

// The game moves a wagon from a yard to a queue in an instant. So that it's seen to roll there,
// `shown` has where each one was last drawn, and `routes` the lines that there were then.
pub type WagonPicture {
  shown: Map<Int, Vec2> = Map(),
  routes: List<Route> = [],
  berths: List<Berth> = [],
}

pub fn WagonPicture.new() -> WagonPicture { WagonPicture {} }

pub fn WagonPicture.follow(edit self, railway: Railway, spare: F32, seconds: F32) {
  // Once a line has gone there may be no rails to roll on, so the wagons go straight to their
  // places.
  routes = railway.lines.map(line => line.route)
  if @routes.any(route => not routes.has(route)) { @shown.clear() }
  @routes = routes

  @berths = @standing(railway) + railway.lines.flat_map(line => moving(line, spare))
  for edit berth in @berths {
    edit at = @shown.get_or_insert(berth.wagon.id, berth.pose.at)
    gap = berth.pose.at - at
    at += gap.normalize_or_zero() * min(gap.length(), shunting_speed * seconds)
    berth.pose.at = at
  }
}

fn moving(line: Line, spare: F32) -> List<Berth> {
  run = line.run else return []
  crossing = Crossing.of(line, spare)
  var berths = List<Berth>()
  for k, wagon in run.down {
    is_far = crossing.is_down_far
    berths.push(Berth {
      wagon,
      pose: crossing.track.pose(crossing.going_down(k, run.down.size), is_far),
      is_far,
    })
  }

  for k, wagon in run.up {
    is_far = not crossing.is_down_far
    berths.push(Berth {
      wagon,
      pose: crossing.track.pose(crossing.going_up(k, run.up.size), is_far),
      is_far,
    })
  }

  berths
}

// A queue stands on the side of the ledge that's away from its line. Behind it stand the wagons in
// the yard, which keep to whichever side they came in on.
fn WagonPicture.standing(self, railway: Railway) -> List<Berth> {
  var sidings = Map<(Spot, Bool), List<Wagon>>()
  for line in railway.lines {
    heads_right = Track.of(line.route).heading() > 0
    sidings.get_or_insert((line.route.head, not heads_right), []).extend(line.head)
    sidings.get_or_insert((line.route.foot, heads_right), []).extend(line.foot)
  }

  for spot, station in railway.stations {
    for wagon in station.yard {
      is_right = @shown.get(wagon.id) is some(at) and at.x > place_of(spot).x
      sidings.get_or_insert((spot, is_right), []).push(wagon)
    }
  }

  var berths = List<Berth>()
  for (spot, is_right), wagons in sidings { berths.append(line_up(wagons, spot, is_right)) }
  berths
}

// Wagons fill the near road and then the far one. If both are full, they close up.
fn line_up(wagons: [Wagon], spot: Spot, is_right: Bool) -> List<Berth> {
  room = if spot == harbor and not is_right { 7 } else { 3 }
  per_road = max(room, wagons.size.ceil_div(2))
  spacing = min(wagon_length, (F32(room - 1) * wagon_length + 8) / F32(per_road - 1))
  List.filled_by(wagons.size, k => {
    is_far = k >= per_road
    along = (front_of_queue + spacing * F32(k % per_road)) * if is_right { 1 } else { -1 }
    at = place_of(spot) + vec2(along, 0) + if is_far { far_road } else { Vec2.zero() }
    Berth { wagon: wagons[k], pose: Pose { at }, is_far }
  })
}

pub fn WagonPicture.draw(self, edit sketch: Sketch, lines: [Line], spare: F32) {
  for line in lines {
    crossing = Crossing.of(line, spare)
    if crossing.is_roped {
      works.draw_drum_house(edit sketch, crossing.track, crossing.paid_out(), line.run is not none)
    }
  }

  for is_far in [true, false] {
    for line in lines {
      draw_haulage(edit sketch, line, Crossing.of(line, spare), is_far)
    }

    for berth in @berths {
      if berth.is_far == is_far {
        rolling_stock.draw_wagon(edit sketch, berth.pose, berth.wagon.cargo)
      }
    }
  }
}

// Draws whatever pulls the wagons on one of a line's roads.
fn draw_haulage(edit sketch: Sketch, line: Line, crossing: Crossing, is_far: Bool) {
  is_down = is_far == crossing.is_down_far
  if crossing.is_roped {
    water = if is_down { line.run?.water else line.tank } else { 0 }
    distance = if is_down { crossing.falling_tank() } else { crossing.rising_tank() }
    draw_rope_end(
      edit sketch,
      crossing.track,
      distance,
      is_far,
      F32(water) * (1 - crossing.drained()),
    )
    if water > 0 {
      rolling_stock.draw_splash(edit sketch, crossing.track.point(distance), crossing.drained())
    }

    return
  }

  run = line.run else return
  count = if is_down { run.down.size } else { run.up.size }
  if count == 0 { return }
  distance = if is_down { crossing.going_down(-1, count) } else { crossing.going_up(-1, count) }
  facing = crossing.track.heading() * if is_down { 1 } else { -1 }
  rolling_stock.draw_pony(
    edit sketch,
    Pose { ..crossing.track.pose(distance, is_far), facing },
    distance,
  )
}

fn draw_rope_end(edit sketch: Sketch, track: Track, distance: F32, is_far: Bool, water: F32) {
  (tank, roller) = (track.pose(distance, is_far), track.pose(12, is_far))
  lift = vec2(0, -4.5).rotate(tank.axis)
  sketch.add(stroke(works.drum_of(track), roller.at + lift, 1.2, paint.sawn))
  sketch.add(stroke(roller.at + lift, tank.at + lift, 1.2, paint.log))
  rolling_stock.draw_tank(edit sketch, tank, saturate(water / F32(heaviest)).sqrt())
  sketch.lamps.push(Lamp { at: tank.at + lift * 3, reach: 60 })
}
