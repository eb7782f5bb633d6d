// Where the wagons of a run have got to, as distances along their track. A rake is a string of
// them.
import shading { mix, smoothstep }
import ../rules/line { Line }
import ./track { Track }

pub const wagon_length: F32 = 23

// How far from the middle of a ledge the first wagon of a queue stands.
pub const front_of_queue: F32 = 20

// The share of an incline's run that's spent hitching on, and the same again in unhitching.
const hitching: F32 = 0.16

// The ballast tanks stop this far short of the ends.
const tank_margin: F32 = 15

// `progress` runs from 0 to 1, and is 0 on an idle line. The two ends of a rope change places with
// each run, so the roads take turns at being the downward one.
pub data Crossing { track: Track, is_roped: Bool, progress: F32, is_down_far: Bool }

// `spare` is the part of a tick that has passed since the game's last step.
pub fn Crossing.of(line: Line, spare: F32) -> Crossing {
  is_roped = line.route.gear is :rope(_)
  finished_runs = if line.run is none { line.runs } else { line.runs - 1 }
  Crossing {
    track: Track.of(line.route),
    is_roped,
    progress: line.run.map(run => (F32(run.elapsed) + spare) / F32(line.route.ticks)) else 0,
    is_down_far: is_roped and finished_runs % 2 == 1,
  }
}

pub fn Crossing.paid_out(self) -> F32 {
  smoothstep(hitching * 0.7, 1 - hitching * 0.7, @progress) * (@track.length() - 2 * tank_margin)
}

pub fn Crossing.falling_tank(self) -> F32 { tank_margin + @paid_out() }

pub fn Crossing.rising_tank(self) -> F32 { @track.length() - @falling_tank() }

// The ballast is let go at the foot, while the wagons are unhitched.
pub fn Crossing.drained(self) -> F32 { smoothstep(1 - hitching, 1, @progress) }

// A long rake is drawn closed up, so that it fits on a ledge.
fn spacing(count: Int) -> F32 { min(wagon_length, 100 / F32(count)) }

// Wagon `k` of the `count` that set out from the head. The first leads, and a pony is number -1.
pub fn Crossing.going_down(self, k: Int, count: Int) -> F32 {
  start = -front_of_queue - spacing(count) * F32(k)
  if @is_roped {
    hitched = @falling_tank() + spacing(count) * F32(count - k) - 3
    return mix(start, hitched, smoothstep(0, hitching, @progress))
  }

  journey = @track.length() + 2 * front_of_queue + spacing(count) * F32(count - 1)
  start + journey * mix(@progress, smoothstep(0, 1, @progress), 0.5)
}

// On an incline, going up is going down played backward.
pub fn Crossing.going_up(self, k: Int, count: Int) -> F32 {
  if not @is_roped { return @track.length() - @going_down(k, count) }
  Crossing { ..self, progress: 1 - @progress }.going_down(count - 1 - k, count)
}
