// The quickest way between any two spots that the lines join, and the way that a wagon takes.
import ../rules/line { Line, blocks_the_way }
import ../rules/survey { Spot }

// Each change of line costs about this many ticks, and each wagon in its queue this many more.
const change_ticks = 40
const ticks_per_queued = 10

// A line, as it's taken from one of its ends.
data Leg { line: Size, from: Spot, to: Spot, ticks: Int }

// The ticks that it takes to get to some goal, from each spot that has a way there.
type Times = Map<Spot, Int>

// The times to each goal, whatever is queueing or blocked.
pub type Paths { times: Map<Spot, Times> }

pub fn Paths.new(lines: [Line]) -> Paths {
  legs = legs_of(lines, avoids_blocks: false)
  goals = Set.of(legs.map(leg => leg.to)).keys()
  Paths { times: Map.of(goals, goal => (goal, times_to(goal, legs))) }
}

pub fn Paths.ticks(self, from: Spot, to: Spot) -> Int? {
  if from == to { 0 } else { @times.get(to)?.get(from) }
}

pub fn Paths.joins(self, from: Spot, to: Spot) -> Bool { @ticks(from, to) is not none }

// `line` is the first one to take, and `ticks` is for the whole journey, with its queues.
pub data Way { line: Size, ticks: Int }

// Queues and blocks change from one tick to the next, so this is worked out afresh each time.
pub fn best_way(lines: [Line], from: Spot, goal: Spot) -> Way? {
  if from == goal { return none }
  quickest_way(lines, from, goal, avoids_blocks: true)
    else quickest_way(lines, from, goal, avoids_blocks: false)
}

// Only the legs that lead nearer the goal are considered, so no queue can send a wagon in a circle.
fn quickest_way(lines: [Line], from: Spot, goal: Spot, avoids_blocks: Bool) -> Way? {
  legs = legs_of(lines, avoids_blocks)
  clear = times_to(goal, legs)
  onward = legs
    .filter(leg => leads_nearer(leg, clear))
    .map(leg => Leg { ..leg, ticks: leg.ticks + ticks_per_queued * queue_for(leg, lines) })
  queued = times_to(goal, onward)

  // The legs are in order of building, and the first wins a tie.
  onward
    .filter(leg => leg.from == from)
    .map(leg => Way { line: leg.line, ticks: leg.ticks + queued[leg.to] })
    .min_by(way => way.ticks)
}

fn leads_nearer(leg: Leg, times: Times) -> Bool {
  times.get(leg.to) is some(rest) and rest < times[leg.from]
}

fn queue_for(leg: Leg, lines: [Line]) -> Size {
  line = lines[leg.line]
  if leg.from == line.route.head { line.head.size } else { line.foot.size }
}

fn legs_of(lines: [Line], avoids_blocks: Bool) -> List<Leg> {
  var legs = List<Leg>()
  for at, line in lines {
    (head, foot, ticks) = (line.route.head, line.route.foot, line.route.ticks + change_ticks)
    legs.push(Leg { line: at, from: head, to: foot, ticks })
    if avoids_blocks and line.is_blocked() { continue }
    legs.push(Leg { line: at, from: foot, to: head, ticks })
  }

  legs
}

// Keeps extending the ways that are known by one leg, until none gets any quicker.
fn times_to(goal: Spot, legs: [Leg]) -> Times {
  var times = Map<Spot, Int>()
  times[goal] = 0
  while improve(edit times, legs) {}
  times
}

fn improve(edit times: Times, legs: [Leg]) -> Bool {
  var has_improved = false
  for leg in legs {
    ticks = leg.ticks + (times.get(leg.to) else continue)
    if times.get(leg.from) is some(known) and known <= ticks { continue }
    times[leg.from] = ticks
    has_improved = true
  }

  has_improved
}

// The spots that a wagon could get to without climbing a blocked incline.
pub fn within_reach(lines: [Line], from: Spot) -> Set<Spot> {
  var reached = Set.of([from]), known = 0
  while known < reached.size {
    known = reached.size
    for line in lines {
      if reached.has(line.route.head) { reached.add(line.route.foot) }
      if reached.has(line.route.foot) and not line.is_blocked() { reached.add(line.route.head) }
    }
  }

  reached
}

// ## The claims' terms

pub spec fn climbs_a_block(line: Line, from: Spot) -> Bool {
  from == line.route.foot and blocks_the_way(line)
}

// Whether a line takes a wagon from one spot to another, without its climbing a blocked incline.
spec fn leads(line: Line, from: Spot, to: Spot) -> Bool {
  line.route.touches(from) and to == line.route.other_end(from) and not climbs_a_block(line, from)
}

spec fn is_open_way(lines: [Line], stops: [Spot]) -> Bool {
  every k in 1..stops.size {
    any line in lines { leads(line, stops[k - 1], stops[k]) }
  }
}

pub spec fn has_way_round(lines: [Line], from: Spot, goal: Spot) -> Bool {
  any stops: List<Spot> {
    stops.first() == from and stops.last() == goal and is_open_way(lines, stops)
  }
}
