// The quickest way between any two spots that the lines join, and the way that a wagon takes.
import ../rules/line { Line }
import ../rules/survey { Spot }
import ./nearness {
  Span, brings_nearer, climbs_a_block, has_way, has_way_round, is_quicker, is_within, may_take,
}

// Each change of line costs about this many ticks, and each wagon in its queue this many more.
const change_ticks = 40
const ticks_per_queued = 10

// A line, as it's taken from one of its ends.
data Leg { line: Size, from: Spot, to: Spot, ticks: Int } where ticks > 0

// The ticks that it takes to get to some goal, from each spot that has a way there.
type Times = Map<Spot, Int>

// The times to each goal, whatever is queueing or blocked.
pub type Paths { times: Map<Spot, Times> }

pub fn Paths.new(lines: [Line]) -> Paths {
  legs = legs_of(lines, avoids_blocks: false)
  goals = Set.of(legs.map(leg => leg.to)).keys()
  Paths { times: Map.of(goals, goal => (goal, times_to(goal, legs))) }
}

pub fn Paths.ticks(self, from: Spot, to: Spot) -> Int? {
  if from == to { 0 } else { @times.get(to)?.get(from) }
}

pub fn Paths.joins(self, from: Spot, to: Spot) -> Bool { @ticks(from, to) is not none }

// `line` is the first one to take, and `ticks` is for the whole journey, with its queues.
pub data Way { line: Size, ticks: Int }

// Queues and blocks change from one tick to the next, so this is worked out afresh each time.
pub fn best_way(lines: [Line], from: Spot, goal: Spot) -> Way? {
  claim if result is some(way) {
    way.line < lines.size
      and brings_nearer(lines, lines[way.line], from, goal)
      and not (climbs_a_block(lines[way.line], from) and has_way_round(lines, from, goal))
  } else {
    from == goal or not has_way(lines, from, goal, false)
  }

  if from == goal { return none }
  quickest_way(lines, from, goal, avoids_blocks: true)
    else quickest_way(lines, from, goal, avoids_blocks: false)
}

// Only the legs that lead nearer the goal are considered, so no queue can send a wagon in a circle.
fn quickest_way(lines: [Line], from: Spot, goal: Spot, avoids_blocks: Bool) -> Way? {
  claim if result is some(way) {
    way.line < lines.size
      and may_take(lines[way.line], from, avoids_blocks)
      and has_way(lines, from, goal, avoids_blocks)
      and is_quicker(lines, lines[way.line].route.other_end(from), from, goal, avoids_blocks)
  } else {
    from == goal or not has_way(lines, from, goal, avoids_blocks)
  }

  legs = legs_of(lines, avoids_blocks)
  clear = times_to(goal, legs)
  proof times_tell_ways(clear, legs, lines, goal, avoids_blocks)
  onward = onward_legs(legs, clear, lines)
  queued = times_to(goal, onward)

  // The legs are in order of building, and the first wins a tie.
  var best: Way? = none
  for at, leg in onward {
    invariant if best is some(way) {
      any taken in onward { taken.from == from and taken.line == way.line }
    } else {
      every passed in onward[..at] { passed.from != from }
    }

    if leg.from != from { continue }
    ticks = leg.ticks + queued[leg.to]
    if best is some(way) and way.ticks <= ticks { continue }
    best = Way { line: leg.line, ticks }
  }

  best
}

// The legs that lead nearer the goal, with the time for their queues added.
fn onward_legs(legs: [Leg], clear: Times, lines: [Line]) -> List<Leg> {
  claim every kept in result {
    leads_nearer(kept, clear) and any leg in legs { is_same_leg(kept, leg) }
  }

  claim every leg in legs {
    if leads_nearer(leg, clear) {
      any kept in result { is_same_leg(kept, leg) }
    }
  }

  var onward = List<Leg>()
  for leg in legs {
    rest = clear.get(leg.to) else continue
    if rest >= clear[leg.from] { continue }
    line = lines[leg.line]
    queueing = if leg.from == line.route.head { line.head.size } else { line.foot.size }
    onward.push(Leg { ..leg, ticks: leg.ticks + ticks_per_queued * queueing })
  }

  onward
}

fn legs_of(lines: [Line], avoids_blocks: Bool) -> List<Leg> {
  claim are_legs_of(result, lines, avoids_blocks)

  var legs = List<Leg>()
  for at, line in lines {
    (head, foot, ticks) = (line.route.head, line.route.foot, line.route.ticks + change_ticks)
    legs.push(Leg { line: at, from: head, to: foot, ticks })
    if avoids_blocks and line.is_blocked() { continue }
    legs.push(Leg { line: at, from: foot, to: head, ticks })
  }

  legs
}

// Keeps extending the ways that are known by one leg, until none gets any quicker.
fn times_to(goal: Spot, legs: [Leg]) -> Times {
  claim are_attainable(result, goal, legs) and are_settled(result, legs)

  var times = Map<Spot, Int>()
  times[goal] = 0
  while improve(edit times, goal, legs) {}
  times
}

fn improve(edit times: Times, goal: Spot, legs: [Leg]) -> Bool {
  claim if are_attainable(old times, goal, legs) { are_attainable(times, goal, legs) }
  claim result or are_settled(times, legs)

  var has_improved = false
  for leg in legs {
    ticks = leg.ticks + (times.get(leg.to) else continue)
    if times.get(leg.from) is some(known) and known <= ticks { continue }
    times[leg.from] = ticks
    has_improved = true
  }

  has_improved
}

// The spots that a wagon could get to without climbing a blocked incline.
pub fn within_reach(lines: [Line], from: Spot) -> Set<Spot> {
  var reached = Set.of([from]), known = 0
  while known < reached.size {
    known = reached.size
    for line in lines {
      if reached.has(line.route.head) { reached.add(line.route.foot) }
      if reached.has(line.route.foot) and not line.is_blocked() { reached.add(line.route.head) }
    }
  }

  reached
}

// ## The proofs

spec fn is_leg_of(leg: Leg, line: Line, avoids_blocks: Bool) -> Bool {
  may_take(line, leg.from, avoids_blocks)
    and leg.to == line.route.other_end(leg.from)
    and leg.ticks == line.route.ticks + 40
}

spec fn are_legs_of(legs: [Leg], lines: [Line], avoids_blocks: Bool) -> Bool {
  (every leg in legs {
    leg.line < lines.size and is_leg_of(leg, lines[leg.line], avoids_blocks)
  })
    and every line in lines {
      every from: Spot {
        if may_take(line, from, avoids_blocks) {
          any leg in legs { leg.from == from and is_leg_of(leg, line, avoids_blocks) }
        }
      }
    }
}

spec fn is_same_leg(a: Leg, b: Leg) -> Bool {
  a.line == b.line and a.from == b.from and a.to == b.to
}

spec fn leads_nearer(leg: Leg, times: Times) -> Bool {
  times.has(leg.to) and times.has(leg.from) and times[leg.to] < times[leg.from]
}

// Whether each time is long enough for some leg, and the time from its far end.
spec fn are_attainable(times: Times, goal: Spot, legs: [Leg]) -> Bool {
  times.get(goal) == 0 and every spot, ticks in times {
    ticks >= 0
      and (spot == goal or any leg in legs {
        leg.from == spot and times.has(leg.to) and leg.ticks + times[leg.to] <= ticks
      })
  }
}

// Whether no leg would give a quicker time.
spec fn are_settled(times: Times, legs: [Leg]) -> Bool {
  every leg in legs {
    if times.has(leg.to) {
      times.has(leg.from) and times[leg.from] <= leg.ticks + times[leg.to]
    }
  }
}

// Times that are both attainable and settled are the quickest that there are.
proof fn are_quickest(
  times: Times,
  legs: [Leg],
  lines: [Line],
  from: Spot,
  goal: Spot,
  ticks: Int,
  avoids_blocks: Bool,
) {
  require are_legs_of(legs, lines, avoids_blocks)
  require are_attainable(times, goal, legs) and are_settled(times, legs)
  claim is_within(lines, from, goal, ticks, avoids_blocks)
    == (times.has(from) and times[from] <= ticks)
  decreases max(ticks + 1, 0)

  if ticks < 0 { return }
  prove every line in lines {
    spec (next, left) = (line.route.other_end(from), ticks - line.route.ticks - 40)
    is_within(lines, next, goal, left, avoids_blocks) == (times.has(next) and times[next] <= left)
  } by {
    are_quickest(
      times,
      legs,
      lines,
      line.route.other_end(from),
      goal,
      ticks - line.route.ticks - 40,
      avoids_blocks,
    )
  }
}

// So they tell which spots have a way, and which legs lead nearer.
proof fn times_tell_ways(
  times: Times,
  legs: [Leg],
  lines: [Line],
  goal: Spot,
  avoids_blocks: Bool,
) {
  require are_legs_of(legs, lines, avoids_blocks)
  require are_attainable(times, goal, legs) and are_settled(times, legs)
  claim every spot: Spot { has_way(lines, spot, goal, avoids_blocks) == times.has(spot) } by {
    prove every span: Span {
      if is_within(lines, spot, goal, span.ticks, avoids_blocks) { times.has(spot) }
    } by {
      are_quickest(times, legs, lines, spot, goal, span.ticks, avoids_blocks)
    }

    if times.has(spot) {
      spec span = Span { ticks: times[spot] }
      are_quickest(times, legs, lines, spot, goal, span.ticks, avoids_blocks)
    }
  }

  claim every leg in legs {
    if leads_nearer(leg, times) { is_quicker(lines, leg.to, leg.from, goal, avoids_blocks) }
  } by {
    if times.has(leg.to) {
      spec span = Span { ticks: times[leg.to] }
      are_quickest(times, legs, lines, leg.to, goal, span.ticks, avoids_blocks)
      are_quickest(times, legs, lines, leg.from, goal, span.ticks, avoids_blocks)
    }
  }
}
