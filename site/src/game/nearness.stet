// What it means for a wagon to have a way, and to get nearer its goal. None of this is ever run.
import ../rules/line { Line, blocks_the_way }
import ../rules/survey { Spot }

pub spec fn climbs_a_block(line: Line, from: Spot) -> Bool {
  from == line.route.foot and blocks_the_way(line)
}

pub spec fn may_take(line: Line, from: Spot, avoids_blocks: Bool) -> Bool {
  line.route.touches(from) and not (avoids_blocks and climbs_a_block(line, from))
}

// Whether the goal can be reached in so many ticks, with no queues and four seconds for each
// change.
pub spec fn is_within(
  lines: [Line],
  from: Spot,
  goal: Spot,
  ticks: Int,
  avoids_blocks: Bool,
) -> Bool {
  decreases max(ticks + 1, 0)

  if ticks < 0 { return false }
  from == goal or any line in lines {
    may_take(line, from, avoids_blocks)
      and is_within(
        lines,
        line.route.other_end(from),
        goal,
        ticks - line.route.ticks - 40,
        avoids_blocks,
      )
  }
}

pub spec data Span { ticks: Int }

pub spec fn has_way(lines: [Line], from: Spot, goal: Spot, avoids_blocks: Bool) -> Bool {
  any span: Span { is_within(lines, from, goal, span.ticks, avoids_blocks) }
}

pub spec fn has_way_round(lines: [Line], from: Spot, goal: Spot) -> Bool {
  has_way(lines, from, goal, true)
}

// Whether the goal can be reached from `near` in a time that it can't be from `far`.
pub spec fn is_quicker(
  lines: [Line],
  near: Spot,
  far: Spot,
  goal: Spot,
  avoids_blocks: Bool,
) -> Bool {
  any span: Span {
    is_within(lines, near, goal, span.ticks, avoids_blocks)
      and not is_within(lines, far, goal, span.ticks, avoids_blocks)
  }
}

// For a wagon at `far` that has a way round the blocked inclines, only such ways count.
spec fn is_nearer(lines: [Line], near: Spot, far: Spot, goal: Spot) -> Bool {
  is_quicker(lines, near, far, goal, has_way_round(lines, far, goal))
}

pub spec fn brings_nearer(lines: [Line], line: Line, from: Spot, goal: Spot) -> Bool {
  line.route.touches(from) and is_nearer(lines, line.route.other_end(from), from, goal)
}

// While no line or block changes, a wagon that's always sent nearer never comes back to a ledge.
pub proof fn never_circles(lines: [Line], stops: [Spot], goal: Spot) {
  require stops.size > 1
  require every k in 1..stops.size { is_nearer(lines, stops[k], stops[k - 1], goal) }
  claim stops[stops.size - 1] != stops[0]

  gets_on(lines, stops, goal, stops.size - 1)
}

// Once a wagon has a way round it keeps one, and until then it goes by the usual times.
proof fn gets_on(lines: [Line], stops: [Spot], goal: Spot, at: Int) {
  require 0 < at < stops.size
  require every k in 1..stops.size { is_nearer(lines, stops[k], stops[k - 1], goal) }
  claim if has_way_round(lines, stops[0], goal) {
    has_way_round(lines, stops[at], goal) and is_quicker(lines, stops[at], stops[0], goal, true)
  } else {
    has_way_round(lines, stops[at], goal) or is_quicker(lines, stops[at], stops[0], goal, false)
  }

  if at == 1 { return }
  gets_on(lines, stops, goal, at - 1)
  quicker_carries_over(
    lines,
    stops[at],
    stops[at - 1],
    stops[0],
    goal,
    has_way_round(lines, stops[0], goal),
  )
}

proof fn quicker_carries_over(
  lines: [Line],
  a: Spot,
  b: Spot,
  c: Spot,
  goal: Spot,
  avoids_blocks: Bool,
) {
  claim if is_quicker(lines, a, b, goal, avoids_blocks)
      and is_quicker(lines, b, c, goal, avoids_blocks) {
    is_quicker(lines, a, c, goal, avoids_blocks)
  }

  prove every less: Span {
    every more: Span {
      if less.ticks <= more.ticks {
        (not is_within(lines, b, goal, less.ticks, avoids_blocks)
            or is_within(lines, b, goal, more.ticks, avoids_blocks))
          and (not is_within(lines, a, goal, less.ticks, avoids_blocks)
            or is_within(lines, a, goal, more.ticks, avoids_blocks))
      }
    }
  } by {
    more_time_will_do(lines, a, goal, less.ticks, more.ticks, avoids_blocks)
    more_time_will_do(lines, b, goal, less.ticks, more.ticks, avoids_blocks)
  }
}

proof fn more_time_will_do(
  lines: [Line],
  from: Spot,
  goal: Spot,
  less: Int,
  more: Int,
  avoids_blocks: Bool,
) {
  claim if less <= more and is_within(lines, from, goal, less, avoids_blocks) {
    is_within(lines, from, goal, more, avoids_blocks)
  }

  decreases max(less + 1, 0)

  if less < 0 or less > more { return }
  prove every line in lines {
    spec (next, taken) = (line.route.other_end(from), line.route.ticks + 40)
    not is_within(lines, next, goal, less - taken, avoids_blocks)
      or is_within(lines, next, goal, more - taken, avoids_blocks)
  } by {
    spec taken = line.route.ticks + 40
    more_time_will_do(
      lines,
      line.route.other_end(from),
      goal,
      less - taken,
      more - taken,
      avoids_blocks,
    )
  }
}
