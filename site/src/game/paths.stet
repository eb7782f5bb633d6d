// The quickest way between any two spots that the lines join.
import ../rules/line { Line, blocks_the_way }
import ../rules/survey { Spot }

// Each change of line costs about this many ticks of queueing.
const change_ticks = 40

// `line` is the first one to take, and `ticks` is for the whole journey.
pub data Way { line: Size, ticks: Int }

pub type Paths { ways: Map<(Spot, Spot), Way> }

// Keeps extending the ways that are known by one line, until none gets any quicker.
pub fn Paths.new(lines: [Line]) -> Paths {
  var paths = Paths { ways: Map() }
  goals = Set.of(lines.flat_map(line => [line.route.head, line.route.foot]))
  for goal in goals {
    while paths.improve(lines, goal) {}
  }

  paths
}

// The first line of the quickest way that climbs no blocked incline, if there's such a way. Blocks
// come and go from one tick to the next, so this is worked out afresh each time.
pub fn way_round(lines: [Line], from: Spot, goal: Spot) -> Size? {
  claim if result is some(at) {
    at < lines.size and not climbs_a_block(lines[at], from)
  } else {
    from == goal or not has_way_round(lines, from, goal)
  }

  var paths = Paths { ways: Map() }
  while paths.improve(lines, goal, avoids_blocks: true) {}

  prove every stops: List<Spot> {
    if stops.last() == goal and is_open_way(lines, stops) { paths.joins(stops[0], goal) }
  } by {
    if stops.last() == goal and is_open_way(lines, stops) { misses_no_way(paths, lines, stops, 0) }
  }

  paths.first_line(from, goal)
}

// The spots that a wagon could get to without climbing a blocked incline.
pub fn within_reach(lines: [Line], from: Spot) -> Set<Spot> {
  var reached = Set.of([from]), known = 0
  while known < reached.size {
    known = reached.size
    for line in lines {
      if reached.has(line.route.head) { reached.add(line.route.foot) }
      if reached.has(line.route.foot) and not line.is_blocked() { reached.add(line.route.head) }
    }
  }

  reached
}

fn Paths.improve(edit self, lines: [Line], goal: Spot, avoids_blocks: Bool = false) -> Bool {
  claim if avoids_blocks and climbs_no_block(old self, lines) { climbs_no_block(self, lines) }
  claim result or every line in lines { is_settled(self, line, goal) }

  var has_improved = false
  for index, line in lines {
    for from in [line.route.head, line.route.foot] {
      if avoids_blocks and from == line.route.foot and line.is_blocked() { continue }
      rest = @ticks(line.route.other_end(from), goal) else continue
      ticks = line.route.ticks + change_ticks + rest
      if @ticks(from, goal) is some(known) and known <= ticks { continue }
      @ways[(from, goal)] = Way { line: index, ticks }
      has_improved = true
    }
  }

  has_improved
}

pub fn Paths.ticks(self, from: Spot, to: Spot) -> Int? {
  if from == to { 0 } else { @ways.get((from, to))?.ticks }
}

pub fn Paths.joins(self, from: Spot, to: Spot) -> Bool { @ticks(from, to) is not none }

pub fn Paths.first_line(self, from: Spot, to: Spot) -> Size? { @ways.get((from, to))?.line }

// ## The claims' terms

pub spec fn climbs_a_block(line: Line, from: Spot) -> Bool {
  from == line.route.foot and blocks_the_way(line)
}

// Whether a line takes a wagon from one spot to another, without its climbing a blocked incline.
spec fn leads(line: Line, from: Spot, to: Spot) -> Bool {
  line.route.touches(from) and to == line.route.other_end(from) and not climbs_a_block(line, from)
}

spec fn is_open_way(lines: [Line], stops: [Spot]) -> Bool {
  every k in 1..stops.size {
    any line in lines { leads(line, stops[k - 1], stops[k]) }
  }
}

pub spec fn has_way_round(lines: [Line], from: Spot, goal: Spot) -> Bool {
  any stops: List<Spot> {
    stops.first() == from and stops.last() == goal and is_open_way(lines, stops)
  }
}

spec fn climbs_no_block(paths: Paths, lines: [Line]) -> Bool {
  every (from, _), way in paths.ways {
    way.line < lines.size and not climbs_a_block(lines[way.line], from)
  }
}

// Whether the ways that are known can't be extended by this line to anywhere new.
spec fn is_settled(paths: Paths, line: Line, goal: Spot) -> Bool {
  (head, foot) = (line.route.head, line.route.foot)
  (not paths.joins(foot, goal) or paths.joins(head, goal))
    and (not paths.joins(head, goal) or blocks_the_way(line) or paths.joins(foot, goal))
}

proof fn misses_no_way(paths: Paths, lines: [Line], stops: [Spot], at: Int) {
  require 0 <= at < stops.size and is_open_way(lines, stops)
  require every line in lines { is_settled(paths, line, stops[stops.size - 1]) }
  claim paths.joins(stops[at], stops[stops.size - 1])

  if at + 1 < stops.size { misses_no_way(paths, lines, stops, at + 1) }
}
