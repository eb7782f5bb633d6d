// The quickest way between any two spots that the lines join.
import ../rules/line { Line, blocks_the_way }
import ../rules/survey { Spot }

// Each change of line costs about this many ticks of queueing.
const change_ticks = 40

// `line` is the first one to take, and `ticks` is for the whole journey.
pub data Way { line: Size, ticks: Int }

pub type Paths { ways: Map<(Spot, Spot), Way> }

// Keeps extending the ways that are known by one line, until none gets any quicker.
pub fn Paths.new(lines: [Line]) -> Paths {
  var paths = Paths { ways: Map() }
  goals = Set.of(lines.flat_map(line => [line.route.head, line.route.foot]))
  for goal in goals {
    while paths.improve(lines, goal) {}
  }

  paths
}

fn Paths.improve(edit self, lines: [Line], goal: Spot) -> Bool {
  var has_improved = false
  for index, line in lines {
    for from in [line.route.head, line.route.foot] {
      rest = @ticks(line.route.other_end(from), goal) else continue
      ticks = line.route.ticks + change_ticks + rest
      if @ticks(from, goal) is some(known) and known <= ticks { continue }
      @ways[(from, goal)] = Way { line: index, ticks }
      has_improved = true
    }
  }

  has_improved
}

pub fn Paths.ticks(self, from: Spot, to: Spot) -> Int? {
  if from == to { 0 } else { @ways.get((from, to))?.ticks }
}

pub fn Paths.joins(self, from: Spot, to: Spot) -> Bool { @ticks(from, to) is not none }

pub fn Paths.first_line(self, from: Spot, to: Spot) -> Size? { @ways.get((from, to))?.line }

// ## The claims' terms

pub spec fn climbs_a_block(line: Line, from: Spot) -> Bool {
  from == line.route.foot and blocks_the_way(line)
}

// Whether a line takes a wagon from one spot to another, without its climbing a blocked incline.
spec fn leads(line: Line, from: Spot, to: Spot) -> Bool {
  line.route.touches(from) and to == line.route.other_end(from) and not climbs_a_block(line, from)
}

spec fn is_open_way(lines: [Line], stops: [Spot]) -> Bool {
  every k in 1..stops.size {
    any line in lines { leads(line, stops[k - 1], stops[k]) }
  }
}

pub spec fn has_way_round(lines: [Line], from: Spot, goal: Spot) -> Bool {
  any stops: List<Spot> {
    stops.first() == from and stops.last() == goal and is_open_way(lines, stops)
  }
}
