import ../rules/wagon { Wagon }
import ../testing/spots { at, landing, matilda }
import ./game { Game }
import ./places { harbor }

fn first_line(lines: [Line], from: Spot, goal: Spot) -> Size? { best_way(lines, from, goal)?.line }

test "a wagon takes the direct line, or else goes round" {
  (a, b, c) = (at(20, 1), at(30, 1), at(26, 3))
  var lines: List<Line> = [Line(survey.survey(a, b)), Line(survey.survey(b, c))]
  expect first_line(lines, a, c) == 0 and first_line(lines, c, a) == 1

  lines.push(Line(survey.survey(a, c)))
  expect first_line(lines, a, c) == 2 and first_line(lines, a, b) == 0
}

test "there's no way between lines that don't meet" {
  paths =
    Paths([Line(survey.survey(at(20, 1), at(30, 1))), Line(survey.survey(at(40, 1), at(50, 1)))])
  expect paths.joins(at(20, 1), at(30, 1)) and not paths.joins(at(20, 1), at(50, 1))
}

// The ticks that the quickest journey takes without queues, found by trying every way that has no
// loop.
fn search(
  lines: [Line],
  from: Spot,
  goal: Spot,
  visited: [Spot],
  avoids_blocks: Bool = true,
) -> Int? {
  if from == goal { return 0 }
  var times = List<Int>()
  for line in lines {
    for (near, far) in [(line.route.head, line.route.foot), (line.route.foot, line.route.head)] {
      if near != from or visited.has(far) { continue }
      if avoids_blocks and far.level > near.level and line.is_blocked() { continue }
      rest = search(lines, far, goal, visited + [from], avoids_blocks: avoids_blocks) else continue
      times.push(line.route.ticks + 40 + rest)
    }
  }

  times.min()
}

// Every way on which each line leads nearer the goal, with what it costs. That's each line's
// running time, four seconds for the change, and a second for each wagon in its queue.
fn all_ways(lines: [Line], from: Spot, goal: Spot, avoids_blocks: Bool) -> List<Way> {
  here = search(lines, from, goal, [], avoids_blocks: avoids_blocks) else return []
  var ways = List<Way>()
  for index, line in lines {
    (head, foot) = (line.route.head, line.route.foot)
    for (near, far, queue) in [(head, foot, line.head.size), (foot, head, line.foot.size)] {
      if near != from or (avoids_blocks and far.level > near.level and line.is_blocked()) {
        continue
      }

      there = search(lines, far, goal, [], avoids_blocks: avoids_blocks) else continue
      if there >= here { continue }
      ticks = line.route.ticks + 40 + 10 * queue
      if far == goal { ways.push(Way { line: index, ticks }) }
      for rest in all_ways(lines, far, goal, avoids_blocks) {
        ways.push(Way { line: index, ticks: ticks + rest.ticks })
      }
    }
  }

  ways
}

fn model_way(lines: [Line], from: Spot, goal: Spot) -> Way? {
  avoids_blocks = search(lines, from, goal, []) is not none
  all_ways(lines, from, goal, avoids_blocks).min_by(way => (way.ticks, way.line))
}

const five_ledges: List<Spot> = [at(20, 1), at(30, 1), at(26, 3), at(38, 2), at(44, 4)]

fn possible_lines() -> List<Line> {
  var possible = List<Line>()
  for k, a in five_ledges {
    for b in five_ledges[..k] {
      possible.push(Line(survey.survey(a, b) catch _ { continue }))
    }
  }

  possible
}

test "in every layout of five ledges, the first lines lead the quickest way" {
  // Only the first and the last are too far apart.
  possible = possible_lines()
  expect possible.size == 9
  for layout in 0..512 {
    lines = List.filled_by(9, k => k).filter(k => (layout >> k) % 2 == 1).map(k => possible[k])
    paths = Paths(lines)
    for from in five_ledges {
      for goal in five_ledges {
        quickest = search(lines, from, goal, [])
        expect follow(lines, from, goal) == quickest and paths.ticks(from, goal) == quickest
      }
    }
  }
}

// How long a wagon takes if it does as it's told at each ledge.
fn follow(lines: [Line], from: Spot, goal: Spot) -> Int? {
  if from == goal { return 0 }
  route = lines[try first_line(lines, from, goal)].route
  expect route.touches(from)
  route.ticks + 40 + try follow(lines, route.other_end(from), goal)
}

// A tramway is never blocked, however long its wagon waits.
fn with_long_wait(take line: Line) -> Line {
  line.join(line.route.foot, Wagon { id: 0 })
  for _ in 0..600 { _ = line.advance() }
  line
}

test "with any of those lines missing or blocked, the way round is the quickest that there is" {
  set_time_limit(120s)
  clear = possible_lines()
  blocked = clear.map(line => with_long_wait(line))
  expect blocked.count(line => line.is_blocked()) == 8
  for layout in 0..3.pow(9) {
    var lines = List<Line>()
    for k in 0..9 {
      match layout / 3.pow(k) % 3 {
        0 => lines.push(clear[k])
        1 => lines.push(blocked[k])
        else => {}
      }
    }

    // No other queue is on a way round.
    has_tramway_queue = lines.any(line => line.route.gear is :pony and line.foot.size > 0)
    for from in five_ledges {
      reached = within_reach(lines, from)
      for goal in five_ledges {
        quickest = search(lines, from, goal, [])
        expect best_way(lines, from, goal) == model_way(lines, from, goal)
        expect quickest is none or has_tramway_queue or follow(lines, from, goal) == quickest
        expect reached.has(goal) == (quickest is not none)
      }
    }
  }
}

// ## Queues

fn queue_up(edit line: Line, end: Spot, wagons: Int) {
  for id in 0..wagons { line.join(end, Wagon { id }) }
}

// The opening lines with no wagons, and then Matilda to Harbor.
fn with_second_way_down() -> List<Line> {
  Game().railway.lines.map(line => Line(line.route)) + [Line(survey.survey(matilda, harbor))]
}

test "slate takes the new incline until its queue makes the old way quicker" {
  var lines = with_second_way_down()
  expect best_way(lines, matilda, harbor) == Way { line: 4, ticks: 169 }
  queue_up(edit lines[4], matilda, 7)
  expect best_way(lines, matilda, harbor) == Way { line: 4, ticks: 239 }
  queue_up(edit lines[4], matilda, 1)
  expect best_way(lines, matilda, harbor) == Way { line: 1, ticks: 244 }

  // A queue further along the way counts too, and one at the far end of a line doesn't.
  queue_up(edit lines[0], landing, 1)
  expect best_way(lines, matilda, harbor) == Way { line: 4, ticks: 249 }
  queue_up(edit lines[4], harbor, 20)
  expect best_way(lines, matilda, harbor) == Way { line: 4, ticks: 249 }
}

test "slate joins a long queue, and doesn't climb away from the harbor to avoid it" {
  var lines = with_second_way_down()
  queue_up(edit lines[0], landing, 30)
  expect best_way(lines, landing, harbor) == Way { line: 0, ticks: 424 }
  expect lines[1].route.ticks + 40 + lines[4].route.ticks + 40 == 289
}

test "on a tie, a wagon takes the line that was built first" {
  (top, left, right, bottom) = (at(35, 3), at(30, 2), at(40, 2), at(35, 1))
  for (first, second) in [(left, right), (right, left)] {
    ends = [(second, bottom), (top, first), (top, second), (first, bottom)]
    var lines = ends.map(((a, b)) => Line(survey.survey(a, b)))
    expect first_line(lines, top, bottom) == 1 and first_line(lines, bottom, top) == 0
    queue_up(edit lines[3], first, 1)
    expect first_line(lines, top, bottom) == 2
  }
}

test "a ledge that's just as far from the goal isn't nearer" {
  (left, right, bottom) = (at(30, 2), at(40, 2), at(35, 1))
  ends = [(left, bottom), (right, bottom), (left, right)]
  var lines = ends.map(((a, b)) => Line(survey.survey(a, b)))
  queue_up(edit lines[0], left, 50)
  expect first_line(lines, left, bottom) == 0
}

test "what's nearer goes by the way round, for a wagon that has one" {
  var lines = with_second_way_down()
  lines[0] = with_long_wait(lines[0])
  queue_up(edit lines[4], harbor, 40)
  expect first_line(lines, harbor, landing) == 4 and first_line(lines, matilda, landing) == 1

  // With that blocked as well, the blocks make no difference.
  lines[4] = with_long_wait(lines[4])
  expect first_line(lines, harbor, landing) == 0 and first_line(lines, harbor, matilda) == 0
}

type Queue = Int where 0 <= it <= 30
data Laid { choice: u8, at_head: Queue, at_foot: Queue, is_blocked: Bool }

test "whatever is queueing or blocked, a wagon takes the model's way and passes no ledge twice" (
  layout: [Laid; 12],
) {
  var lines = List<Line>(), unbuilt = possible_lines()
  for laid in layout {
    if unbuilt.is_empty() or laid.choice % 3 == 2 { continue }
    var line = unbuilt.remove(laid.choice % unbuilt.size)
    if laid.is_blocked {
      line = with_long_wait(line)
    } else {
      queue_up(edit line, line.route.head, laid.at_head)
    }

    queue_up(edit line, line.route.foot, laid.at_foot)
    lines.push(line)
  }

  for from in five_ledges {
    for goal in five_ledges {
      expect best_way(lines, from, goal) == model_way(lines, from, goal)
      var here = from, passed = Set.of([from])
      while first_line(lines, here, goal) is some(line) {
        here = lines[line].route.other_end(here)
        expect not passed.has(here)
        passed.add(here)
      }

      expect (here == goal) == Paths(lines).joins(from, goal)
    }
  }
}
