import ../rules/wagon { Wagon }

fn at(column: survey.Column, level: survey.Level) -> Spot { Spot { column, level } }

test "a wagon takes the direct line, or else goes round" {
  (a, b, c) = (at(20, 1), at(30, 1), at(26, 3))
  var lines = [Line(survey.survey(a, b)), Line(survey.survey(b, c))].map(line => line)
  expect Paths(lines).first_line(a, c) == 0 and Paths(lines).first_line(c, a) == 1

  lines.push(Line(survey.survey(a, c)))
  expect Paths(lines).first_line(a, c) == 2 and Paths(lines).first_line(a, b) == 0
}

test "there's no way between lines that don't meet" {
  paths =
    Paths([Line(survey.survey(at(20, 1), at(30, 1))), Line(survey.survey(at(40, 1), at(50, 1)))])
  expect paths.joins(at(20, 1), at(30, 1)) and not paths.joins(at(20, 1), at(50, 1))
}

// The ticks that the quickest journey takes, found by trying every way that has no loop and climbs
// no blocked incline.
fn search(lines: [Line], from: Spot, goal: Spot, visited: [Spot]) -> Int? {
  if from == goal { return 0 }
  var times = List<Int>()
  for line in lines {
    for (near, far) in [(line.route.head, line.route.foot), (line.route.foot, line.route.head)] {
      if near != from or visited.has(far) { continue }
      if far.level > near.level and line.is_blocked() { continue }
      rest = search(lines, far, goal, visited + [from]) else continue
      times.push(line.route.ticks + 40 + rest)
    }
  }

  times.min()
}

const spots: List<Spot> = [at(20, 1), at(30, 1), at(26, 3), at(38, 2), at(44, 4)]

fn possible_lines() -> List<Line> {
  var possible = List<Line>()
  for k, a in spots {
    for b in spots[..k] {
      possible.push(Line(survey.survey(a, b) catch _ { continue }))
    }
  }

  possible
}

test "in every layout of five ledges, the first lines lead the quickest way" {
  // Only the first and the last are too far apart.
  possible = possible_lines()
  expect possible.size == 9
  for layout in 0..512 {
    lines = List.filled_by(9, k => k).filter(k => (layout >> k) % 2 == 1).map(k => possible[k])
    paths = Paths(lines)
    for from in spots {
      for goal in spots {
        quickest = search(lines, from, goal, [])
        expect follow(paths, lines, from, goal) == quickest and paths.ticks(from, goal) == quickest
      }
    }
  }
}

// How long a wagon takes if it does as it's told at each ledge.
fn follow(paths: Paths, lines: [Line], from: Spot, goal: Spot) -> Int? {
  if from == goal { return 0 }
  route = lines[try paths.first_line(from, goal)].route
  expect route.touches(from)
  route.ticks + 40 + try follow(paths, lines, route.other_end(from), goal)
}

// A tramway is never blocked, however long its wagon waits.
fn with_long_wait(take line: Line) -> Line {
  line.join(line.route.foot, Wagon { id: 0 })
  for _ in 0..600 { _ = line.advance() }
  line
}

// The same as `follow`, for a wagon that keeps off the blocked inclines.
fn follow_round(lines: [Line], from: Spot, goal: Spot) -> Int? {
  if from == goal { return 0 }
  route = lines[try way_round(lines, from, goal)].route
  expect route.touches(from)
  route.ticks + 40 + try follow_round(lines, route.other_end(from), goal)
}

test "with any of those lines missing or blocked, the way round is the quickest that there is" {
  set_time_limit(120s)
  clear = possible_lines()
  blocked = clear.map(line => with_long_wait(line))
  expect blocked.count(line => line.is_blocked()) == 8
  for layout in 0..3.pow(9) {
    var lines = List<Line>()
    for k in 0..9 {
      match layout / 3.pow(k) % 3 {
        0 => lines.push(clear[k])
        1 => lines.push(blocked[k])
        else => {}
      }
    }

    for from in spots {
      reached = within_reach(lines, from)
      for goal in spots {
        quickest = search(lines, from, goal, [])
        expect follow_round(lines, from, goal) == quickest
        expect reached.has(goal) == (quickest is not none)
      }
    }
  }
}
