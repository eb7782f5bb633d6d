// What has been shipped, cut and carried lately, minute by minute. Nothing in play reads it.
import json { Json }
import ../rules/line { Line }
import ../rules/survey { Route }
import ./places { Gallery }
import ./reckoning { Figure, Measure, amount, carried, measured }

pub const minute_ticks = 600
const covered_minutes = 5
pub const charted_minutes = 30

// A line's runs, the wagons that they took each way, and the water that they used.
pub data Traffic { runs: Size = 0, down: Size = 0, up: Size = 0, water: Size = 0 }

fn Traffic.plus(self, more: Traffic) -> Traffic {
  Traffic {
    runs: @runs + more.runs,
    down: @down + more.down,
    up: @up + more.up,
    water: @water + more.water,
  }
}

// `ticks` is how much of the minute has been recorded.
pub data Minute {
  ticks: Size = 0,
  shipped: Size = 0,
  cut: Map<Gallery, Size> = Map(),
  traffic: Map<Route, Traffic> = Map(),
}

pub fn Minute.cut_at(self, gallery: Gallery) -> Size { @cut.get(gallery) else 0 }

pub fn Minute.traffic_on(self, route: Route) -> Traffic { @traffic.get(route) else Traffic {} }

// `covered` has the last few whole minutes, and `earlier` the loads that were shipped in each of
// the chart's minutes before those. The oldest come first.
pub type Returns {
  earlier: List<Size> = [],
  covered: List<Minute> = [],
  unfinished: Minute = Minute {},
}
  claim @covered.size <= 5 and @earlier.size <= if @covered.size == 5 { 25 } else { 0 }
  claim every minute in @covered { minute.ticks == 600 }

pub Returns is Json

pub fn Returns.new() -> Returns { Returns {} }

// ## Keeping them

// Counts the runs that will end in the tick that's beginning.
pub fn Returns.count_runs(edit self, lines: [Line]) {
  claim every figure: Figure {
    amount(@unfinished, figure)
      == amount(old @unfinished, figure) + lines.sum(line => carried(line, figure))
  }

  for line in lines {
    run = line.run else continue
    if run.elapsed + 1 < line.route.ticks { continue }
    ended = Traffic { runs: 1, down: run.down.size, up: run.up.size, water: run.water }
    @unfinished.traffic[line.route] = @unfinished.traffic_on(line.route).plus(ended)
  }
}

pub fn Returns.count_cut(edit self, gallery: Gallery) {
  @unfinished.cut.get_or_insert(gallery, 0) += 1
}

pub fn Returns.count_shipped(edit self, loads: Size) { @unfinished.shipped += loads }

// A save from before there were returns may begin partway through a minute, which isn't kept.
pub fn Returns.end_tick(edit self, tick: Int) {
  claim every figure: Figure { has_recorded(old self, self, tick, figure, 0) }

  @unfinished.ticks += 1
  if tick % minute_ticks != 0 { return }
  minute = replace(edit @unfinished, Minute {})
  if minute.ticks != minute_ticks { return }

  @covered.push(minute)
  if @covered.size > covered_minutes { @earlier.push(@covered.remove(0).shipped) }
  if @earlier.size > charted_minutes - covered_minutes { _ = @earlier.remove(0) }
}

pub fn Returns.forget(edit self, route: Route) {
  claim has_forgotten(old self, self, route)

  _ = @unfinished.traffic.swap_remove(route)
  for edit minute in @covered { _ = minute.traffic.swap_remove(route) }
}

// ## Reading them
// Every reader goes through one of the first two, which Game.step claims that it never uses.

pub fn Returns.whole_minutes(self) -> read List<Minute> { @covered }

pub fn Returns.this_minute(self) -> read Minute { @unfinished }

// The loads that were shipped in each minute, from the oldest.
pub fn Returns.chart(self) -> List<Size> {
  claim result == charted(self)

  @earlier + @whole_minutes().map(minute => minute.shipped)
}

// The loads shipped a minute, in tenths of a load. A half rounds up.
pub fn Returns.rate_in_tenths(self) -> Int? {
  claim if result is some(tenths) {
    -@covered.size <= 2 * (10 * lately(self, :shipped) - tenths * @covered.size) < @covered.size
  } else {
    @covered.size == 0
  }

  minutes = @whole_minutes()
  if minutes.is_empty() { return none }
  (20 * minutes.sum(minute => minute.shipped) + minutes.size) / (2 * minutes.size)
}

pub fn Returns.cut_at(self, gallery: Gallery) -> Int {
  claim result == lately(self, :cut(gallery))

  @whole_minutes().sum(minute => minute.cut_at(gallery))
}

pub fn Returns.traffic_on(self, route: Route) -> Traffic {
  claim every measure: Measure {
    measured(result, measure) == lately(self, :traffic(route, measure))
  }

  var total = Traffic {}
  for minute in @whole_minutes() { total = total.plus(minute.traffic_on(route)) }
  total
}

// Ties stay in order of building.
pub fn Returns.thirstiest_first(self, lines: [Line]) -> List<(Route, Traffic)> {
  lines
    .map(line => (line.route, @traffic_on(line.route)))
    .sorted_by(((_, traffic)) => -traffic.water)
}

// ## The claims' terms

spec fn is_same_past(was: Returns, now: Returns) -> Bool {
  identical(now.covered, was.covered) and identical(now.earlier, was.earlier)
}

spec fn charted(returns: Returns) -> [Size] {
  returns.earlier + returns.covered.map(minute => minute.shipped)
}

// Whether one more minute is covered and charted, and the oldest has made way if there was no room.
spec fn has_moved_on(was: Returns, now: Returns) -> Bool {
  latest = now.covered.last() else return false
  identical(now.covered, was.covered[max(was.covered.size - 4, 0)..] + [latest])
    and charted(now) == charted(was)[max(charted(was).size - 29, 0)..] + [latest.shipped]
}

// Whether a tick has been recorded, in which a figure went up by `gain`. A minute is only kept if
// all of its 600 ticks were.
pub spec fn has_recorded(was: Returns, now: Returns, tick: Int, figure: Figure, gain: Int) -> Bool {
  spec (ticks, total) = (was.unfinished.ticks + 1, amount(was.unfinished, figure) + gain)
  if tick % 600 != 0 {
    return is_same_past(was, now)
      and now.unfinished.ticks == ticks
      and amount(now.unfinished, figure) == total
  }

  now.unfinished.ticks == 0
    and amount(now.unfinished, figure) == 0
    and if ticks == 600 {
      has_moved_on(was, now) and amount(now.covered[now.covered.size - 1], figure) == total
    } else {
      is_same_past(was, now)
    }
}

// Whether a line's figures have gone from a minute, and nothing else has changed.
spec fn is_without(was: Minute, now: Minute, route: Route) -> Bool {
  now.ticks == was.ticks and every figure: Figure {
    amount(now, figure)
      == if figure is :traffic(other, _) and other == route { 0 } else { amount(was, figure) }
  }
}

pub spec fn has_forgotten(was: Returns, now: Returns, route: Route) -> Bool {
  now.earlier == was.earlier
    and is_without(was.unfinished, now.unfinished, route)
    and now.covered.size == was.covered.size
    and every at, minute in was.covered { is_without(minute, now.covered[at], route) }
}

// A figure's sum over the minutes that the returns cover.
spec fn lately(returns: Returns, figure: Figure) -> Int {
  returns.covered.sum(minute => amount(minute, figure))
}
