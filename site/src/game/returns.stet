// What has been shipped, cut and carried lately, minute by minute. Nothing in play reads it.
import json { Json }
import ../rules/line { Line }
import ../rules/survey { Route }
import ./places { Gallery }

pub const minute_ticks = 600
const covered_minutes = 5
pub const charted_minutes = 30

// A line's runs, the wagons that they took each way, and the water that they used.
pub data Traffic { runs: Size = 0, down: Size = 0, up: Size = 0, water: Size = 0 }

fn Traffic.plus(self, more: Traffic) -> Traffic {
  Traffic {
    runs: @runs + more.runs,
    down: @down + more.down,
    up: @up + more.up,
    water: @water + more.water,
  }
}

// `ticks` is how much of the minute has been recorded.
pub data Minute {
  ticks: Size = 0,
  shipped: Size = 0,
  cut: Map<Gallery, Size> = Map(),
  traffic: Map<Route, Traffic> = Map(),
}

pub fn Minute.cut_at(self, gallery: Gallery) -> Size { @cut.get(gallery) else 0 }

pub fn Minute.traffic_on(self, route: Route) -> Traffic { @traffic.get(route) else Traffic {} }

// `covered` has the last few whole minutes, and `earlier` the loads that were shipped in each of
// the chart's minutes before those. The oldest come first.
pub type Returns {
  pub readonly earlier: List<Size> = [],
  pub readonly covered: List<Minute> = [],
  pub readonly unfinished: Minute = Minute {},
}
  claim @covered.size <= 5 and @earlier.size <= if @covered.size == 5 { 25 } else { 0 }
  claim every minute in @covered { minute.ticks == 600 }

pub Returns is Json

pub fn Returns.new() -> Returns { Returns {} }

// ## Keeping them

// Counts the runs that will end in the tick that's beginning.
pub fn Returns.count_runs(edit self, lines: [Line]) {
  for line in lines {
    run = line.run else continue
    if run.elapsed + 1 < line.route.ticks { continue }
    ended = Traffic { runs: 1, down: run.down.size, up: run.up.size, water: run.water }
    @unfinished.traffic[line.route] = @unfinished.traffic_on(line.route).plus(ended)
  }
}

pub fn Returns.count_cut(edit self, gallery: Gallery) {
  @unfinished.cut.get_or_insert(gallery, 0) += 1
}

pub fn Returns.count_shipped(edit self, loads: Size) { @unfinished.shipped += loads }

// A save from before there were returns may begin partway through a minute, which isn't kept.
pub fn Returns.end_tick(edit self, tick: Int) {
  @unfinished.ticks += 1
  if tick % minute_ticks != 0 { return }
  minute = replace(edit @unfinished, Minute {})
  if minute.ticks != minute_ticks { return }

  @covered.push(minute)
  if @covered.size > covered_minutes { @earlier.push(@covered.remove(0).shipped) }
  if @earlier.size > charted_minutes - covered_minutes { _ = @earlier.remove(0) }
}

pub fn Returns.forget(edit self, route: Route) {
  _ = @unfinished.traffic.swap_remove(route)
  for edit minute in @covered { _ = minute.traffic.swap_remove(route) }
}

// ## Reading them

// The loads that were shipped in each minute, from the oldest.
pub fn Returns.chart(self) -> List<Size> { @earlier + @covered.map(minute => minute.shipped) }

// The loads shipped a minute, in tenths of a load. A half rounds up.
pub fn Returns.rate_in_tenths(self) -> Int? {
  if @covered.is_empty() { return none }
  (20 * @covered.sum(minute => minute.shipped) + @covered.size) / (2 * @covered.size)
}

pub fn Returns.cut_at(self, gallery: Gallery) -> Int {
  @covered.sum(minute => minute.cut_at(gallery))
}

pub fn Returns.traffic_on(self, route: Route) -> Traffic {
  var total = Traffic {}
  for minute in @covered { total = total.plus(minute.traffic_on(route)) }
  total
}

// Ties stay in order of building.
pub fn Returns.thirstiest_first(self, lines: [Line]) -> List<(Route, Traffic)> {
  lines
    .map(line => (line.route, @traffic_on(line.route)))
    .sorted_by(((_, traffic)) => -traffic.water)
}
