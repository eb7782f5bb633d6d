// The whole railway, and the books that it has to agree with. Other modules can only change it
// through these methods, so nothing that they do can lose a wagon, a load or a drop of ballast.
import ./line {
  Line, asks_for_water, has_set_off, has_ticked, holds_back_wagons, in_run, is_first_for_water,
  is_switched, keeps_turns, neglects_a_wagon, next_wait, on_line, water_share,
}
import ./station { Loads, Station, at_station, in_loads, is_one_more }
import ./stocktake { Stocktake }
import ./survey { Level, Route, Spot }
import ./wagon { Good, Item, Wagon, own_weight, tally }
import ./whereabouts {
  Area, deliveries, found, has_gained, has_moved_nothing, in_yards, lifted_past, unexplained,
  within,
}

pub const tarn_capacity = 300

// Once the tarn is this low, what trickles in is kept for the wagon that has waited longest.
pub const dregs = 1

// `fleet` counts the wagons ever built, which are numbered from 0. `supplied` counts the loads that
// were quarried or landed, and `used` those that were shipped, eaten or built with.
pub data Books { fleet: Size = 0, supplied: Loads = Loads {}, used: Loads = Loads {} }

// `rained` is all the water that the tarn has caught, and `spilled` all the ballast that's been let
// go.
pub type Railway {
  pub readonly stations: Map<Spot, Station> = Map(),
  pub readonly lines: List<Line> = [],
  pub readonly books: Books = Books {},
  pub readonly tarn: Size = 0,
  pub readonly rained: Int = 0,
  pub readonly spilled: Int = 0,
}
  // Each wagon is in exactly one place, and all the cargo and water on the books can be found.
  claim every item: Item {
    at_stations(@stations, item) + on_lines(@lines, item) + water_share(@tarn, item)
      == on_books(@books, @rained - @spilled, item)
  }
  claim @tarn <= 300
  // There's one way for each thing to enter or leave the books.
  claim every method except [add_wagon] { @books.fleet == old @books.fleet }
  claim every method except [supply] { @books.supplied == old @books.supplied }
  claim every method except [use] { @books.used == old @books.used }
  claim every method except [rain] { @rained == old @rained }
  claim every method except [advance, dismantle] { @spilled == old @spilled }
  claim every method except [rain, advance] { @tarn == old @tarn }
  // Only the end of a run takes a wagon or a load from one ledge to another.
  claim every method except [advance, add_wagon, supply, use] { has_moved_nothing(old self, self) }
  // Downhill pays for uphill. More weight never rises past a level than the stone and the water
  // that come down, so no stone pays twice.
  claim every method except [add_wagon, supply] {
    every level: Level {
      lifted_past(old self, self, level) <= @spilled - old @spilled
    }
  }
  // No wagon loses its place in a queue. The methods that are left out say what they do instead.
  claim every method except [build, dismantle, advance, start_runs] {
    all_keep_turns(old @lines, @lines)
  }
  claim every method except [build, dismantle, set_sluice] { keeps_sluices(old @lines, @lines) }
  claim every method except [build, dismantle, switch_sets] { keeps_switches(old @lines, @lines) }

pub spec fn keeps_sluices(was: [Line], now: [Line]) -> Bool {
  now.size == was.size
    and every at in 0..was.size { now[at].is_sluice_open == was[at].is_sluice_open }
}

pub spec fn keeps_switches(was: [Line], now: [Line]) -> Bool {
  now.size == was.size
    and every at in 0..was.size { now[at].makes_up_sets == was[at].makes_up_sets }
}

// Whether one line has been switched, and the rest of the railway is just as it was.
pub spec fn has_switched(was: Railway, now: Railway, line: Int, is_on: Bool) -> Bool {
  identical(now, Railway { ..was, lines: now.lines })
    and now.lines.size == was.lines.size
    and every at, before in was.lines {
      if at == line {
        is_switched(before, now.lines[at], is_on)
      } else {
        identical(now.lines[at], before)
      }
    }
}

pub spec fn all_keep_turns(was: [Line], now: [Line]) -> Bool {
  now.size == was.size and every at in 0..was.size { keeps_turns(was[at], now[at]) }
}

pub spec fn at_stations(stations: Map<Spot, Station>, item: Item) -> Int {
  stations.values().sum(station => at_station(station, item))
}

pub spec fn on_lines(lines: [Line], item: Item) -> Int { lines.sum(line => on_line(line, item)) }

pub spec fn on_books(books: Books, water: Int, item: Item) -> Int {
  match item {
    :wagon(id) => if 0 <= id < books.fleet { 1 } else { 0 }
    :load(good) => books.supplied.of(good) - books.used.of(good)
    :water => water
    :weight => books.fleet * own_weight(:wagon(0))
      + in_loads(books.supplied, item)
      - in_loads(books.used, item)
  }
}

pub fn Railway.new() -> Railway { Railway {} }

pub fn Railway.loads_at(self, spot: Spot) -> Loads { @stations.get(spot)?.stock else Loads {} }

pub fn Railway.stock(self, spot: Spot, good: Good) -> Size { @loads_at(spot).of(good) }

// ## What enters and leaves the books

pub fn Railway.add_wagon(edit self, spot: Spot) {
  claim @books.fleet == old @books.fleet + 1
  claim has_gained(old self, self, spot, :wagon(old @books.fleet))

  park(edit @stations, spot, [Wagon { id: @books.fleet }])
  @books.fleet += 1
}

// Adds a load that has been quarried or landed.
pub fn Railway.supply(edit self, spot: Spot, good: Good) {
  claim is_one_more(old @books.supplied, @books.supplied, good)
  claim @stock(spot, good) == old @stock(spot, good) + 1
  claim has_gained(old self, self, spot, :load(good))

  edit station = @stations.get_or_insert(spot, Station {})
  station.stock.set(good, station.stock.of(good) + 1)
  @books.supplied.set(good, @books.supplied.of(good) + 1)
}

// Takes a load to be shipped, eaten or built with, and returns false if there's none.
pub fn Railway.use(edit self, spot: Spot, good: Good) -> Bool {
  claim result == (old @stock(spot, good) > 0)
  claim if result {
    is_one_more(old @books.used, @books.used, good)
  } else {
    @books.used == old @books.used
  }

  claim @stock(spot, good) == max(old @stock(spot, good) - 1, 0)
  claim if result {
    has_gained(self, old self, spot, :load(good))
  } else {
    has_moved_nothing(old self, self)
  }

  edit station = @stations.get(spot) else return false
  if station.stock.of(good) == 0 { return false }
  station.stock.set(good, station.stock.of(good) - 1)
  @books.used.set(good, @books.used.of(good) + 1)
  true
}

// What the tarn has no room for runs off the mountain, and is never counted.
pub fn Railway.rain(edit self, amount: Size) {
  claim @rained == old @rained + min(amount, 300 - old @tarn)

  caught = min(amount, max(tarn_capacity - @tarn, 0))
  @tarn += caught
  @rained += caught
}

// ## Work in the yards

pub fn Railway.load(edit self, spot: Spot, id: Int, good: Good) -> Bool {
  edit station = @stations.get(spot) else return false
  station.load(id, good)
}

pub fn Railway.unload(edit self, spot: Spot, id: Int) {
  if edit @stations.get(spot) is some(station) { station.unload(id) }
}

// Moves a wagon from a yard into the queue of a line that ends there.
pub fn Railway.send(edit self, spot: Spot, id: Int, line: Size) {
  require line < @lines.size and @lines[line].route.touches(spot)

  edit station = @stations.get(spot) else return
  at = station.yard.find_where(wagon => wagon.id == id) else return
  @lines[line].join(spot, station.yard.remove(at))
}

fn park(edit stations: Map<Spot, Station>, spot: Spot, wagons: [Wagon]) {
  claim every item: Item {
    at_stations(stations, item) == at_stations(old stations, item) + tally(wagons, item)
  }

  claim every area: Area {
    every item: Item {
      in_yards(stations, area, item)
        == in_yards(old stations, area, item) + within(area, spot, tally(wagons, item))
    }
  }

  stations.get_or_insert(spot, Station {}).yard.extend(wagons)
}

// ## The lines

pub fn Railway.build(edit self, route: Route) {
  claim @lines == old @lines + [Line(route)]

  @lines.push(Line(route))
}

// Every wagon goes back to the yard that it set out from, so none gains height without paying.
pub fn Railway.dismantle(edit self, line: Size) {
  require line < @lines.size
  claim @lines == (old @lines)[..line] + (old @lines)[line + 1..]

  removed = @lines.remove(line)
  park(edit @stations, removed.route.head, removed.head)
  park(edit @stations, removed.route.foot, removed.foot)
  @spilled += removed.tank
  run = removed.run else return
  park(edit @stations, removed.route.head, run.down)
  park(edit @stations, removed.route.foot, run.up)
  @spilled += run.water
}

pub fn Railway.set_sluice(edit self, line: Size, is_open: Bool) {
  require line < @lines.size
  claim every at, was in old @lines {
    @lines[at].is_sluice_open == if at == line { is_open } else { was.is_sluice_open }
  }

  @lines[line].set_sluice(is_open)
}

pub fn Railway.switch_sets(edit self, line: Size, is_on: Bool) {
  require line < @lines.size
  claim has_switched(old self, self, line, is_on)

  @lines[line].switch_sets(is_on)
}

// Lets a tick pass. Wagons that finish a run roll into the yard, and their ballast is let go.
pub fn Railway.advance(edit self) {
  claim @lines.size == old @lines.size
  claim every at, line in @lines { has_ticked((old @lines)[at], line) }
  claim every area: Area {
    every item: Item { unexplained(old self, self, area, item) == 0 }
  }

  // Water only leaves the tarn for a tank.
  claim @tarn + @lines.sum(line => line.tank) == old @tarn + (old @lines).sum(line => line.tank)

  // No incline is starved of water. One that asks for it gets some on every other tick, unless the
  // tarn is down to its last hundredweight, and that only goes to the one that has waited longest.
  claim every at, was in old @lines {
    if asks_for_water(was) and was.clock % 2 == 0 and @lines[at].tank <= was.tank {
      @tarn <= if is_first_for_water(was, old @lines) { 0 } else { 1 }
    }
  }

  claim if old @tarn > 0 and @tarn == 0 {
    any at, was in old @lines {
      is_first_for_water(was, old @lines) and @lines[at].tank > was.tank
    }
  }

  longest = longest_thirst(@lines)
  for at in 0..@lines.size {
    invariant @lines.size == old @lines.size
    invariant every later in at..@lines.size { @lines[later] == (old @lines)[later] }
    invariant every area: Area {
      every item: Item {
        found(self, area, item)
          == found(old self, area, item) + deliveries((old @lines)[..at], area, item)
      }
    }

    route = @lines[at].route
    may_draw = @tarn > dregs or @lines[at].thirst() == longest
    if may_draw and @lines[at].clock % 2 == 0 { @lines[at].draw_water(edit @tarn) }
    run = @lines[at].advance() else continue
    park(edit @stations, route.foot, run.down)
    park(edit @stations, route.head, run.up)
    @spilled += run.water
  }
}

fn longest_thirst(lines: [Line]) -> Int? {
  claim every line in lines {
    if asks_for_water(line) {
      (result == next_wait(line)) == is_first_for_water(line, lines)
    }
  }

  lines.filter_map(line => line.thirst()).max()
}

// Every brakeman and pony that can set off does so.
pub fn Railway.start_runs(edit self) {
  claim every line in @lines { not neglects_a_wagon(line) and not holds_back_wagons(line) }
  claim @lines.size == old @lines.size
  claim every at, was in old @lines { identical(@lines[at], was) or has_set_off(was, @lines[at]) }

  for at in 0..@lines.size { @lines[at].start() }
}

// ## Saving

pub fn Railway.take_stock(self) -> Stocktake {
  Stocktake {
    stations: @stations,
    lines: @lines,
    books: @books,
    tarn: @tarn,
    rained: @rained,
    spilled: @spilled,
  }
}

// Returns none if anything is missing, or is there twice.
pub fn Railway.from_stocktake(take saved: Stocktake) -> Railway? {
  claim if result is some(railway) { identical(railway.take_stock(), saved) }
  claim every railway: Railway {
    if identical(railway.take_stock(), saved) { result is some(back) and identical(back, railway) }
  }

  if not saved.balances() { return none }
  Stocktake { stations, lines, books, tarn, rained, spilled } = take saved
  Railway { stations, lines, books, tarn, rained, spilled }
}
