// How much of something there is on each part of the mountain, for the claims about what may move.
// None of this is ever run.
import ./line { Line }
import ./railway { Railway }
import ./station { Station, at_station }
import ./survey { Level, Spot }
import ./wagon { Item, own_weight, tally }

// One ledge, or everything that's higher than a level.
pub type Area = at(Spot) | above(Level)

// What an amount that's at a spot adds to an area.
pub spec fn within(area: Area, spot: Spot, amount: Int) -> Int {
  is_inside = match area {
    :at(ledge) => spot == ledge
    :above(level) => spot.level > level
  }

  if is_inside { amount } else { 0 }
}

pub spec fn in_yards(stations: Map<Spot, Station>, area: Area, item: Item) -> Int {
  stations.entry_list()
    .sum((MapEntry { key: spot, value: station }) => within(area, spot, at_station(station, item)))
}

// A wagon that's on a run counts as being where it set out, until the run ends.
pub spec fn at_head(line: Line, item: Item) -> Int {
  tally(line.head, item) + if line.run is some(run) { tally(run.down, item) } else { 0 }
}

pub spec fn at_foot(line: Line, item: Item) -> Int {
  tally(line.foot, item) + if line.run is some(run) { tally(run.up, item) } else { 0 }
}

pub spec fn at_ends(line: Line, area: Area, item: Item) -> Int {
  within(area, line.route.head, at_head(line, item))
    + within(area, line.route.foot, at_foot(line, item))
}

// Counts wagons and loads, wherever they stand. Water isn't counted.
pub spec fn found(railway: Railway, area: Area, item: Item) -> Int {
  in_yards(railway.stations, area, item) + railway.lines.sum(line => at_ends(line, area, item))
}

pub spec fn has_moved_nothing(was: Railway, now: Railway) -> Bool {
  every area: Area {
    every item: Item { found(now, area, item) == found(was, area, item) }
  }
}

// Whether the only difference is one more wagon or load, at a spot.
pub spec fn has_gained(was: Railway, now: Railway, spot: Spot, gained: Item) -> Bool {
  every area: Area {
    every item: Item {
      spec amount = if item is :weight {
        own_weight(gained)
      } else if item == gained {
        1
      } else {
        0
      }

      found(now, area, item) == found(was, area, item) + within(area, spot, amount)
    }
  }
}

// What an area gains in a line's next tick. If that ends a run, the descending wagons pass from the
// head to the foot, and the rising ones from the foot to the head.
pub spec fn delivery(line: Line, area: Area, item: Item) -> Int {
  run = line.run else return 0
  if run.elapsed + 1 < line.route.ticks { return 0 }
  lowered = tally(run.down, item) - tally(run.up, item)
  within(area, line.route.foot, lowered) - within(area, line.route.head, lowered)
}

pub spec fn deliveries(lines: [Line], area: Area, item: Item) -> Int {
  lines.sum(line => delivery(line, area, item))
}

// What an area has gained in a tick, beyond what was on the runs that were about to end.
pub spec fn unexplained(was: Railway, now: Railway, area: Area, item: Item) -> Int {
  found(now, area, item) - found(was, area, item) - deliveries(was.lines, area, item)
}

// How much more the wagons and loads that are above a level weigh than they did.
pub spec fn lifted_past(was: Railway, now: Railway, level: Level) -> Int {
  found(now, :above(level), :weight) - found(was, :above(level), :weight)
}
