// A railway as it's saved. It may have been damaged since, so it's counted before it's believed.
import ./line { Line, on_line, water_share }
import ./railway { Books, at_stations, on_books, on_lines, tarn_capacity }
import ./station { Station, at_station, in_loads }
import ./survey { Spot }
import ./wagon { Good, Item, Wagon, tally }

pub data Stocktake {
  stations: Map<Spot, Station>,
  lines: List<Line>,
  books: Books,
  tarn: Size,
  rained: Int,
  spilled: Int,
}

// Whether there's as much of an item on the mountain as there is on the books.
spec fn accounts_for(saved: Stocktake, item: Item) -> Bool {
  at_stations(saved.stations, item) + on_lines(saved.lines, item) + water_share(saved.tarn, item)
    == on_books(saved.books, saved.rained - saved.spilled, item)
}

pub fn Stocktake.balances(self) -> Bool {
  claim result == (@tarn <= 300 and every item: Item { accounts_for(self, item) })

  stations = @stations.values()
  wagons = all_wagons(stations, @lines)
  has_fleet = is_whole_fleet(wagons, @books.fleet)
  has_water = @tarn + @lines.sum(line => line.ballast()) == i128(@rained) - @spilled
  has_loads = Good.all.all(
    good => loads_in(wagons, stations, good) == @books.supplied.of(good) - @books.used.of(good)
  )

  prove has_water == accounts_for(self, :water)
  prove has_loads == every good: Good { accounts_for(self, :load(good)) }
  prove has_fleet
    == (wagons.size == @books.fleet and every id: Int { accounts_for(self, :wagon(id)) })

  // The weight needn't be counted, since it follows from the wagons and the loads.
  prove if has_loads { accounts_for(self, :weight) == (wagons.size == @books.fleet) } by {
    prove tally(wagons, :weight)
      == 8 * wagons.size
        + 16 * tally(wagons, :load(:slate))
        + 10 * tally(wagons, :load(:timber))
        + 4 * tally(wagons, :load(:bread))
    prove stacked(stations, :weight)
      == 16 * stacked(stations, :load(:slate))
        + 10 * stacked(stations, :load(:timber))
        + 4 * stacked(stations, :load(:bread))
  }

  @tarn <= tarn_capacity and has_fleet and has_water and has_loads
}

spec fn stacked(stations: [Station], item: Item) -> Int {
  stations.sum(station => in_loads(station.stock, item))
}

fn all_wagons(stations: [Station], lines: [Line]) -> List<Wagon> {
  claim every item: Item {
    tally(result, item)
        + stacked(stations, item)
        + water_share(lines.sum(line => line.ballast()), item)
      == stations.sum(station => at_station(station, item)) + on_lines(lines, item)
  }

  var wagons = List<Wagon>()
  for at, station in stations {
    invariant every item: Item {
      tally(wagons, item) + stacked(stations[..at], item)
        == stations[..at].sum(done => at_station(done, item))
    }

    wagons.extend(station.yard)
  }

  spec parked = wagons
  for at, line in lines {
    invariant every item: Item {
      tally(wagons, item) + water_share(lines[..at].sum(done => done.ballast()), item)
        == tally(parked, item) + on_lines(lines[..at], item)
    }

    wagons.append(line.wagons())
  }

  wagons
}

fn loads_in(wagons: [Wagon], stations: [Station], good: Good) -> Int {
  claim result == tally(wagons, :load(good)) + stacked(stations, :load(good))

  wagons.count(wagon => wagon.cargo == good) + stations.sum(station => station.stock.of(good))
}

fn is_whole_fleet(wagons: [Wagon], fleet: Size) -> Bool {
  claim result
    == (wagons.size == fleet and every id: Int {
      tally(wagons, :wagon(id)) == if 0 <= id < fleet { 1 } else { 0 }
    })

  if wagons.size != fleet { return false }
  for wagon in wagons {
    prove tally(wagons, :wagon(wagon.id)) >= 1
    if not (0 <= wagon.id < fleet) { return false }
  }

  for id in 0..fleet {
    prove tally(wagons, :wagon(id)) == wagons.count(wagon => wagon.id == id)
    if wagons.count(wagon => wagon.id == id) != 1 { return false }
  }

  true
}
