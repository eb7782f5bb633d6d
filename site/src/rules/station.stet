// A ledge where wagons stand and goods are stacked.
import ./wagon { Good, Item, Wagon, own_weight, tally }

// A number of loads of each good.
pub data Loads { slate: Size = 0, timber: Size = 0, bread: Size = 0 }

pub fn Loads.of(self, good: Good) -> Size {
  match good {
    :slate => @slate
    :timber => @timber
    :bread => @bread
  }
}

pub fn Loads.set(edit self, good: Good, count: Size) {
  match good {
    :slate => @slate = count
    :timber => @timber = count
    :bread => @bread = count
  }
}

pub spec fn in_loads(loads: Loads, item: Item) -> Int {
  match item {
    :load(good) => loads.of(good)
    :weight => loads.slate * own_weight(:load(:slate))
      + loads.timber * own_weight(:load(:timber))
      + loads.bread * own_weight(:load(:bread))
    :wagon(_) | :water => 0
  }
}

pub spec fn is_one_more(was: Loads, now: Loads, good: Good) -> Bool {
  every kind: Good {
    now.of(kind) == was.of(kind) + if kind == good { 1 } else { 0 }
  }
}

// `yard` has the wagons that aren't in any line's queue.
pub data Station { yard: List<Wagon> = [], stock: Loads = Loads {} }

pub spec fn at_station(station: Station, item: Item) -> Int {
  tally(station.yard, item) + in_loads(station.stock, item)
}

// Loads a wagon from the stock. Returns false unless it's here and empty, and there's a load for
// it.
pub fn Station.load(edit self, id: Int, good: Good) -> Bool {
  claim every item: Item { at_station(self, item) == at_station(old self, item) }

  at = @yard.find_where(wagon => wagon.id == id) else return false
  if @yard[at].cargo is not none or @stock.of(good) == 0 { return false }
  @stock.set(good, @stock.of(good) - 1)
  @yard[at].cargo = good
  true
}

pub fn Station.unload(edit self, id: Int) {
  claim every item: Item { at_station(self, item) == at_station(old self, item) }

  at = @yard.find_where(wagon => wagon.id == id) else return
  good = @yard[at].cargo else return
  @stock.set(good, @stock.of(good) + 1)
  @yard[at].cargo = none
}
