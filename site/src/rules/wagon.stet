// Wagons and what they carry. Every weight is a whole number of hundredweight.

pub const tare = 8
pub const heaviest = 24

pub type Weight = Int where tare <= it <= heaviest

// `weight` is that of one load, which fills a wagon.
pub table Good | weight: u8 {
  slate        | 16
  timber       | 10
  bread        | 4
}

// `since` is when the wagon joined the queue that it's in, by that line's clock.
pub data Wagon { id: Int, cargo: Good? = none, since: Int = 0 }

pub fn Wagon.weight(self) -> Weight {
  claim result == share(self, :weight)

  good = @cargo else return tare
  tare + Int(good.weight)
}

pub fn weight_of(wagons: [Wagon]) -> Int {
  claim result == tally(wagons, :weight)

  wagons.sum(wagon => wagon.weight())
}

// Anything that must never go missing. One rule about Items covers wagons, cargo and ballast.
// `weight` is that of the wagons and their cargo.
pub type Item = wagon(id: Int) | load(Good) | water | weight

// What one wagon or load weighs by itself. The claims have their own copy of README.md's figures,
// so that a slip in the code's can't change them too.
pub spec fn own_weight(item: Item) -> Int {
  match item {
    :wagon(_) => 8
    :load(:slate) => 16
    :load(:timber) => 10
    :load(:bread) => 4
    :water | :weight => 0
  }
}

pub spec fn share(wagon: Wagon, item: Item) -> Int {
  match item {
    :wagon(id) => if wagon.id == id { 1 } else { 0 }
    :load(good) => if wagon.cargo == good { 1 } else { 0 }
    :water => 0
    :weight => own_weight(:wagon(wagon.id))
      + if wagon.cargo is some(good) { own_weight(:load(good)) } else { 0 }
  }
}

// How many of an item there are among these wagons.
pub spec fn tally(wagons: [Wagon], item: Item) -> Int { wagons.sum(wagon => share(wagon, item)) }

// Whether nobody in a queue stands behind a wagon that came later.
pub spec fn is_in_order(queue: [Wagon]) -> Bool {
  every later in 0..queue.size {
    every earlier in 0..later { queue[earlier].since <= queue[later].since }
  }
}
