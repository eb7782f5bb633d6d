fn stocked(bread: Int, timber: Int) -> Railway {
  var railway = Railway()
  for _ in 0..bread { railway.supply(Hamlet.pentre.spot, :bread) }
  for _ in 0..timber { railway.supply(Hamlet.pentre.spot, :timber) }
  railway
}

fn after(ticks: Int, take railway: Railway) -> Village {
  var village = Village { hamlet: :pentre }
  for _ in 0..ticks { village.step(edit railway) }
  village
}

test "a load of bread feeds two houses for 100 seconds" {
  expect after(1000, stocked(1, 0)).is_fed() and not after(1001, stocked(1, 0)).is_fed()
}

test "two loads of timber build a house, but only in a village that's fed" {
  expect after(600, stocked(1, 1)).houses == 2
  expect after(600, stocked(1, 2)).houses == 3
  expect after(600, stocked(0, 2)).houses == 2
}

// How many loads of timber a village that's always fed starts on in this many ticks.
fn sawn_in(ticks: Int, houses: Houses) -> Int {
  var railway = stocked(30, 30), village = Village { hamlet: :pentre, houses }
  for _ in 0..ticks { village.step(edit railway) }
  railway.books.used.timber
}

test "a load of timber takes 25 seconds to build with, and lasts 75 once the village is full" {
  expect sawn_in(250, 2) == 1 and sawn_in(251, 2) == 2
  expect sawn_in(750, 8) == 1 and sawn_in(751, 8) == 2
}

test "a village stops growing at eight houses" { expect after(6000, stocked(30, 30)).houses == 8 }

fn won_in(ticks: Int, home: Village) -> Int {
  var railway = Railway(), quarry = Quarry { gallery: :matilda }
  for _ in 0..ticks { _ = quarry.step(edit railway, home) }
  railway.stock(Gallery.matilda.spot, :slate)
}

test "fed men cut more slate than hungry ones, until the stack is full" {
  (hungry, fed) = (Village { hamlet: :pentre }, Village { hamlet: :pentre, larder: 1 })
  expect won_in(600, hungry) == 2 and won_in(600, fed) == 5 and won_in(6000, fed) == 6
}
