test "the ship lands supplies, sails when it's full, and comes back empty for the rest" {
  var railway = Railway(), ship = Ship {}, shipped = 0
  for _ in 0..30 { railway.supply(harbor, :slate) }
  for _ in 0..150 { shipped += ship.step(edit railway) }
  expect shipped == 24 and ship.leg == :leaving
  expect railway.stock(harbor, :timber) == 6 and railway.stock(harbor, :bread) == 6

  for _ in 0..300 { shipped += ship.step(edit railway) }
  expect shipped == 30 and ship.leg == :moored and ship.slate == 6
}

test "it doesn't wait for ever at an empty quay" {
  var railway = Railway(), ship = Ship {}
  for _ in 0..360 { expect ship.step(edit railway) == 0 }
  expect ship.leg == :leaving
}
