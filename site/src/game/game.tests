fn after(minutes: Int) -> Game {
  var game = Game()
  for _ in 0..minutes * 600 { game.step() }
  game
}

test "left alone, the first lines go on shipping slate and feeding Pentre" {
  (earlier, later) = (after(10), after(12))
  expect later.shipped() - earlier.shipped() >= 20
  expect later.funds == 100 + 3 * later.shipped()
  expect later.village(:pentre).is_fed() and later.village(:pentre).houses == 8
}

test "stone does nearly all the lifting, and water very little" {
  game = after(10)
  expect 0 < game.railway.spilled < game.shipped() * 16 / 5
}

test "nothing reaches a place that has no line" {
  game = after(3)
  expect not game.village(:fachwen).is_fed() and not game.is_joined_up(Hamlet.fachwen.spot)
  expect game.railway.stock(Gallery.california.spot, :slate) == 6
}
