// Whole games in which the quarries are given orders.
import ../rules/survey { Spot }
import ../testing/games { all_orders, at_minute, build_whole_mountain, play }
import ../testing/spots { matilda }
import ./dispatcher { Errand }
import ./game { Game }
import ./places { Gallery }
import ./standing_orders { Order }

fn won(game: Game, gallery: Gallery) -> Int { game.quarries[Int(gallery)].won }

fn california_cuts(order: Order) -> Int {
  var game = at_minute(60)
  build_whole_mountain(edit game)
  game.give_order(:california, order)
  before = won(game, :california)
  play(edit game, 30 * 60)
  won(game, :california) - before
}

test "with few wagons, a far quarry only works if it's favored" {
  expect california_cuts(:usual) == 3 and california_cuts(:favor) > 60
}

test "only one quarry is favored, and no other order changes another quarry's" {
  var game = Game()
  expect all_orders(game) == [:usual, :usual, :usual, :usual, :usual]
  game.give_order(:california, :favor)
  game.give_order(:matilda, :rest)
  game.give_order(:australia, :rest)
  game.give_order(:wellington, :usual)
  expect all_orders(game) == [:rest, :usual, :favor, :usual, :rest]

  game.give_order(:australia, :favor)
  expect all_orders(game) == [:rest, :usual, :usual, :usual, :favor]
  game.give_order(:california, :favor)
  expect all_orders(game) == [:rest, :usual, :favor, :usual, :usual] and game.funds == 100
}

fn promised_to(game: Game, spot: Spot) -> List<Int> {
  errands = game.dispatcher.notebook().errands
  errands.keys().filter(id => errands[id] == Errand { goal: spot, cargo: none })
}

test "a resting quarry loads the empties that it was promised, fills its stack and stops" {
  var game = at_minute(5)
  game.give_order(:matilda, :rest)
  var unloaded = promised_to(game, matilda)
  expect won(game, :matilda) == 34 and unloaded.size == 4
  while game.tick < 6000 {
    game.step()
    yard = game.railway.stations[matilda].yard
    unloaded.retain(id => not yard.any(wagon => wagon.id == id and wagon.cargo == :slate))
  }

  expect unloaded == []
  for seconds in [0, 600] {
    play(edit game, seconds)
    expect won(game, :matilda) == 41 and game.railway.stock(matilda, :slate) == 6
  }

  game.give_order(:matilda, :usual)
  play(edit game, 120)
  expect won(game, :matilda) > 41
}

test "with every quarry resting, nothing more is shipped but Pentre is still fed" {
  var game = at_minute(5)
  for gallery in Gallery.all { game.give_order(gallery, :rest) }
  play(edit game, 5 * 60)
  expect game.shipped() == 76
  play(edit game, 20 * 60)
  expect game.shipped() == 76 and game.village(:pentre).is_fed()
}

test "wagons pass through a resting quarry" {
  var game = at_minute(60)
  build_whole_mountain(edit game)
  game.give_order(:matilda, :rest)
  game.give_order(:california, :favor)
  play(edit game, 10 * 60)
  expect promised_to(game, matilda) == [] and won(game, :california) > 10
}
