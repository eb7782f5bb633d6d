// Whole games in which the traffic is managed.
import ../rules/survey { Spot }
import ./blocks { play }
import ./game { Game }
import ./places { Gallery, Hamlet, harbor }

const matilda = Gallery.matilda.spot

pub fn at_minute(minutes: Int) -> Game {
  var game = Game()
  play(edit game, minutes * 60)
  game
}

// Joins up every place, builds a line from the harbor to each of `shortcuts`, and opens every
// sluice.
fn build_whole_mountain(edit game: Game, shortcuts: [Spot]) {
  quayside = Spot { column: 31, level: 0 }
  game.build(matilda, Gallery.california.spot)
  game.build(Gallery.wellington.spot, Hamlet.fachwen.spot)
  game.build(Hamlet.fachwen.spot, Gallery.australia.spot)
  game.build(Gallery.australia.spot, Hamlet.bryn_oer.spot)
  game.build(harbor, quayside)
  game.build(quayside, Hamlet.nant_isaf.spot)
  game.build(Hamlet.nant_isaf.spot, Gallery.abyssinia.spot)
  for spot in shortcuts { game.build(spot, harbor) }
  for line in copy game.railway.lines { game.set_sluice(line.route, true) }
}

// The loads that 60 wagons ship, from 40 to 60 minutes after the whole mountain is built.
fn shipped_once_settled(built_at: Int, shortcuts: [Spot]) -> Int {
  var game = at_minute(built_at)
  build_whole_mountain(edit game, shortcuts)
  for _ in 16..60 { game.buy_wagon() }
  expect game.railway.books.fleet == 60
  play(edit game, 40 * 60)
  before = game.shipped()
  play(edit game, 20 * 60)
  game.shipped() - before
}

test "with only one way to anywhere, the queues change nothing" {
  set_time_limit(120s)
  expect shipped_once_settled(60, []) == 658
}

test "wagons share a second way down" {
  set_time_limit(8m)
  (shortcut, loads_a_minute) = each((matilda, 28), (Hamlet.pentre.spot, 26))
  var shipped = 0
  for built_at in 60..70 { shipped += shipped_once_settled(built_at, [shortcut]) }
  expect shipped > loads_a_minute * 10 * 20
}
