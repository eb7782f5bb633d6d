// Whole games in which a brakeman makes up sets of three.
import ../rules/line { Line }
import ../testing/spots { landing }
import ./blocks { play }
import ./game { Game }
import ./places { Gallery }
import ./save { Position }
import ./traffic { at_minute }

fn incline(game: Game) -> read Line { game.railway.lines[1] }

pub fn all_switches(game: Game) -> List<Bool> { game.railway.lines.map(line => line.makes_up_sets) }

// Matilda is resting, and her last wagon of slate has just joined the head of her incline, whose
// switch is on. No other wagon will come to either end.
pub fn last_wagon_waiting() -> Game {
  var game = at_minute(1)
  game.give_order(:matilda, :rest)
  game.switch_sets(incline(game).route, true)
  while game.tick < 858 { game.step() }
  line = incline(game)
  expect line.head.map(wagon => wagon.cargo) == [:slate] and line.waited(line.head) == 0
  game
}

test "a wagon that's held for a set goes at 60 seconds, even if the game is reloaded at 30" {
  var game = last_wagon_waiting()
  play(edit game, 30)
  if each(false, true) {
    game = save.read(save.write(Position { game }))?.game else panic("the save was refused")
  }

  expect all_switches(game) == [false, true, false, false]
  for _ in 0..299 { game.step() }
  expect incline(game).head.size == 1 and incline(game).run is none
  game.step()
  expect incline(game).head == [] and incline(game).run?.elapsed == 0
}

test "a change of the switch costs nothing, and counts from the next tick" {
  var game = last_wagon_waiting()
  play(edit game, 30)
  (route, funds) = (incline(game).route, game.funds)
  game.switch_sets(route, false)
  expect incline(game).run is none and game.funds == funds
  game.step()
  expect incline(game).run?.elapsed == 0

  play(edit game, 3)
  game.switch_sets(route, true)
  for _ in 0..49 { game.step() }
  expect incline(game).run?.elapsed == 79
  game.step()
  expect incline(game).run is none
}

test "every switch is off to begin with, a tramway's stays so, and a rebuilt line's is off again" {
  var game = Game()
  expect all_switches(game) == [false, false, false, false]
  for line in copy game.railway.lines { game.switch_sets(line.route, true) }
  expect all_switches(game) == [true, true, false, true]

  game.dismantle(incline(game).route)
  game.build(Gallery.matilda.spot, landing)
  expect all_switches(game) == [true, false, true, false]
}
