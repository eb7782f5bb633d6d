// Whole games in which a brakeman makes up sets of three.
import ../testing/games { all_switches, brought_back, last_wagon_waiting, matildas_incline, play }
import ../testing/spots { landing }
import ./game { Game }
import ./places { Gallery }

test "a wagon that's held for a set goes at 60 seconds, even if the game is reloaded at 30" {
  var game = last_wagon_waiting()
  play(edit game, 30)
  if each(false, true) { game = brought_back(game) }

  expect all_switches(game) == [false, true, false, false]
  for _ in 0..299 { game.step() }
  expect matildas_incline(game).head.size == 1 and matildas_incline(game).run is none
  game.step()
  expect matildas_incline(game).head == [] and matildas_incline(game).run?.elapsed == 0
}

test "a change of the switch costs nothing, and counts from the next tick" {
  var game = last_wagon_waiting()
  play(edit game, 30)
  (route, funds) = (matildas_incline(game).route, game.funds)
  game.switch_sets(route, false)
  expect matildas_incline(game).run is none and game.funds == funds
  game.step()
  expect matildas_incline(game).run?.elapsed == 0

  play(edit game, 3)
  game.switch_sets(route, true)
  for _ in 0..49 { game.step() }
  expect matildas_incline(game).run?.elapsed == 79
  game.step()
  expect matildas_incline(game).run is none
}

test "every switch is off to begin with, a tramway's stays so, and a rebuilt line's is off again" {
  var game = Game()
  expect all_switches(game) == [false, false, false, false]
  for line in copy game.railway.lines { game.switch_sets(line.route, true) }
  expect all_switches(game) == [true, true, false, true]

  game.dismantle(matildas_incline(game).route)
  game.build(Gallery.matilda.spot, landing)
  expect all_switches(game) == [true, false, true, false]
}
