// Whole games in which an incline is left with its sluice shut.
import ../testing/games { play, play_until, shut_line, with_way_round }
import ../testing/spots { fachwen, nant_isaf, pentre, wellington }
import ./game { Game, ticks_per_second }
import ./places { Gallery }

test "a village is fed by a new incline, and the bread at the shut one keeps its turn" {
  var game = with_way_round(fachwen, pentre, wellington)
  first = copy shut_line(game).foot[0]
  expect first.cargo == :bread
  expect play_until(edit game, 180, now => now.village(:fachwen).is_fed())
  expect shut_line(game).foot == [first] and shut_line(game).is_blocked()

  game.set_sluice(shut_line(game).route, true)
  expect play_until(edit game, 60, now => shut_line(now).run is not none)
  expect shut_line(game).run?.up.first() == first

  // Both loads have come, and the second is kept for when the first is eaten.
  expect play_until(edit game, 20, now => now.railway.stock(fachwen, :bread) > 0)
}

test "wagons take a slower way up, and free the shut incline by coming down it" {
  var game = with_way_round(fachwen, wellington, pentre)
  first = copy shut_line(game).foot[0]
  expect first.cargo == :bread
  expect play_until(edit game, 180, now => now.village(:fachwen).is_fed())

  seconds_left = 780 - game.tick / ticks_per_second
  expect play_until(edit game, seconds_left, now => shut_line(now).run is not none)
  expect shut_line(game).run?.up.first() == first and shut_line(game).run?.water == 0
}

test "a quarry goes on working, though its empties are standing at a shut incline" {
  var game = with_way_round(nant_isaf, wellington, pentre)
  play(edit game, 1800)
  expect game.quarries[Int(Gallery.wellington)].won > 120
}

test "bread that's stuck at the head of a blocked incline isn't waited for either" {
  var game = Game()
  game.build(wellington, nant_isaf)
  expect play_until(
    edit game,
    1800,
    now => shut_line(now).is_blocked() and shut_line(now).head.any(wagon => wagon.cargo == :bread),
  )

  // One load is too light to lift an empty, and it's all that a village of this size asks for.
  expect game.village(:nant_isaf).wants(:bread) == 1
  runs = shut_line(game).runs
  expect play_until(edit game, 180, now => shut_line(now).runs > runs)
  expect shut_line(game).run?.down.count(wagon => wagon.cargo == :bread) == 2
}

test "with no way round, no more wagons are sent, and water lifts the first" {
  var game = Game()
  game.build(Gallery.matilda.spot, Gallery.california.spot)
  play(edit game, 600)
  expect shut_line(game).foot.map(wagon => wagon.cargo) == [none, none, none, none]
  expect game.shipped() == 101

  first = copy shut_line(game).foot[0]
  game.set_sluice(shut_line(game).route, true)
  expect play_until(edit game, 60, now => shut_line(now).run is not none)
  expect shut_line(game).run?.up == [first] and shut_line(game).run?.water == 13
}
