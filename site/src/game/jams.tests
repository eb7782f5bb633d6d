// Whole games in which a wagon is too light to roll down an incline whose sluice is shut.
import ../testing/games { play_until, position_in, shut_line, with_way_round }
import ../testing/spots { nant_isaf, pentre, wellington }
import ./game { Game }

fn is_fed(game: Game) -> Bool { game.village(:nant_isaf).is_fed() }

test "a second wagon of bread is sent, and the two roll down the jammed incline together" {
  var game = with_way_round(nant_isaf, pentre, wellington)
  first = copy shut_line(game).head[0]
  expect play_until(edit game, 120, now => shut_line(now).run is not none)
  run = copy shut_line(game).run else panic("there's no run")
  expect run.down[0] == first and run.down.map(wagon => wagon.cargo) == [:bread, :bread]
  expect run.descending() == 24 and run.water == 0
  expect play_until(edit game, 120, is_fed) and game.tick <= 5 * 600

  while game.tick < 13 * 600 { game.step() }
  var ticks_fed = 0
  while game.tick < 33 * 600 {
    game.step()
    if is_fed(game) { ticks_fed += 1 }
  }

  expect ticks_fed > 20 * 600 * 2 / 3 and not shut_line(game).is_sluice_open
}

test "with no other way in, the bread at a jammed incline is waited for" {
  var game = Game()
  game.build(pentre, nant_isaf)
  expect shut_line(game).route.gear is :rope(rig) and rig.friction == 14
  expect play_until(edit game, 60, now => shut_line(now).head.size > 0) and game.tick == 292
  first = copy shut_line(game).head[0]
  expect first.cargo == :bread and first.weight() == 12

  while game.tick < 30 * 600 {
    game.step()
    expect game.dispatcher.notebook().errands.count((_, errand) => errand.goal == nant_isaf) == 1
  }

  expect shut_line(game).head == [first] and game.shipped() == 383
}

// The game wrote this at ten minutes, before it knew of jams. It has the first test's lines.
const save_before_jams: Str = embed "save_before_jams.json"

test "a village that's starving in an old save is fed within two minutes" {
  var game = position_in(save_before_jams).game
  expect game.tick == 6000 and not is_fed(game)
  expect play_until(edit game, 120, is_fed)
}
