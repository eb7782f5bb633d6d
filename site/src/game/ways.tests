// Whole games in which the wagons share the ways.
import ../rules/survey { Spot }
import ../testing/games { at_minute, build_whole_mountain, buy_wagons_up_to, play }
import ../testing/spots { matilda }
import ./places { Hamlet }

// The loads that 60 wagons ship, from 40 to 60 minutes after the whole mountain is built.
fn shipped_once_settled(built_at: Int, shortcuts: [Spot]) -> Int {
  var game = at_minute(built_at)
  build_whole_mountain(edit game, shortcuts: shortcuts)
  buy_wagons_up_to(edit game, 60)
  play(edit game, 40 * 60)
  before = game.shipped()
  play(edit game, 20 * 60)
  game.shipped() - before
}

test "with only one way to anywhere, the queues change nothing" {
  set_time_limit(120s)
  expect shipped_once_settled(60, []) == 658
}

test "wagons share a second way down" {
  set_time_limit(8m)
  (shortcut, loads_a_minute) = each((matilda, 28), (Hamlet.pentre.spot, 26))
  var shipped = 0
  for built_at in 60..70 { shipped += shipped_once_settled(built_at, [shortcut]) }
  expect shipped > loads_a_minute * 10 * 20
}
