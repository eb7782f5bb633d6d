import ../rules/survey
import ../testing/games { at_minute, play }
import ../testing/spots { landing, wellington }
import ./game { Game }
import ./places { Hamlet, harbor }

fn rows(game: Game) -> List<(Route, Traffic)> { game.returns.thirstiest_first(game.railway.lines) }

test "there are no figures until a minute has ended" {
  var game = Game()
  for _ in 0..599 { game.step() }
  expect game.returns.rate_in_tenths() is none and game.returns.chart() == []
  game.step()
  expect game.returns.rate_in_tenths() == 130 and game.returns.chart() == [13]
}

test "at two minutes, the returns cover both" {
  returns = at_minute(2).returns
  expect returns.rate_in_tenths() == 120 and returns.chart() == [13, 11]
  expect returns.traffic_on(survey.survey(landing, harbor))
    == Traffic { runs: 13, down: 28, up: 28 }
}

test "from ten minutes until the next one ends, the returns cover the last five" {
  var game = at_minute(10)
  for seconds in [0, 59] {
    play(edit game, seconds)
    expect game.returns.rate_in_tenths() == 136 and game.returns.chart().size == 10
    expect Gallery.all.map(gallery => game.returns.cut_at(gallery)) == [40, 30, 0, 0, 0]
    expect rows(game)[..2] == [
      (
        survey.survey(wellington, Hamlet.pentre.spot),
        Traffic { runs: 30, down: 31, up: 31, water: 34 },
      ),
      (survey.survey(landing, harbor), Traffic { runs: 36, down: 68, up: 68 }),
    ]
  }
}

test "a dismantled line's row goes, and a rebuilt one starts from nothing" {
  var game = at_minute(10)
  route = survey.survey(wellington, Hamlet.pentre.spot)
  others = rows(game)[1..]
  game.dismantle(route)
  expect rows(game) == others and game.returns.rate_in_tenths() == 136
  game.build(route.head, route.foot)
  expect rows(game) == others + [(route, Traffic {})]
}

test "a run that's cut short never counts" {
  var game = Game()
  route = survey.survey(landing, harbor)
  while game.railway.lines[0].run?.elapsed != route.ticks - 1 { game.step() }
  game.dismantle(route)
  while game.tick < 599 { game.step() }
  game.build(route.head, route.foot)
  game.step()
  expect game.returns.covered.size == 1 and game.returns.traffic_on(route) == Traffic {}
}

fn after_shipping(minutes: [Size]) -> Returns {
  var returns = Returns()
  for loads in minutes {
    returns.count_shipped(loads)
    for tick in 1..=600 { returns.end_tick(tick) }
  }

  returns
}

test "the rate is rounded to the nearest tenth" {
  expect after_shipping([13, 13, 13, 14]).rate_in_tenths() == 133
  expect after_shipping([1, 0, 0]).rate_in_tenths() == 3
  expect after_shipping([1, 1, 0]).rate_in_tenths() == 7
  expect after_shipping([0]).rate_in_tenths() == 0
}

test "the chart keeps the last 30 minutes" {
  loads = List.filled_by(32, k => Size(k))
  expect after_shipping(loads[..30]).chart() == loads[..30]
  expect after_shipping(loads).chart() == loads[2..]
  expect after_shipping(loads).rate_in_tenths() == 290
}
