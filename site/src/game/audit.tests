import json
import ../rules/survey
import ../testing/games { four_minutes_in, play, save_of }
import ./game { Snapshot }
import ./returns { Returns }
import ./save

// The damage has to get past the claims on the types, or it would say nothing about the audit.
fn is_caught(damage: fn(edit Snapshot)) -> Bool {
  var saved = four_minutes_in().snapshot()
  damage(edit saved)
  not passes(Game.from_snapshot(saved) else panic("it broke a claim"))
}

expect not is_caught((edit _) => {})

test "money, wagons, slate and water can't come from nowhere" {
  expect is_caught((edit saved) => saved.funds += 1)
  expect is_caught((edit saved) => saved.funds -= 1)
  expect is_caught((edit saved) => saved.goals_met.push(:all_grown))
  expect is_caught((edit saved) => {
    saved.railway.stations[harbor].yard.push(Wagon { id: 16 })
    saved.railway.books.fleet += 1
  })

  expect is_caught((edit saved) => {
    saved.railway.stations[harbor].stock.slate += 1
    saved.railway.books.supplied.slate += 1
  })

  for more in [-400, 3000] {
    expect is_caught((edit saved) => {
      saved.railway.rained += more
      saved.railway.spilled += more
    })
  }
}

test "every village and quarry has to be there, and in a state that it can reach" {
  expect is_caught((edit saved) => saved.villages.truncate(3))
  expect is_caught((edit saved) => saved.quarries.reverse())
  expect is_caught((edit saved) => saved.villages[0].larder = 2001)
  expect is_caught((edit saved) => (saved.villages[0].houses, saved.villages[0].beams) = (8, 1))
  expect is_caught((edit saved) => saved.quarries[0].work = 600)
  expect is_caught((edit saved) => saved.ship.slate = 25)
  expect is_caught((edit saved) => saved.ship.ticks = 360)
}

test "a wagon's errand has to be for its load, and to somewhere that can use it" {
  bread = four_minutes_in().railway.lines[4].foot[0].id
  expect is_caught((edit saved) => saved.notebook.errands[bread].goal = Gallery.matilda.spot)
  expect is_caught((edit saved) => saved.notebook.errands[bread].cargo = :timber)
  expect is_caught((edit saved) => saved.notebook.errands[16] = saved.notebook.errands[bread])
  expect is_caught((edit saved) => _ = saved.notebook.last_yards.swap_remove(bread))
  expect is_caught((edit saved) => saved.notebook.pauses[bread] = 15)
}

fn is_caught_in_returns(was: Str, now: Str) -> Bool {
  is_caught((edit saved) => {
    text = json.encode(saved.returns)
    expect text.contains(was)
    saved.returns = json.try_decode<Returns>(text.replace(was, now)) else panic("it broke a claim")
  })
}

test "the returns can't count more than has happened, or a line that isn't there" {
  expect is_caught_in_returns(`"shipped":13`, `"shipped":14`)
  expect is_caught_in_returns(`["matilda",`, `["matilda",1`)
  expect is_caught_in_returns(`"runs":`, `"runs":1`)
  expect is_caught_in_returns(`"down":`, `"down":999`)
  expect is_caught_in_returns(`"water":0`, `"water":1`)
  expect is_caught_in_returns(`"column":21`, `"column":22`)
  expect is_caught_in_returns(`"ticks":0`, `"ticks":1`)
  expect is_caught_in_returns(`"covered":[`, `"covered":[{"ticks":600},`)
  expect is_caught((edit saved) => saved.tick += 1)
}

// Changes the text of the blocked incline, from Fachwen down to Pentre.
fn is_caught_in_line(was: Str, now: Str) -> Bool {
  is_caught((edit saved) => {
    text = json.encode(saved.railway.lines[4])
    expect text.contains(was)
    saved.railway.lines[4] =
      json.try_decode<Line>(text.replace(was, now)) else panic("it broke a claim")
  })
}

test "a line has to be as it was surveyed, and no older than the game" {
  expect is_caught_in_line(`"friction":6`, `"friction":1`)
  expect is_caught_in_line(`"column":46`, `"column":45`)
  expect is_caught_in_line(`"clock":2400`, `"clock":2401`)
  expect is_caught_in_line(`"since":`, `"since":-`)
}

test "lines can't be laid twice, crowd a ledge or run through one" {
  for (a, b) in [
    (Hamlet.pentre.spot, Hamlet.fachwen.spot),
    (harbor, Spot { column: 19, level: 0 }),
    (Spot { column: 39, level: 1 }, Spot { column: 55, level: 1 }),
  ] {
    var railway = copy four_minutes_in().railway
    expect planning.is_well_laid(railway)
    railway.build(survey.survey(a, b))
    expect not planning.is_well_laid(railway)
  }
}

test "whichever number in a save is changed, it's either refused or can be played" {
  set_time_limit(120s)
  text = save_of(four_minutes_in())
  var refused = 0
  for start in 1..text.size {
    if not text[start].is_digit() or text[start - 1].is_digit() { continue }
    var end = start
    while text[end].is_digit() { end += 1 }
    for number in [-1, 0, 1, 17, 1 << 55, Int.max_value(), Int.min_value()] {
      var position = save.read("{text[..start]}{number}{text[end..]}") else {
        refused += 1
        continue
      }

      play(edit position.game, 30)
      expect passes(position.game)
    }
  }

  expect refused > 1000
}
