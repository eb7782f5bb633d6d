import ../rules/survey
import ../testing/games { at_second }

test "a running incline tells what's on each end of its rope" {
  line = at_second(2).railway.lines[0]
  expect about_line(line, 100) == "Lowering 3 slate, lifting 3 empty."
  expect balance_of(line) == Balance { wagons: 72, water: 0, rising: 24 }
}

test "a stalled incline tells what it lacks, and what would help" {
  var line = Line(Game().railway.lines[0].route)
  line.join(line.route.head, Wagon { id: 0 })
  line.join(harbor, Wagon { id: 1, cargo: :timber })
  line.join(harbor, Wagon { id: 2 })
  for _ in 0..150 { _ = line.advance() }
  expect balance_of(line) == Balance { wagons: 8, water: 0, rising: 18 }
  expect about_line(line, 9)
    == "The first wagon has waited 15 s, and needs 15 cwt more at the head. Water would do it."

  line.set_sluice(true)
  expect about_line(line, 9).ends_with("The tank is filling.")
    and about_line(line, 0).ends_with("The tarn is dry.")

  // The last hundredweight may be kept for another incline.
  expect about_line(line, 1).ends_with("The tarn is dry.")
}

test "an incline says that it's blocked from the 60th second, until its sluice is opened" {
  var line = Line(Game().railway.lines[0].route)
  line.join(harbor, Wagon { id: 0 })
  for _ in 0..599 { _ = line.advance() }
  expect about_line(line, 9).starts_with("The first wagon has waited 59 s")

  _ = line.advance()
  expect about_line(line, 9)
    == "This incline is blocked. The first wagon has waited 60 s, and needs 13 cwt more at the head. Water would do it."

  line.set_sluice(true)
  expect about_line(line, 9).starts_with("The first wagon has waited 60 s")
}

fn idle_for(edit line: Line, ticks: Int) {
  for _ in 0..ticks {
    line.start()
    _ = line.advance()
  }
}

test "a brakeman tells how many wagons he has, for just as long as he's waiting for a set" {
  var line = Line(Game().railway.lines[1].route)
  line.switch_sets(true)
  expect about_line(line, 9) == "No wagons are waiting."
  line.join(line.route.head, Wagon { id: 0, cargo: :slate })
  idle_for(edit line, 300)
  expect about_line(line, 9) == "Making up a set: 1 of 3 wagons."
  idle_for(edit line, 200)
  line.join(line.route.head, Wagon { id: 1, cargo: :slate })
  expect about_line(line, 9) == "Making up a set: 2 of 3 wagons."

  idle_for(edit line, 101)
  line.join(line.route.head, Wagon { id: 2 })
  expect about_line(line, 9) == "Lowering 2 slate, with nothing to lift."
  idle_for(edit line, 80)
  expect about_line(line, 9) == "Making up a set: 1 of 3 wagons."
  if each(false, true) {
    line.switch_sets(false)
  } else {
    for id in [3, 4] { line.join(line.route.head, Wagon { id }) }
  }

  expect about_line(line, 9) == "Saving the weight for something to lift."
}

test "a brakeman who makes up sets still tells what weight he lacks" {
  var line = Line(survey.survey(Hamlet.nant_isaf.spot, Spot { column: 31, level: 0 }))
  line.switch_sets(true)
  line.join(line.route.head, Wagon { id: 0 })
  too_light = "What's at the head is 7 cwt too light to roll. Water would do it."
  idle_for(edit line, 599)
  expect about_line(line, 9) == "Making up a set: 1 of 3 wagons. {too_light}"

  var with_one_to_lift = copy line
  with_one_to_lift.join(line.route.foot, Wagon { id: 1 })
  expect about_line(with_one_to_lift, 9)
    == "The first wagon has waited 0 s, and needs 15 cwt more at the head."

  idle_for(edit line, 1)
  expect about_line(line, 9) == too_light
}

expect listed([Wagon { id: 0, cargo: :slate }, Wagon { id: 1 }, Wagon { id: 2 }], 5)
  == "1 slate, 2 empty and water"

test "each kind of place tells how it's doing" {
  game = at_second(2)
  expect about_place(game, harbor) == "The ship has 0 of her 24 loads aboard. Slate on the quay: 0."
  expect about_place(game, Hamlet.fachwen.spot)
    == "2 houses, whose men work at California. They have no bread, so they work slowly."
  expect about_place(game, Gallery.matilda.spot)
    == "Men from Pentre cut a load every 12 s. Stacked: 2."
  expect about_place(at_second(70), Gallery.australia.spot)
    == "Hungry men from Bryn Oer are waiting for wagons, with 6 loads stacked."
}
