const quay = Spot { column: 13, level: 0 }
const landing = Spot { column: 21, level: 2 }
const slate = Wagon { id: 9, cargo: :slate }

// Its friction is 4, and a run takes 84 ticks.
fn incline() -> Line { Line(survey.survey(quay, landing)) }

fn idle_for(edit line: Line, ticks: Int) {
  for _ in 0..ticks {
    line.start()
    expect line.advance() is none
  }
}

test "a run swaps the wagons at the two ends" {
  var line = incline()
  line.join(landing, slate)
  line.join(quay, Wagon { id: 1 })
  idle_for(edit line, 83)

  run = line.advance() else panic("the run hasn't ended")
  expect run.down[0].id == 9 and run.up[0].id == 1
  expect run.descending() == 24 and run.rising() == 8
  expect line.run is none and line.head.is_empty() and line.foot.is_empty()
}

test "the wagon that came first goes first, though a later one is lighter" {
  var line = incline()
  line.join(quay, Wagon { id: 2, cargo: :timber })
  idle_for(edit line, 5)
  line.join(quay, Wagon { id: 1 })
  line.join(landing, slate)
  line.start()
  expect line.run?.up.map(wagon => wagon.id) == [2]
}

test "working the sluice costs no wagon its turn" (settings: List<Bool>) {
  var line = incline()
  line.join(quay, Wagon { id: 2, cargo: :timber })
  idle_for(edit line, 5)
  line.join(quay, Wagon { id: 1 })
  for is_open in settings { line.set_sluice(is_open) }
  expect line.waited(line.foot) == 5

  line.join(landing, slate)
  line.start()
  expect line.run?.up.map(wagon => wagon.id) == [2]
}

test "slate waits a while for something to lift, and then goes down alone" {
  var line = incline()
  line.join(landing, slate)
  idle_for(edit line, 220)
  expect line.run is none
  line.start()
  expect line.run is not none
}

test "a stalled incline is rescued by water, once its sluice is open" {
  var line = incline(), tarn: Size = 100
  line.join(quay, Wagon { id: 1 })
  expect line.shortfall() == 13 and not line.is_stalled()
  idle_for(edit line, 120)
  line.draw_water(edit tarn)
  expect line.is_stalled() and tarn == 100

  line.set_sluice(true)
  for _ in 0..50 { line.draw_water(edit tarn) }
  line.start()
  expect tarn == 87 and line.run?.water == 13
}

test "water also lowers bread that's too light to roll down a gentle incline" {
  (head, foot) = (Spot { column: 40, level: 1 }, Spot { column: 20, level: 0 })
  var line = Line(survey.survey(head, foot)), tarn: Size = 100
  line.join(head, Wagon { id: 1, cargo: :bread })
  line.set_sluice(true)
  idle_for(edit line, 440)
  expect line.is_stalled() and line.shortfall() == 6

  for _ in 0..50 { line.draw_water(edit tarn) }
  line.start()
  expect line.run?.descending() == 18
}

test "an incline is blocked after a minute, but only while it's stalled and its sluice is shut" {
  var line = incline()
  line.join(quay, Wagon { id: 1 })
  idle_for(edit line, 599)
  expect not line.is_blocked()
  idle_for(edit line, 1)
  expect line.is_blocked()

  line.set_sluice(true)
  expect not line.is_blocked()
  line.set_sluice(false)
  line.join(landing, slate)
  expect not line.is_blocked()
}

test "a dry tarn gives nothing" {
  var line = incline(), tarn: Size = 0
  line.join(quay, Wagon { id: 1 })
  line.set_sluice(true)
  idle_for(edit line, 120)
  line.draw_water(edit tarn)
  expect line.tank == 0
}

test "a tramway needs no counterweight" {
  var line = Line(survey.survey(landing, Spot { column: 31, level: 2 }))
  line.join(landing, slate)
  line.start()
  expect line.run?.up.size == 1 and not line.is_stalled()
}

test "a pony draws four slate wagons each way, and leaves a fifth wagon however light" {
  far_end = Spot { column: 31, level: 2 }
  var line = Line(survey.survey(landing, far_end))
  for id in 0..10 {
    line.join(if id % 2 == 0 { landing } else { far_end }, Wagon {
      id,
      cargo: if id < 8 { :slate } else { none },
    })
  }

  line.start()
  expect line.run?.rising() == 96 and line.run?.descending() == 96
  expect line.foot.map(wagon => wagon.id) == [8] and line.head.map(wagon => wagon.id) == [9]
}

// How many ticks an empty wagon waits at one end of a gentle incline before water is drawn for it.
fn ticks_until_water(at_head: Bool) -> Int {
  (head, foot) = (Spot { column: 40, level: 1 }, Spot { column: 20, level: 0 })
  var line = Line(survey.survey(head, foot)), tarn: Size = 100, ticks = 0
  idle_for(edit line, 1000)
  line.set_sluice(true)
  line.join(if at_head { head } else { foot }, Wagon { id: 1 })
  while line.tank == 0 and ticks < 1000 {
    idle_for(edit line, 1)
    line.draw_water(edit tarn)
    ticks += 1
  }

  ticks
}

test "water is drawn after 12 seconds at the foot, or 44 at the head" {
  expect ticks_until_water(false) == 120 and ticks_until_water(true) == 440
}
