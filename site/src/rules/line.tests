import ../testing/spots { landing, matilda, quay }

const slate = Wagon { id: 9, cargo: :slate }

// Its friction is 4, and a run takes 84 ticks.
fn incline() -> Line { Line(survey.survey(quay, landing)) }

fn idle_for(edit line: Line, ticks: Int) {
  for _ in 0..ticks {
    line.start()
    expect line.advance() is none
  }
}

test "a run swaps the wagons at the two ends" {
  var line = incline()
  line.join(landing, slate)
  line.join(quay, Wagon { id: 1 })
  idle_for(edit line, 83)

  run = line.advance() else panic("the run hasn't ended")
  expect run.down[0].id == 9 and run.up[0].id == 1
  expect run.descending() == 24 and run.rising() == 8
  expect line.run is none and line.head.is_empty() and line.foot.is_empty()
}

test "the wagon that came first goes first, though a later one is lighter" {
  var line = incline()
  line.join(quay, Wagon { id: 2, cargo: :timber })
  idle_for(edit line, 5)
  line.join(quay, Wagon { id: 1 })
  line.join(landing, slate)
  line.start()
  expect line.run?.up.map(wagon => wagon.id) == [2]
}

test "working the sluice costs no wagon its turn" (settings: List<Bool>) {
  var line = incline()
  line.join(quay, Wagon { id: 2, cargo: :timber })
  idle_for(edit line, 5)
  line.join(quay, Wagon { id: 1 })
  for is_open in settings { line.set_sluice(is_open) }
  expect line.waited(line.foot) == 5

  line.join(landing, slate)
  line.start()
  expect line.run?.up.map(wagon => wagon.id) == [2]
}

test "slate waits a while for something to lift, and then goes down alone" {
  var line = incline()
  line.join(landing, slate)
  idle_for(edit line, 220)
  expect line.run is none
  line.start()
  expect line.run is not none
}

test "a stalled incline is rescued by water, once its sluice is open" {
  var line = incline(), tarn: Size = 100
  line.join(quay, Wagon { id: 1 })
  expect line.shortfall() == 13 and not line.is_stalled()
  idle_for(edit line, 120)
  line.draw_water(edit tarn)
  expect line.is_stalled() and tarn == 100

  line.set_sluice(true)
  for _ in 0..50 { line.draw_water(edit tarn) }
  line.start()
  expect tarn == 87 and line.run?.water == 13
}

test "water also lowers bread that's too light to roll down a gentle incline" {
  (head, foot) = (Spot { column: 40, level: 1 }, Spot { column: 20, level: 0 })
  var line = Line(survey.survey(head, foot)), tarn: Size = 100
  line.join(head, Wagon { id: 1, cargo: :bread })
  line.set_sluice(true)
  idle_for(edit line, 440)
  expect line.is_stalled() and line.shortfall() == 6

  for _ in 0..50 { line.draw_water(edit tarn) }
  line.start()
  expect line.run?.descending() == 18
}

test "an incline is blocked after a minute, but only while it's stalled and its sluice is shut" {
  var line = incline()
  line.join(quay, Wagon { id: 1 })
  idle_for(edit line, 599)
  expect not line.is_blocked()
  idle_for(edit line, 1)
  expect line.is_blocked()

  line.set_sluice(true)
  expect not line.is_blocked()
  line.set_sluice(false)
  line.join(landing, slate)
  expect not line.is_blocked()
}

test "an incline is jammed after a minute, until it has water, weight or a wagon at its foot" {
  (head, foot) = (Spot { column: 40, level: 1 }, Spot { column: 20, level: 0 })
  var line = Line(survey.survey(head, foot))
  line.join(head, Wagon { id: 1, cargo: :bread })
  idle_for(edit line, 599)
  expect not line.is_jammed()
  idle_for(edit line, 1)
  expect line.is_jammed() and not line.is_blocked()

  match each(0..3) {
    0 => line.set_sluice(true)
    1 => line.join(head, Wagon { id: 2 })
    else => line.join(foot, Wagon { id: 2 })
  }

  expect not line.is_jammed()
}

test "a dry tarn gives nothing" {
  var line = incline(), tarn: Size = 0
  line.join(quay, Wagon { id: 1 })
  line.set_sluice(true)
  idle_for(edit line, 120)
  line.draw_water(edit tarn)
  expect line.tank == 0
}

test "a tramway needs no counterweight" {
  var line = Line(survey.survey(landing, Spot { column: 31, level: 2 }))
  line.join(landing, slate)
  line.start()
  expect line.run?.up.size == 1 and not line.is_stalled()
}

test "a pony draws four slate wagons each way, and leaves a fifth wagon however light" {
  far_end = Spot { column: 31, level: 2 }
  var line = Line(survey.survey(landing, far_end))
  for id in 0..10 {
    line.join(if id % 2 == 0 { landing } else { far_end }, Wagon {
      id,
      cargo: if id < 8 { :slate } else { none },
    })
  }

  line.start()
  expect line.run?.rising() == 96 and line.run?.descending() == 96
  expect line.foot.map(wagon => wagon.id) == [8] and line.head.map(wagon => wagon.id) == [9]
}

// How many ticks an empty wagon waits at one end of a gentle incline before water is drawn for it.
fn ticks_until_water(at_head: Bool) -> Int {
  (head, foot) = (Spot { column: 40, level: 1 }, Spot { column: 20, level: 0 })
  var line = Line(survey.survey(head, foot)), tarn: Size = 100, ticks = 0
  idle_for(edit line, 1000)
  line.set_sluice(true)
  line.join(if at_head { head } else { foot }, Wagon { id: 1 })
  while line.tank == 0 and ticks < 1000 {
    idle_for(edit line, 1)
    line.draw_water(edit tarn)
    ticks += 1
  }

  ticks
}

test "water is drawn after 12 seconds at the foot, or 44 at the head" {
  expect ticks_until_water(false) == 120 and ticks_until_water(true) == 440
}

// ## Sets of three

// It has been idle for a while, so that a wait isn't the same as the time on its clock.
fn making_sets(head: Spot = matilda, foot: Spot = landing) -> Line {
  var line = Line(survey.survey(head, foot))
  idle_for(edit line, 1000)
  line.switch_sets(true)
  line
}

data Arrival { tick: Int, cargo: wagon.Good? = :slate, is_at_foot: Bool = false }

data Departure { tick: Int, down: Int, up: Int = 0, weight: Int }

fn slate_at(ticks: [Int]) -> List<Arrival> { ticks.map(tick => Arrival { tick }) }

// The runs that begin within three minutes, each with its numbers of wagons and its falling weight.
fn departures(take line: Line, arrivals: [Arrival]) -> List<Departure> {
  var begun = List<Departure>()
  for tick in 0..1800 {
    for id, arrival in arrivals {
      end = if arrival.is_at_foot { line.route.foot } else { line.route.head }
      if arrival.tick == tick { line.join(end, Wagon { id, cargo: arrival.cargo }) }
    }

    line.start()
    if line.run is some(run) and run.elapsed == 0 {
      begun.push(Departure { tick, down: run.down.size, up: run.up.size, weight: run.descending() })
    }

    _ = line.advance()
  }

  begun
}

test "one or two wagons are held until the first has waited a minute" {
  expect departures(making_sets(), slate_at([0])) == [Departure { tick: 600, down: 1, weight: 24 }]
  expect departures(making_sets(), slate_at([0, 500]))
    == [Departure { tick: 600, down: 2, weight: 48 }]
  expect departures(switched_off(making_sets()), slate_at([0]))
    == [Departure { tick: 220, down: 1, weight: 24 }]
}

test "three wagons go as soon as they would with the switch off" {
  expect departures(making_sets(), slate_at([0, 100, 350]))
    == [Departure { tick: 350, down: 3, weight: 72 }]
  expect departures(making_sets(), slate_at([0, 50, 100]))
    == [Departure { tick: 220, down: 3, weight: 72 }]
}

test "a set is as many as the rope bears, and one that's left behind keeps its waiting time" {
  (five, four) = (slate_at([0, 0, 0, 0, 0]), Departure { tick: 220, down: 4, weight: 96 })
  expect departures(making_sets(), five) == [four, Departure { tick: 600, down: 1, weight: 24 }]
  expect departures(switched_off(making_sets()), five)
    == [four, Departure { tick: 300, down: 1, weight: 24 }]
}

test "a rope that can't bear three takes two of them" {
  weak = making_sets(head: Spot { column: 40, level: 1 }, foot: Spot { column: 20, level: 0 })
  expect departures(weak, slate_at([0, 0, 0]))
    == [Departure { tick: 220, down: 2, weight: 48 }, Departure { tick: 600, down: 1, weight: 24 }]
}

test "an empty counts toward a set" {
  three = slate_at([0, 0]) + [Arrival { tick: 0, cargo: none }]
  expect departures(making_sets(), three) == [Departure { tick: 220, down: 3, weight: 56 }]
  expect departures(making_sets(), three + [Arrival { tick: 50, cargo: none, is_at_foot: true }])
    == [Departure { tick: 50, down: 3, up: 1, weight: 56 }]
}

test "a wagon at the foot doesn't wait for a set, but only for the weight to lift it" {
  empty = Arrival { tick: 300, cargo: none, is_at_foot: true }
  expect departures(making_sets(), slate_at([0]) + [empty])
    == [Departure { tick: 300, down: 1, up: 1, weight: 24 }]
  expect departures(making_sets(), slate_at([0, 400]) + [Arrival { ..empty, cargo: :slate }])
    == [Departure { tick: 400, down: 2, up: 1, weight: 48 }]
}

test "turning the switch off lets a wagon go, and turning it on again doesn't affect its run" {
  var line = making_sets()
  line.join(matilda, slate)
  idle_for(edit line, 300)
  line.switch_sets(false)
  expect line.run is none
  idle_for(edit line, 30)
  expect line.run?.elapsed == 30

  line.switch_sets(true)
  idle_for(edit line, 49)
  expect line.advance()?.down.size == 1
}

test "a tramway has no switch" {
  tramway = making_sets(head: Spot { column: 32, level: 2 })
  expect not tramway.makes_up_sets
  expect departures(tramway, slate_at([0])) == [Departure { tick: 0, down: 1, weight: 24 }]
}
