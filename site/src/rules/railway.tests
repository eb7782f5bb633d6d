import ../testing/spots { landing, quay }

// Wagon 0 is loaded with slate at the head, and wagon 1 with timber at the foot.
fn ready_to_run() -> Railway {
  var railway = Railway()
  railway.build(survey.survey(quay, landing))
  for id, (spot, good) in [(landing, Good.slate), (quay, Good.timber)] {
    railway.add_wagon(spot)
    railway.supply(spot, good)
    expect railway.load(spot, id, good)
    railway.send(spot, id, 0)
  }

  railway
}

fn run_for(edit railway: Railway, ticks: Int) {
  for _ in 0..ticks {
    railway.start_runs()
    railway.advance()
  }
}

fn yard(railway: Railway, spot: Spot) -> List<Int> {
  railway.stations.get(spot)?.yard.map(wagon => wagon.id) else []
}

test "slate goes down, and timber comes up" {
  var railway = ready_to_run()
  run_for(edit railway, 84)
  expect yard(railway, quay) == [0] and yard(railway, landing) == [1]

  railway.unload(quay, 0)
  railway.unload(landing, 1)
  expect railway.stock(quay, :slate) == 1 and railway.stock(landing, :timber) == 1
  expect railway.use(quay, :slate) and not railway.use(quay, :slate)
  expect railway.books.used == Loads { slate: 1 }
}

test "dismantling a line puts its wagons back where they began" (ticks: u8) {
  var railway = ready_to_run()
  run_for(edit railway, ticks % 84)
  railway.dismantle(0)
  expect yard(railway, landing) == [0] and yard(railway, quay) == [1]
}

test "a wagon takes one load, and only from a stock that has it" {
  var railway = Railway()
  railway.add_wagon(quay)
  expect not railway.load(quay, 0, :bread)
  for _ in 0..2 { railway.supply(quay, :bread) }
  expect railway.load(quay, 0, :bread) and not railway.load(quay, 0, :bread)
  expect railway.stock(quay, :bread) == 1
}

test "two stalled inclines share the last of the tarn, and neither gets more than there is" {
  var railway = Railway()
  railway.rain(20)
  for id, head in [landing, Spot { column: 20, level: 2 }] {
    railway.build(survey.survey(quay, head))
    railway.set_sluice(id, true)
    railway.add_wagon(quay)
    railway.send(quay, id, id)
  }

  run_for(edit railway, 200)
  expect railway.tarn == 0 and railway.lines.map(line => line.tank) == [10, 10]

  railway.rain(1000)
  run_for(edit railway, 100)
  expect railway.tarn == tarn_capacity - 6 and railway.spilled == 26
  expect yard(railway, landing) == [0]
}

test "a tank fills by five hundredweight a second" {
  var railway = Railway()
  railway.rain(100)
  railway.build(survey.survey(quay, landing))
  railway.set_sluice(0, true)
  railway.add_wagon(quay)
  railway.send(quay, 0, 0)
  run_for(edit railway, 120)
  expect railway.lines[0].tank == 0
  run_for(edit railway, 20)
  expect railway.lines[0].tank == 10
}

test "when the tarn is dry, what trickles in goes to the wagon that has waited longest" {
  var railway = Railway()
  for line, head in [landing, Spot { column: 20, level: 2 }] {
    railway.build(survey.survey(quay, head))
    railway.set_sluice(line, true)
  }

  // The first wagon comes to the line that was built last.
  for id, line in [1, 0] {
    railway.add_wagon(quay)
    railway.send(quay, id, line)
    run_for(edit railway, 200)
  }

  for _ in 0..12 {
    railway.rain(1)
    run_for(edit railway, 20)
  }

  expect railway.lines.map(line => line.tank) == [0, 12]
}

test "making up sets holds a light wagon for a minute, and its tank fills just as it would have" {
  (head, foot) = (Spot { column: 48, level: 1 }, Spot { column: 31, level: 0 })
  (is_on, sets_off_at) = each((true, 600), (false, 453))
  var railway = Railway()
  railway.rain(300)
  railway.build(survey.survey(head, foot))
  railway.set_sluice(0, true)
  railway.switch_sets(0, is_on)
  railway.add_wagon(head)
  railway.send(head, 0, 0)
  run_for(edit railway, 440)
  expect railway.lines[0].tank == 0
  run_for(edit railway, 1)
  expect railway.lines[0].tank == 1

  run_for(edit railway, sets_off_at - 441)
  expect railway.lines[0].run is none and railway.lines[0].tank == 7
  railway.start_runs()
  expect railway.lines[0].run?.water == 7 and railway.tarn == 293
}
