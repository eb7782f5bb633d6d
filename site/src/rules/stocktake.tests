import json
import ../testing/spots { landing, quay }
import ./railway { Railway }
import ./survey

// Wagon 0 is lowering slate and lifting wagon 1, wagon 2 is queueing, and wagon 3 is in the yard.
fn at_work() -> Railway {
  var railway = Railway()
  railway.rain(50)
  railway.build(survey.survey(quay, landing))
  for spot in [landing, quay, quay, quay] { railway.add_wagon(spot) }
  for _ in 0..2 { railway.supply(landing, :slate) }
  expect railway.load(landing, 0, :slate)
  railway.send(landing, 0, 0)
  railway.send(quay, 1, 0)
  railway.start_runs()
  railway.advance()
  railway.send(quay, 2, 0)
  railway
}

test "a railway comes back from its stocktake" {
  expect Railway.from_stocktake(at_work().take_stock()) == at_work()
}

fn is_refused_after(damage: fn(edit Stocktake)) -> Bool {
  var saved = at_work().take_stock()
  damage(edit saved)
  Railway.from_stocktake(saved) is none
}

test "a stocktake is refused if a wagon is in two places, in none, or was never built" {
  for id in [0, 1, 2, 4, -1] {
    expect is_refused_after((edit saved) => saved.stations[quay].yard[0].id = id)
    expect is_refused_after((edit saved) => saved.stations[quay].yard.push(Wagon { id }))
  }

  expect is_refused_after((edit saved) => saved.stations[quay].yard.clear())
}

test "a stocktake is refused if a load or some water has come or gone" {
  expect is_refused_after((edit saved) => saved.stations[landing].stock.slate = 0)
  expect is_refused_after((edit saved) => saved.stations[quay].yard[0].cargo = :bread)
  expect is_refused_after((edit saved) => saved.tarn += 1)
  expect is_refused_after((edit saved) => (saved.tarn, saved.rained) = (301, 301))
}

test "a line can't be read if its run is too light, or a wagon joined it in the future" {
  text = json.encode(at_work().lines[0])
  expect json.try_decode<Line>(text) == at_work().lines[0]
  expect json.try_decode<Line>(text.replace(`"slate"`, `"bread"`)) is none
  expect json.try_decode<Line>(text.replace(`"since":1`, `"since":2`)) is none
}
