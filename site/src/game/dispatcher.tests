import ../rules/line { Line }
import ../rules/survey
import ../testing/spots { landing, matilda, pentre, wellington }
import ./game { Game }
import ./places { Hamlet }

// The opening lines, with some empty wagons at the harbor. No run is ever started on them.
fn opening_with(wagons: Int) -> Railway {
  var railway = Railway()
  for (a, b) in [(harbor, landing), (landing, matilda), (landing, pentre), (pentre, wellington)] {
    railway.build(survey.survey(a, b))
  }

  for _ in 0..wagons { railway.add_wagon(harbor) }
  railway
}

fn stack(edit railway: Railway, spot: Spot, good: Good, loads: Int) {
  for _ in 0..loads { railway.supply(spot, good) }
}

fn dispatch(
  edit railway: Railway,
  villages: [Village],
  ticks: Int,
  orders: [(Gallery, Order)] = [],
) -> Dispatcher {
  var dispatcher = Dispatcher()
  for (gallery, order) in orders { dispatcher.give_order(gallery, order) }
  dispatcher.reroute(railway)
  for _ in 0..ticks { dispatcher.step(edit railway, villages) }
  dispatcher
}

fn goals(dispatcher: Dispatcher) -> List<Spot> {
  dispatcher.errands.values().map(errand => errand.goal)
}

test "a quarry is sent two more empties than it can fill, but never more than five" {
  for (stacked, sent) in [(0, 2), (1, 3), (3, 5), (6, 5)] {
    var railway = opening_with(12)
    stack(edit railway, matilda, :slate, stacked)
    dispatcher = dispatch(edit railway, [], 1)
    expect goals(dispatcher).count(goal => goal == matilda) == sent
    expect goals(dispatcher).count(goal => goal == wellington) == 2
    expect railway.stations[harbor].yard.size == 10 - sent
  }
}

test "the nearer quarry is served first, but doesn't get every wagon" {
  var railway = opening_with(4)
  for quarry in [matilda, wellington] { stack(edit railway, quarry, :slate, 6) }
  expect goals(dispatch(edit railway, [], 1)) == [matilda, matilda, wellington, matilda]
}

test "the favored quarry is served first, though it's further, but gets no more than it wants" {
  var railway = opening_with(7)
  for quarry in [matilda, wellington] { stack(edit railway, quarry, :slate, 6) }
  dispatcher = dispatch(edit railway, [], 1, orders: [(Gallery.wellington, Order.favor)])
  expect goals(dispatcher) == List.filled(5, wellington) + [matilda, matilda]
}

test "bread and timber come before the favored quarry" {
  var railway = opening_with(3)
  for good in [Good.bread, Good.timber] { stack(edit railway, harbor, good, 6) }
  village = Village { hamlet: :pentre, larder: 1 }
  dispatcher = dispatch(edit railway, [village], 1, orders: [(Gallery.wellington, Order.favor)])
  expect goals(dispatcher) == [pentre, pentre, wellington]
}

test "no empty is kept for a favored quarry that it can't reach" {
  var railway = opening_with(1)
  expect goals(dispatch(edit railway, [], 1, orders: [(Gallery.australia, Order.favor)]))
    == [matilda]
}

test "a resting quarry is promised no empty, even one that's standing there with nothing to do" {
  var railway = opening_with(3)
  railway.add_wagon(matilda)
  stack(edit railway, matilda, :slate, 6)
  dispatcher = dispatch(edit railway, [], 1, orders: [(Gallery.matilda, Order.rest)])
  expect goals(dispatcher) == [wellington, wellington, harbor, harbor]
}

// What's waiting to go up from the harbor, when the quay has these loads.
fn sent_to(village: Village, bread: Int, timber: Int) -> List<Good> {
  var railway = opening_with(8)
  stack(edit railway, harbor, :bread, bread)
  stack(edit railway, harbor, :timber, timber)
  _ = dispatch(edit railway, [village], 20)
  railway.lines[0].foot.filter_map(wagon => wagon.cargo)
}

test "a village is sent bread by its size, and then timber if it's fed" {
  expect sent_to(Village { hamlet: :pentre, houses: 3 }, 6, 6) == [:bread]
  expect sent_to(Village { hamlet: :pentre, houses: 4, larder: 1 }, 6, 6)
    == [:bread, :bread, :timber]
  expect sent_to(Village { hamlet: :pentre, houses: 8 }, 6, 6) == [:bread, :bread, :bread]
  expect sent_to(Village { hamlet: :fachwen, larder: 1 }, 6, 6) == []
}

test "no wagon is kept waiting for supplies that the quay hasn't got" {
  var railway = opening_with(2)
  stack(edit railway, harbor, :timber, 1)
  _ = dispatch(edit railway, [Village { hamlet: :pentre, larder: 1 }], 20)
  expect railway.lines[0].foot.map(wagon => wagon.cargo) == [none, :timber]
}

test "a wagon takes a second and a half to load, and then joins the queue for the harbor" {
  for (ticks, queued) in [(15, 0), (16, 1)] {
    var railway = opening_with(0)
    railway.add_wagon(matilda)
    stack(edit railway, matilda, :slate, 1)
    _ = dispatch(edit railway, [], ticks)
    expect railway.stock(matilda, :slate) == 0 and railway.lines[1].head.size == queued
  }
}

test "a wagon that's cut off isn't counted as being on its way" {
  var railway = opening_with(1)
  var dispatcher = dispatch(edit railway, [], 1)
  expect goals(dispatcher) == [matilda]

  // It's lifted to the landing, which then loses all of its lines.
  railway.rain(100)
  railway.set_sluice(0, true)
  for _ in 0..300 {
    railway.advance()
    railway.start_runs()
  }

  for _ in 0..3 { railway.dismantle(0) }
  dispatcher.reroute(railway)
  for _ in 0..10 { dispatcher.step(edit railway, []) }
  expect railway.stations[landing].yard.size == 1 and goals(dispatcher) == []
}

// There's more than one way to most places, and the sluices of the lines that are added stay shut.
const loops: List<(Spot, Spot)> = [
  (harbor, landing),
  (landing, matilda),
  (landing, pentre),
  (pentre, wellington),
  (harbor, pentre),
  (harbor, matilda),
  (wellington, Hamlet.fachwen.spot),
  (pentre, Hamlet.fachwen.spot),
]

// Each bit of `missing` leaves out one of those lines.
fn lay_out(edit game: Game, missing: u8, plan: [(Spot, Spot)] = loops) {
  for k, (a, b) in plan {
    route = survey.survey(a, b)
    if (Int(missing) >> k) % 2 == 1 {
      game.dismantle(route)
    } else if game.line_number(route) is none {
      game.build(a, b)
    }
  }
}

fn open_sluices(edit game: Game, open: u8, plan: [(Spot, Spot)]) {
  for k, (a, b) in plan {
    game.set_sluice(survey.survey(a, b), (Int(open) >> k) % 2 == 1)
  }
}

fn is_blocked(line: Line) -> Bool {
  line.is_stalled()
    and not line.is_sluice_open
    and line.foot.first() is some(first)
    and line.clock - first.since >= 600
}

fn is_jammed(line: Line) -> Bool {
  line.is_stalled()
    and not line.is_sluice_open
    and line.foot == []
    and line.head.first() is some(first)
    and line.clock - first.since >= 600
}

// Whether there's a way that climbs no blocked incline, found by trying each that has no loop.
fn can_get_round(lines: [Line], from: Spot, goal: Spot, visited: [Spot] = []) -> Bool {
  if from == goal { return true }
  if visited.has(from) { return false }
  for line in lines {
    (head, foot, seen) = (line.route.head, line.route.foot, visited + [from])
    if from == head and can_get_round(lines, foot, goal, seen) { return true }
    if from == foot and not is_blocked(line) and can_get_round(lines, head, goal, seen) {
      return true
    }
  }

  false
}

// How many wagons are on an errand, and are somewhere from which its goal can be reached. Those at
// a blocked or a jammed incline are left out if another could be sent from the harbor.
fn coming(dispatcher: Dispatcher, railway: Railway, errand: Errand) -> Int {
  var wagons = List<Wagon>()
  for spot, station in railway.stations {
    if dispatcher.paths.joins(spot, errand.goal) { wagons.extend(station.yard) }
  }

  unjammed = railway.lines.filter(line => not is_jammed(line))
  for line in railway.lines {
    if is_blocked(line) and can_get_round(railway.lines, harbor, errand.goal) { continue }
    if is_jammed(line) and can_get_round(unjammed, harbor, errand.goal) { continue }
    if dispatcher.paths.joins(line.route.foot, errand.goal) {
      wagons.extend(line.head + line.foot + (line.run?.down else []) + (line.run?.up else []))
    }
  }

  wagons.count(wagon => dispatcher.errands.get(wagon.id) == errand)
}

fn has_work(
  dispatcher: Dispatcher,
  railway: Railway,
  villages: [Village],
  spot: Spot,
  wagon: Wagon,
) -> Bool {
  paths = dispatcher.paths
  if wagon.cargo is not none { return paths.joins(spot, harbor) }
  if places.gallery_at(spot) is not none and dispatcher.errands.get(wagon.id)?.goal == spot {
    return railway.stock(spot, :slate) > 0
  }

  if spot != harbor and paths.joins(spot, harbor) { return true }
  for gallery in Gallery.all {
    if dispatcher.standing_orders.of(gallery) is :rest { continue }
    sent = coming(dispatcher, railway, Errand { goal: gallery.spot, cargo: none })
    wanted = min(railway.stock(gallery.spot, :slate) + 2, 5)
    if paths.joins(spot, gallery.spot) and sent < wanted { return true }
  }

  spot == harbor and villages.any(village => [Good.bread, Good.timber].any(good => {
    goal = village.hamlet.spot
    expected = railway.stock(goal, good) + coming(dispatcher, railway, Errand { goal, cargo: good })
    paths.joins(harbor, goal) and railway.stock(harbor, good) > 0 and expected < village.wants(good)
  }))
}

// It has traded for a few minutes, to pay for the lines and for wagons to spare.
fn well_off() -> Game {
  var game = Game()
  while game.funds < 500 { game.step() }
  for _ in 0..20 { game.buy_wagon() }
  game
}

// The rest of the game stands still while the loading and shunting are finished.
fn expect_none_idle(game: Game) {
  var railway = copy game.railway, dispatcher = copy game.dispatcher
  for _ in 0..50 { dispatcher.step(edit railway, game.villages) }
  for spot, station in railway.stations {
    for wagon in station.yard {
      expect not has_work(dispatcher, railway, game.villages, spot, wagon)
    }
  }
}

type Layouts = List<(u8, u8)> where it.size <= 12

test "however the lines are changed, no wagon is left in a yard while there's work for it" (
  layouts: Layouts,
) {
  set_time_limit(120s)
  var game = well_off()
  for (ticks, missing) in layouts {
    for _ in 0..ticks { game.step() }
    lay_out(edit game, missing)
    expect_none_idle(game)
  }
}

type Commands = List<(Gallery, Order, u8)> where it.size <= 8

test "whatever the orders, errands stand, a resting quarry is promised nothing and no wagon idles" (
  commands: Commands,
  missing: u8,
) {
  set_time_limit(120s)
  var game = well_off()
  lay_out(edit game, missing)
  for (gallery, order, ticks) in commands {
    before = copy game
    game.give_order(gallery, order)
    expect game.dispatcher.errands == before.dispatcher.errands and game.railway == before.railway
    for _ in 0..ticks {
      had = copy game.dispatcher.errands
      game.step()
      for id, errand in game.dispatcher.errands {
        quarry = places.gallery_at(errand.goal) else continue
        expect game.order_for(quarry) is not :rest or had.get(id) == errand
      }
    }

    expect_none_idle(game)
  }
}

// Takes a step, in which no wagon may be sent up a blocked incline if it had a way round.
fn step_watched(edit game: Game) {
  var before = copy game.railway
  before.advance()
  game.step()
  for line in game.railway.lines {
    if not is_blocked(line) { continue }
    for wagon in line.foot.filter(wagon => wagon.since == line.clock) {
      goal = game.dispatcher.errands[wagon.id].goal
      expect not can_get_round(before.lines, line.route.foot, goal)
    }
  }
}

// Each has a bit for every line that's missing, and one for every sluice that's open.
type Spells = List<(u8, u8)> where it.size <= 3

test "whichever sluices are shut, wagons go round a blocked incline and none is waited for at one" (
  spells: Spells,
) {
  set_time_limit(120s)
  var game = well_off()
  for (missing, open) in spells {
    lay_out(edit game, missing)
    open_sluices(edit game, open, loops)
    for _ in 0..1200 { step_watched(edit game) }
    expect_none_idle(game)
  }
}

// The first three are too gentle for a lone empty to roll down, and the first two for bread.
const slopes: List<(Spot, Spot)> = [
  (pentre, Hamlet.nant_isaf.spot),
  (matilda, wellington),
  (Hamlet.fachwen.spot, Gallery.abyssinia.spot),
  (wellington, Hamlet.nant_isaf.spot),
  (pentre, wellington),
  (landing, pentre),
  (wellington, Hamlet.fachwen.spot),
  (Hamlet.nant_isaf.spot, Gallery.abyssinia.spot),
]

test "on gentle inclines, a wagon is waited for unless it's stuck and its goal has another way in" (
  spells: Spells,
) {
  set_time_limit(120s)
  var game = well_off()
  for (missing, open) in spells {
    lay_out(edit game, missing, plan: slopes)
    open_sluices(edit game, open, slopes)
    for _ in 0..24 {
      for _ in 0..100 { game.step() }
      (dispatcher, railway) = (game.dispatcher, game.railway)
      held_up = dispatcher.held_up(railway.lines)
      for errand in Set.of(dispatcher.errands.values()) {
        expect dispatcher.promised(errand, held_up) == coming(dispatcher, railway, errand)
      }
    }

    expect_none_idle(game)
  }
}

test "a jammed incline is a way round a block, but a blocked one is no way round a jam" {
  var lines = opening_with(0).lines + [Line(survey.survey(matilda, wellington))]
  lines[3].join(pentre, Wagon { id: 1 })
  lines[4].join(matilda, Wagon { id: 2 })
  for edit line in lines {
    for _ in 0..600 { _ = line.advance() }
  }

  var dispatcher = Dispatcher()
  for id in [1, 2] {
    dispatcher.errands[id] = Errand { goal: wellington, cargo: none }
  }

  expect dispatcher.held_up(lines) == [1]
  lines[3].set_sluice(true)
  expect dispatcher.held_up(lines) == [2]
}
