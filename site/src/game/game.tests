import ../rules/line { Run }
import ../rules/station { Loads }
import ../testing/games {
  at_minute, at_second, brought_back, build_whole_mountain, buy_wagons_up_to, dismantle_all, play,
  save_of,
}
import ../testing/spots { at }
import ./audit

test "every line sets off as soon as the game opens" {
  expect at_second(3).railway.lines.all(line => line.run is not none)
}

test "left alone, the first lines go on shipping slate and feeding Pentre" {
  (earlier, later) = (at_minute(10), at_minute(12))
  expect later.shipped() - earlier.shipped() >= 20
  expect later.funds == 100 + 3 * later.shipped()
  expect later.village(:pentre).is_fed() and later.village(:pentre).houses == 8
}

test "stone does nearly all the lifting, and water very little" {
  game = at_minute(10)
  expect 0 < game.railway.spilled < game.shipped() * 16 / 5
}

test "nothing reaches a place that has no line" {
  game = at_minute(3)
  expect not game.village(:fachwen).is_fed() and not game.is_joined_up(Hamlet.fachwen.spot)
  expect game.railway.stock(Gallery.california.spot, :slate) == 6
}

test "a line costs money, which comes back when it's dismantled" {
  var game = Game()
  game.build(Gallery.matilda.spot, Gallery.california.spot)
  expect game.funds == 63 and game.is_joined_up(Gallery.california.spot)

  game.dismantle(game.railway.lines[4].route)
  expect game.funds == 100 and not game.is_joined_up(Gallery.california.spot)
}

test "a line that doesn't fit is refused" {
  var game = Game()
  expect game.build(at(21, 2), harbor) fails Objection.already_built
  expect game.build(harbor, at(18, 2)) fails Objection.crowded
  expect game.build(harbor, at(13, 3)) fails Objection.off_the_mountain
  game.build(at(32, 2), at(50, 2))
  expect game.build(at(21, 2), at(40, 2)) fails Objection.in_the_way
  expect game.build(at(35, 1), at(41, 2)) fails Objection.in_the_way
}

test "ledges on one level have to be seven columns apart" {
  var game = Game()
  expect game.build(at(32, 2), at(34, 1)) fails Objection.too_short
  expect game.build(at(32, 2), at(42, 1)) fails Objection.crowded
  expect game.build(at(32, 2), at(41, 1)) succeeds
}

test "the company can't spend what it hasn't got" {
  var game = Game()
  for _ in 0..20 { game.buy_wagon() }
  expect game.funds == 4 and game.railway.books.fleet == 28
  expect game.build(Gallery.matilda.spot, Gallery.california.spot) fails Objection.too_dear
}

test "the ledges have room for 60 wagons, however rich the company is" {
  var game = Game { ..Game(), funds: 1000 }
  for _ in 0..100 { game.buy_wagon() }
  expect game.railway.books.fleet == 60 and game.funds == 1000 - 44 * 8
  expect not game.can_buy_wagon()
}

test "a player who sells every line and spends all that he can on wagons can still start again" {
  var game = Game()
  dismantle_all(edit game)
  for _ in 0..60 { game.buy_wagon() }
  expect game.build(harbor, Gallery.matilda.spot) succeeds

  game.set_sluice(game.railway.lines[0].route, true)
  play(edit game, 300)
  expect game.shipped() >= 10
}

expect survey.survey(harbor, Gallery.matilda.spot).cost == reserve

test "the last pound can be spent" {
  var game = Game { ..Game(), funds: 36 }
  expect game.build(Gallery.matilda.spot, Gallery.california.spot) fails Objection.too_dear
  game.funds = 45
  game.buy_wagon()
  game.build(Gallery.matilda.spot, Gallery.california.spot)
  expect game.funds == 0
}

test "a new quarry has no wagons to lower, so its incline stalls until it's given water" {
  var game = Game()
  game.build(Gallery.matilda.spot, Gallery.california.spot)
  play(edit game, 120)
  expect game.railway.lines[4].is_stalled() and game.railway.lines[4].runs == 0

  game.set_sluice(game.railway.lines[4].route, true)
  play(edit game, 120)
  expect game.railway.lines[4].runs > 3 and game.quarries[Int(Gallery.california)].won > 3
}

fn cargoes_at(game: Game, spot: Spot) -> List<Good> {
  game.railway.stations.get(spot)?.yard.filter_map(wagon => wagon.cargo) else []
}

test "slate that's cut off from the harbor stays on its wagons, and is shipped once there's a way" {
  var game = Game()
  dismantle_all(edit game)
  play(edit game, 60)
  expect cargoes_at(game, landing) == [:slate, :slate, :slate] and game.shipped() == 0

  game.build(harbor, landing)
  play(edit game, 60)
  expect not cargoes_at(game, landing).has(:slate) and game.shipped() == 3
}

test "supplies for a village that has been cut off go back on the quay" {
  var game = Game()
  play(edit game, 4)
  expect game.railway.lines[0].foot.filter_map(wagon => wagon.cargo) == [:bread, :timber]
  before = game.railway.books
  dismantle_all(edit game)
  play(edit game, 5)
  expect cargoes_at(game, harbor) == [] and game.railway.books.used == before.used

  // The one load of bread that isn't there began in Pentre.
  expect game.railway.stock(harbor, :bread) == game.railway.books.supplied.bread - 1
  expect game.railway.stock(harbor, :timber) == game.railway.books.supplied.timber
}

test "a village is fed by a new way, though its bread is stuck on a piece of the old one" {
  var game = Game { ..Game(), funds: 300 }
  village = Hamlet.nant_isaf.spot
  game.build(harbor, at(24, 0))
  game.build(at(24, 0), at(34, 1))
  game.build(at(34, 1), village)
  play(edit game, 60)
  expect game.railway.lines[5].foot.map(wagon => wagon.cargo) == [:bread]

  for line in [6, 4] { game.dismantle(game.railway.lines[line].route) }
  game.build(Hamlet.pentre.spot, village)
  game.set_sluice(game.railway.lines[5].route, true)
  play(edit game, 180)
  expect game.village(:nant_isaf).is_fed()
}

// Joins up every place, with all the sluices open and 45 wagons.
fn whole_mountain() -> Game {
  var game = Game { ..Game(), funds: 1000 }
  build_whole_mountain(edit game)
  buy_wagons_up_to(edit game, 45)
  game
}

test "with the whole mountain joined up, every quarry works and every village grows" {
  var game = whole_mountain()
  play(edit game, 900)
  expect game.quarries.all(quarry => quarry.won > 30)
  expect game.villages.all(village => village.houses >= 4)
}

test "every goal can be met within half an hour" {
  var game = whole_mountain()
  play(edit game, 1800)
  expect game.next_goal() is none and game.goals_met.size == Goal.all.size
}

// The goals that would be met by the game as it stands.
fn met(game: Game) -> List<Goal> { Goal.all.filter(goal => goal.is_met_in(game)) }

test "the 400th load of slate meets its goal, and the 399th doesn't" {
  var game = Game()
  for shipped in 0..400 {
    expect met(game) == [] and game.shipped() == shipped
    game.railway.supply(harbor, :slate)
    _ = game.railway.use(harbor, :slate)
  }

  expect met(game) == [:ship_slate]
}

test "a goal for every village isn't met while any one of them falls short" {
  for hamlet in Hamlet.all {
    var game = Game()
    for edit village in game.villages { (village.houses, village.larder) = (6, 1) }
    expect met(game) == [:feed_fachwen, :all_fed, :all_grown]

    game.villages[Int(hamlet)] = Village { hamlet, houses: 5 }
    expect met(game) == if hamlet is :fachwen { [] } else { [:feed_fachwen] }
  }
}

test "all five quarries aren't open while any one of them is cut off" {
  expect met(whole_mountain()) == [:open_california, :all_quarries]
  for gallery in Gallery.all {
    var game = whole_mountain()
    for line in copy game.railway.lines {
      if line.route.touches(gallery.spot) { game.dismantle(line.route) }
    }

    expect not met(game).has(:all_quarries)
  }
}

test "the first lift is paid for when the wagon gets to California, and no sooner" {
  var game = Game()
  game.build(Gallery.matilda.spot, Gallery.california.spot)
  play(edit game, 120)
  game.set_sluice(game.railway.lines[4].route, true)
  while game.railway.lines[4].runs == 0 or game.railway.lines[4].run is not none {
    expect game.goals_met == [:open_california] and game.tick < 2000
    game.step()
  }

  expect game.goals_met == [:open_california, :first_lift]
}

test "a goal pays once, even if it's undone and met again" {
  var game = Game()
  for _ in 0..2 {
    game.build(Gallery.matilda.spot, Gallery.california.spot)
    game.step()
    game.dismantle(game.railway.lines[4].route)
  }

  expect game.funds == 120 and game.next_goal() == :first_lift
}

// A move's numbers choose among the ledges or the lines that there are at the time.
type Move =
  | join(u8, u8)
  | branch(u8, Spot)
  | dismantle(u8)
  | sluice(u8, Bool)
  | sets(u8, Bool)
  | buy
  | order(Gallery, Order)
  | wait(u8)

fn make(edit game: Game, move: Move) {
  ledges = planning.ledges(game.railway)
  routes = game.railway.lines.map(line => line.route)
  match move {
    :join(a, b) => game.build(ledges[a % ledges.size], ledges[b % ledges.size]) catch _ {}
    :branch(a, spot) => game.build(ledges[a % ledges.size], spot) catch _ {}
    :dismantle(k) if routes.size > 0 => game.dismantle(routes[k % routes.size])
    :sluice(k, is_open) if routes.size > 0 => game.set_sluice(routes[k % routes.size], is_open)
    :sets(k, is_on) if routes.size > 0 => game.switch_sets(routes[k % routes.size], is_on)
    :buy => game.buy_wagon()
    :order(gallery, order) => game.give_order(gallery, order)
    :wait(ticks) => for _ in 0..ticks { game.step() }
    else => {}
  }
}

// The level of each wagon, by its number. One that's on a run counts as being where it set out.
fn levels(game: Game) -> Map<Int, Int> {
  var found = Map<Int, Int>()
  for spot, station in game.railway.stations {
    for wagon in station.yard { found[wagon.id] = spot.level }
  }

  for line in game.railway.lines {
    for wagon in line.head + (line.run?.down else []) { found[wagon.id] = line.route.head.level }
    for wagon in line.foot + (line.run?.up else []) { found[wagon.id] = line.route.foot.level }
  }

  found
}

test "whatever the player does, every wagon is somewhere, and none is moved up or down" (
  moves: List<Move>,
) {
  set_time_limit(120s)
  var game = Game { ..Game(), funds: 600 }
  for move in moves {
    before = levels(game)
    make(edit game, move)
    now = levels(game)
    expect now.size == game.railway.books.fleet
    expect move is :wait(_) or before.all((id, level) => now[id] == level)
    game.step()
  }
}

// A load is only ever picked up from these stacks, so one that's put down elsewhere is as good as
// lost.
fn can_be_used(spot: Spot, loads: Loads) -> Bool {
  spot == harbor
    or ((loads.slate == 0 or places.gallery_at(spot) is not none)
      and (loads.bread + loads.timber == 0 or places.hamlet_at(spot) is not none))
}

test "whatever the player does, no load is put down where nobody would take it" (
  moves: List<Move>,
) {
  set_time_limit(120s)
  var game = Game { ..Game(), funds: 600 }
  play(edit game, 10)
  for move in moves {
    make(edit game, move)
    play(edit game, 2)
    expect game.railway.stations.all((spot, station) => can_be_used(spot, station.stock))
  }
}

// What an onlooker has noted since the game began, each with the minute that it happened in.
data Diary {
  runs: List<(Int, Route, Run)> = [],
  cuts: List<(Int, Gallery)> = [],
  shipments: List<Int> = [],
}

fn Diary.watch_step(edit self, edit game: Game) {
  (was, minute) = (copy game, game.tick / 600)
  game.step()
  for k, line in was.railway.lines {
    run = line.run else continue
    is_still_running = game.railway.lines[k].run?.elapsed == run.elapsed + 1
    if not is_still_running { @runs.push((minute, line.route, run)) }
  }

  for k, quarry in was.quarries {
    for _ in quarry.won..game.quarries[k].won { @cuts.push((minute, quarry.gallery)) }
  }

  for _ in was.shipped()..game.shipped() { @shipments.push(minute) }
}

fn Diary.expect_agrees(self, game: Game) {
  now = game.tick / 600
  expect game.returns.chart()
    == List.filled_by(now, minute => Size(@shipments.count(other => other == minute)))[max(
      now - 30,
      0,
    )..]
  for gallery in Gallery.all {
    expect game.returns.cut_at(gallery)
      == @cuts.count(cut => now - 5 <= cut.0 < now and cut.1 == gallery)
  }

  for line in game.railway.lines {
    runs = @runs.filter(run => now - 5 <= run.0 < now and run.1 == line.route).map(run => run.2)
    traffic = game.returns.traffic_on(line.route)
    expect traffic.runs == runs.size and traffic.water == runs.sum(run => run.water)
    expect traffic.down == runs.sum(run => run.down.size)
    expect traffic.up == runs.sum(run => run.up.size)
  }

  ranks = game.returns.thirstiest_first(game.railway.lines)
    .map(((route, traffic)) => (-traffic.water, game.line_number(route) else panic("it has gone")))
  expect ranks.size == game.railway.lines.size and ranks == ranks.sorted()
}

type Moves = List<Move> where it.size <= 20

test "whatever the player does, the returns agree with a diary and make no difference to play" (
  moves: Moves,
) {
  set_time_limit(120s)
  var game = Game { ..Game(), funds: 600 }, diary = Diary {}
  var unrecorded = copy game
  for move in moves.filter(move => move is not :wait(_)) {
    make(edit game, move)
    make(edit unrecorded, move)
    diary.runs.retain(run => game.line_number(run.1) is not none)
    for _ in 0..450 {
      diary.watch_step(edit game)
      unrecorded.step()
      unrecorded.returns = Returns()
    }

    diary.expect_agrees(game)
    expect unrecorded == Game { ..game, returns: Returns() }
  }
}

// It earns its money, since a save with funds from nowhere would be refused.
test "whatever the player does, a game that's saved and brought back plays on just the same" (
  moves: List<Move>,
) {
  set_time_limit(120s)
  var game = at_minute(5), reloaded = at_minute(5)
  for move in moves {
    make(edit game, move)
    make(edit reloaded, move)
    reloaded = brought_back(reloaded)
    expect reloaded == game
    play(edit game, 3)
    play(edit reloaded, 3)
    expect save_of(reloaded) == save_of(game)
  }
}

test "at no tick of a game that meets every goal would its save be refused" {
  set_time_limit(120s)
  var game = Game()
  for minute in 0..45 {
    if minute == 15 {
      build_whole_mountain(edit game)
      buy_wagons_up_to(edit game, 45)
    }

    for _ in 0..600 {
      game.step()
      expect audit.passes(game)
    }

    expect brought_back(game) == game
  }

  expect game.next_goal() is none
}
