// The quarry company: its railway, its people and its money. One step is a tenth of a second.
import json { Json }
import ../rules/line {
  Line, has_served_in_turn, holds_back_wagons, holds_too_long, neglects_a_wagon,
}
import ../rules/railway { Railway, all_keep_turns, has_switched, keeps_sluices, keeps_switches }
import ../rules/stocktake { Stocktake }
import ../rules/survey { Level, Route, Spot }
import ../rules/wagon { Good }
import ../rules/whereabouts { Area, has_gained, has_moved_nothing, lifted_past, unexplained }
import ./dispatcher { Dispatcher, Notebook, spares_the_resting }
import ./goals { Goal }
import ./places { Gallery, Hamlet, harbor }
import ./planning { Objection }
import ./reckoning { Figure, amount, happened, won }
import ./returns { Returns, has_forgotten, has_recorded }
import ./ship { Ship }
import ./standing_orders { Order, has_given }
import ./trade { has_only_traded, is_destination, is_source, may_gain, quarried }
import ./village { Quarry, Village }
import ./weather

pub const ticks_per_second = 10
pub const slate_price = 3
pub const wagon_price = 8

// The ledges have no room for more.
pub const most_wagons = 60

// Wagons can't be sold, so they're never bought with the price of an incline from the harbor to
// Matilda. Without that, the company might never earn again.
pub const reserve = 62

const landing = Spot { column: 21, level: 2 }

// `villages` and `quarries` are in the order of their tables in places.stet.
pub type Game {
  pub readonly railway: Railway = Railway(),
  pub readonly dispatcher: Dispatcher = Dispatcher(),
  pub readonly villages: List<Village>,
  pub readonly quarries: List<Quarry>,
  pub readonly ship: Ship = Ship {},
  pub readonly funds: Size = 100,
  pub readonly tick: Int = 0,
  pub readonly goals_met: List<Goal> = [],
  pub readonly returns: Returns = Returns(),
}
  // No goal is paid for twice.
  claim every later in 0..@goals_met.size {
    every earlier in 0..later { @goals_met[earlier] != @goals_met[later] }
  }
  // The company is never ruined. By dismantling its lines it can always raise the £62 for an
  // incline from the harbor to Matilda.
  claim @funds + @railway.lines.sum(line => line.route.cost) >= 62
  // Downhill pays for uphill. The weight above a level only grows by the slate that's cut, and the
  // water that's let go.
  claim every method {
    every level: Level {
      lifted_past(old @railway, @railway, level)
        <= quarried(old @railway, @railway) + @railway.spilled - old @railway.spilled
    }
  }
  // Money only comes from the ship and the directors, and only goes on lines and wagons.
  claim every method { capital(self) == capital(old self) }
  claim every method except [buy_wagon] { @railway.books.fleet == old @railway.books.fleet }
  // Water only comes from the weather, and only the player opens or shuts a sluice.
  claim every method except [step] { @railway.rained == old @railway.rained }
  claim every method except [set_sluice, build, dismantle] {
    keeps_sluices(old @railway.lines, @railway.lines)
  }
  // Only the player tells a brakeman to make up sets, or to stop.
  claim every method except [switch_sets, build, dismantle] {
    keeps_switches(old @railway.lines, @railway.lines)
  }
  // Nothing that the player does makes or uses up a load.
  claim every method except [step] {
    @railway.books.supplied == old @railway.books.supplied
      and @railway.books.used == old @railway.books.used
  }
  // Nothing that the player does moves a wagon or a load, and a new wagon starts at the bottom.
  claim every method except [step, buy_wagon] { has_moved_nothing(old @railway, @railway) }
  // Nothing that the player does costs a wagon its turn, unless its own line is dismantled.
  claim every method except [step, build, dismantle] {
    all_keep_turns(old @railway.lines, @railway.lines)
  }
  // No empty is newly promised to a resting quarry, and only the player changes an order.
  claim every method { spares_the_resting(old @dispatcher, @dispatcher) }
  claim every method except [give_order] {
    identical(@dispatcher.standing_orders, old @dispatcher.standing_orders)
  }
  claim every method except [step, dismantle] { identical(@returns, old @returns) }

// All that the company has, less all that it has earned. The prices are README.md's, written out so
// that they don't follow a constant that's changed.
spec fn capital(game: Game) -> Int {
  game.funds
    + game.railway.lines.sum(line => line.route.cost)
    + 8 * game.railway.books.fleet
    - 3 * game.railway.books.used.slate
    - game.goals_met.sum(goal => goal.reward)
}

// The game opens with a few lines at work, so that there's something to watch and to copy.
pub fn Game.new() -> Game {
  var game = Game {
    villages: Hamlet.all.map(hamlet => Village { hamlet }),
    quarries: Gallery.all.map(gallery => Quarry { gallery }),
  }

  lay_first_lines(edit game.railway) catch e { panic("the first lines can't be built: {e.name}") }
  stock_the_mountain(edit game.railway)
  game.dispatcher.reroute(game.railway)
  game
}

fn lay_first_lines(edit railway: Railway) {
  railway.build(survey.survey(harbor, landing))
  railway.build(survey.survey(landing, Gallery.matilda.spot))
  railway.build(survey.survey(landing, Hamlet.pentre.spot))
  railway.build(survey.survey(Hamlet.pentre.spot, Gallery.wellington.spot))
  for line in [0, 1, 3] { railway.set_sluice(line, true) }
}

// There are wagons at both ends of each incline, so that they all set off at once.
fn stock_the_mountain(edit railway: Railway) {
  railway.rain(180)
  railway.supply(Hamlet.pentre.spot, :bread)
  for _ in 0..4 {
    for gallery in Gallery.all { railway.supply(gallery.spot, :slate) }
    for good in [Good.timber, Good.bread] { railway.supply(harbor, good) }
  }

  for _ in 0..3 {
    railway.add_wagon(landing)
    railway.supply(landing, :slate)
    _ = railway.load(landing, railway.books.fleet - 1, :slate)
  }

  for (spot, count) in [
    (Gallery.matilda.spot, 2),
    (Gallery.wellington.spot, 2),
    (landing, 2),
    (Hamlet.pentre.spot, 2),
    (harbor, 5),
  ] {
    for _ in 0..count { railway.add_wagon(spot) }
  }
}

pub fn Game.village(self, hamlet: Hamlet) -> read Village { @villages[Int(hamlet)] }

pub fn Game.is_joined_up(self, spot: Spot) -> Bool { @dispatcher.paths.joins(harbor, spot) }

pub fn Game.shipped(self) -> Int { @railway.books.used.slate }

pub fn Game.order_for(self, gallery: Gallery) -> Order { @dispatcher.standing_orders.of(gallery) }

pub fn Game.step(edit self) {
  // No step ends with a brakeman standing idle who could have lifted his longest-waiting wagon.
  claim every line in @railway.lines { not neglects_a_wagon(line) }
  claim every line in @railway.lines { not holds_back_wagons(line) }
  claim @railway.lines.size == old @railway.lines.size
  claim every at, was in old @railway.lines { has_served_in_turn(was, @railway.lines[at]) }

  // Whatever the switches say, no wagon that could go is held once it has waited a minute.
  claim every line in @railway.lines { not holds_too_long(line) }

  // Wagons get from one ledge to another only on a run, and come out at its far end.
  claim every area: Area {
    every id: Int { unexplained(old @railway, @railway, area, :wagon(id)) == 0 }
  }

  // So do loads, apart from those that come onto the mountain or leave it.
  claim every spot: Spot {
    every good: Good {
      may_gain(spot, good, unexplained(old @railway, @railway, :at(spot), :load(good)))
    }
  }

  // The tarn catches no more than the weather brings.
  claim @tick == old @tick + 1
  claim 0 <= @railway.rained - old @railway.rained <= weather.inflow(@tick)

  // Slate leaves only by the ship, and bread and timber only in a village.
  claim before Railway.use(_, spot, good) { is_destination(spot, good) }
  claim before Railway.supply(_, spot, good) { is_source(spot, good) }
  claim never uses Railway.use except [Ship.step, Village.step]
  claim @shipped() == old @shipped()
    or (old @ship.leg is :moored and @shipped() - old @shipped() == @ship.slate - old @ship.slate)

  // The returns count just what happened, and each thing once.
  claim every figure: Figure {
    has_recorded(old @returns, @returns, @tick, figure, happened(old self, self, figure))
  }

  // They never affect play, since it calls nothing that reads them.
  claim never uses Returns.whole_minutes
  claim never uses Returns.this_minute

  @tick += 1
  @railway.rain(weather.inflow(@tick))
  @returns.count_runs(@railway.lines)
  @railway.advance()
  spec arrived = @railway
  for edit village in @villages {
    invariant has_only_traded(arrived, @railway)

    village.step(edit @railway)
  }

  spec counted = @returns.this_minute()
  for edit quarry in @quarries {
    invariant has_only_traded(arrived, @railway)
    invariant every figure: Figure {
      amount(@returns.this_minute(), figure) - amount(counted, figure)
        == won(@quarries, figure) - won(old @quarries, figure)
    }

    has_cut = quarry.step(edit @railway, @villages[Int(quarry.gallery.home)])
    if has_cut { @returns.count_cut(quarry.gallery) }
  }

  loads = @ship.step(edit @railway)
  @funds += slate_price * loads
  @returns.count_shipped(loads)
  @returns.end_tick(@tick)
  @pay_rewards()
  @dispatcher.step(edit @railway, @villages)
  @railway.start_runs()
  prove has_only_traded(arrived, @railway)
}

fn Game.pay_rewards(edit self) {
  for goal in Goal.all {
    if @goals_met.has(goal) or not goal.is_met_in(self) { continue }
    @goals_met.push(goal)
    @funds += goal.reward
  }
}

pub fn Game.next_goal(self) -> Goal? { Goal.all.first_where(goal => not @goals_met.has(goal)) }

// ## What the player does

// The line that would be built between two spots. It fails with the Objection if there's one.
pub fn Game.quote(self, a: Spot, b: Spot) -> Route {
  route = planning.plan(@railway, a, b)
  if route.cost > @funds { fail Objection.too_dear }
  route
}

pub fn Game.build(edit self, a: Spot, b: Spot) {
  claim @railway.books == old @railway.books
  claim if fails { identical(self, old self) }
  claim if succeeds {
    @railway.lines == old @railway.lines + [Line(survey.survey(a, b))]
  }

  route = @quote(a, b)
  @funds -= route.cost
  @railway.build(route)
  @dispatcher.reroute(@railway)
}

// The rails are sold for what they cost, so no layout is a mistake that can't be undone.
pub fn Game.dismantle(edit self, route: Route) {
  claim @railway.books == old @railway.books
  claim if (old self).line_number(route) is some(at) {
    @railway.lines == (old @railway.lines)[..at] + (old @railway.lines)[at + 1..]
      and has_forgotten(old @returns, @returns, route)
  } else {
    identical(self, old self)
  }

  line = @line_number(route) else return
  @funds += route.cost
  @railway.dismantle(line)
  @returns.forget(route)
  @dispatcher.reroute(@railway)
}

pub fn Game.set_sluice(edit self, route: Route, is_open: Bool) {
  claim every at, was in old @railway.lines {
    @railway.lines[at].is_sluice_open
      == if (old self).line_number(route) == at { is_open } else { was.is_sluice_open }
  }

  if @line_number(route) is some(line) { @railway.set_sluice(line, is_open) }
}

pub fn Game.switch_sets(edit self, route: Route, is_on: Bool) {
  // It's free, and touches nothing but that line's switch.
  claim if (old self).line_number(route) is some(at) {
    has_switched(old @railway, @railway, at, is_on)
      and identical(self, Game { ..old self, railway: @railway })
  } else {
    identical(self, old self)
  }

  if @line_number(route) is some(line) { @railway.switch_sets(line, is_on) }
}

pub fn Game.give_order(edit self, gallery: Gallery, order: Order) {
  claim has_given(old @dispatcher.standing_orders, @dispatcher.standing_orders, gallery, order)

  // It's free, and touches no wagon, queue or errand.
  claim identical(self, Game { ..old self, dispatcher: @dispatcher })
  claim identical(@dispatcher.notebook(), Notebook {
    ..old @dispatcher.notebook(),
    standing_orders: @dispatcher.standing_orders,
  })

  @dispatcher.give_order(gallery, order)
}

pub fn Game.line_number(self, route: Route) -> Size? {
  claim if result is some(at) {
    at < @railway.lines.size and @railway.lines[at].route == route
  } else {
    every line in @railway.lines { line.route != route }
  }

  @railway.lines.find_where(line => line.route == route)
}

// Its lines count toward the reserve, since they can be dismantled for what they cost.
pub fn Game.is_down_to_reserve(self) -> Bool {
  @funds + @railway.lines.sum(line => line.route.cost) < reserve + wagon_price
}

spec fn may_buy_wagon(game: Game) -> Bool {
  left = game.funds - 8 + game.railway.lines.sum(line => line.route.cost)
  game.funds >= 8 and game.railway.books.fleet < 60 and left >= 62
}

pub fn Game.can_buy_wagon(self) -> Bool {
  claim result == may_buy_wagon(self)

  @funds >= wagon_price and @railway.books.fleet < most_wagons and not @is_down_to_reserve()
}

pub fn Game.buy_wagon(edit self) {
  claim if may_buy_wagon(old self) {
    has_gained(old @railway, @railway, harbor, :wagon(old @railway.books.fleet))
      and @railway.books.fleet == old @railway.books.fleet + 1
  } else {
    identical(self, old self)
  }

  if not @can_buy_wagon() { return }
  @funds -= wagon_price
  @railway.add_wagon(harbor)
}

// ## Saving

pub data Snapshot {
  railway: Stocktake,
  notebook: Notebook,
  villages: List<Village>,
  quarries: List<Quarry>,
  ship: Ship,
  funds: Size,
  tick: Int,
  goals_met: List<Goal>,
  returns: Returns = Returns(),
}

// Saves have always called the notebook by this name.
pub Snapshot is Json { notebook as "orders" }

pub fn Game.snapshot(self) -> Snapshot {
  Snapshot {
    railway: @railway.take_stock(),
    notebook: @dispatcher.notebook(),
    villages: @villages,
    quarries: @quarries,
    ship: @ship,
    funds: @funds,
    tick: @tick,
    goals_met: @goals_met,
    returns: @returns,
  }
}

// Whether two games are the same in every way, leaving aside the dispatcher's paths.
pub spec fn is_same_game(was: Game, now: Game) -> Bool {
  identical(now, Game { ..was, dispatcher: now.dispatcher })
    and identical(now.dispatcher.notebook(), was.dispatcher.notebook())
}

// Returns none if the snapshot breaks one of the claims on a Game, or on its Railway.
pub fn Game.from_snapshot(take saved: Snapshot) -> Game? {
  claim every was: Game {
    if identical(was.snapshot(), saved) { result is some(now) and is_same_game(was, now) }
  }

  Snapshot {
    railway: stocktake,
    notebook,
    villages,
    quarries,
    ship,
    funds,
    tick,
    goals_met,
    returns: recorded,
  } = take saved

  railway = try Railway.from_stocktake(stocktake)
  if funds + railway.lines.sum(line => line.route.cost) < reserve { return none }
  if not every at in 0..goals_met.size { not goals_met[..at].has(goals_met[at]) } { return none }
  dispatcher = Dispatcher.from_notebook(notebook, railway.lines)
  Game { railway, dispatcher, villages, quarries, ship, funds, tick, goals_met, returns: recorded }
}
