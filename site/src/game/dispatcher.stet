// Decides where each wagon goes next. It knows nothing of weights, which are the brakemen's affair.
import ../rules/line { Line }
import ../rules/railway { Railway, all_keep_turns }
import ../rules/survey { Spot }
import ../rules/wagon { Good, Wagon }
import ../rules/whereabouts { has_moved_nothing }
import ./nearness { brings_nearer, climbs_a_block, has_way_round }
import ./paths { Paths }
import ./places { Gallery, harbor }
import ./standing_orders { Order, StandingOrders }
import ./village { Village }

pub const loading_ticks = 14
const shunting_ticks = 4

// However much slate a quarry has, it's never promised more empty wagons than this.
const most_empties = 5

// Each wagon that a quarry has been promised makes it count as this much further away.
const ticks_per_promise = 100

// `cargo` is what the wagon is taking to `goal`.
pub data Errand { goal: Spot, cargo: Good? }

// The maps are by wagon. `pauses` has the ticks of work that are left before a wagon moves on, and
// `last_yards` has where it stands, or where it joined the line that it's on.
pub type Dispatcher {
  pub readonly paths: Paths = Paths([]),
  pub readonly standing_orders: StandingOrders = StandingOrders(),
  errands: Map<Int, Errand> = Map(),
  pauses: Map<Int, Int> = Map(),
  last_yards: Map<Int, Spot> = Map(),
}
  claim every method { spares_the_resting(old self, self) }

// Whether every empty that's promised to a resting quarry had been promised to it already.
pub spec fn spares_the_resting(was: Dispatcher, now: Dispatcher) -> Bool {
  every id, errand in now.errands {
    not is_for_resting(errand, was.standing_orders) or was.errands.get(id) == errand
  }
}

spec fn is_for_resting(errand: Errand, orders: StandingOrders) -> Bool {
  errand.cargo is none
    and any gallery: Gallery { gallery.spot == errand.goal and orders.of(gallery) is :rest }
}

pub fn Dispatcher.new() -> Dispatcher { Dispatcher {} }

// Call this whenever a line is built or dismantled.
pub fn Dispatcher.reroute(edit self, railway: Railway) { @paths = Paths(railway.lines) }

pub fn Dispatcher.give_order(edit self, gallery: Gallery, order: Order) {
  @standing_orders.give(gallery, order)
}

pub fn Dispatcher.step(edit self, edit railway: Railway, villages: [Village]) {
  // It only moves things about. Whatever becomes of an errand, no load is written off or made up.
  claim railway.books == old railway.books
  claim has_moved_nothing(old railway, railway)
  claim all_keep_turns(old railway.lines, railway.lines)

  var standing = List<(Spot, Wagon)>()
  for spot, station in railway.stations {
    for wagon in station.yard { standing.push((spot, wagon)) }
  }

  held_up = @held_up(railway.lines)
  for (spot, wagon) in standing {
    @last_yards[wagon.id] = spot
    edit pause = @pauses.get_or_insert(wagon.id, 0)
    if pause > 0 { pause -= 1 } else { @work(edit railway, villages, held_up, spot, wagon) }
  }
}

// The wagons that aren't waited for, since they're queueing at a blocked or a jammed incline and
// another could be sent from the harbor.
fn Dispatcher.held_up(self, lines: [Line]) -> List<Int> {
  at_blocks = @replaceable(lines.filter(line => line.is_blocked()), lines)
  jammed = lines.filter(line => line.is_jammed())
  if jammed.is_empty() { return at_blocks }
  at_blocks + @replaceable(jammed, lines.filter(line => not line.is_jammed()))
}

// The wagons at either end of the stuck lines whose goals can be reached by the usable ones.
fn Dispatcher.replaceable(self, stuck: [Line], usable: [Line]) -> List<Int> {
  if stuck.is_empty() { return [] }
  reached = paths.within_reach(usable, harbor)
  stuck
    .flat_map(line => (line.head + line.foot).map(wagon => wagon.id))
    .filter(id => @errands.get(id) is some(errand) and reached.has(errand.goal))
}

fn Dispatcher.work(
  edit self,
  edit railway: Railway,
  villages: [Village],
  held_up: [Int],
  spot: Spot,
  wagon: Wagon,
) {
  // No wagon is sent up a blocked incline while it has a way round to its goal.
  claim every at, was in old railway.lines {
    if climbs_a_block(was, spot) and railway.lines[at].foot != was.foot {
      not has_way_round(old railway.lines, spot, @errands[wagon.id].goal)
    }
  }

  // Each line that a wagon is sent to brings it nearer its goal.
  claim every at, was in old railway.lines {
    if railway.lines[at].head != was.head or railway.lines[at].foot != was.foot {
      brings_nearer(old railway.lines, was, spot, @errands[wagon.id].goal)
    }
  }

  if not @has_errand(spot, wagon) {
    _ = @errands.swap_remove(wagon.id)
    @errands[wagon.id] = @next_errand(railway, villages, held_up, spot, wagon) else return
  }

  errand = @errands[wagon.id]
  if errand.cargo is some(good) and wagon.cargo is none {
    if railway.load(spot, wagon.id, good) { @pauses[wagon.id] = loading_ticks }
  } else if paths.best_way(railway.lines, spot, errand.goal) is some(way) {
    railway.send(spot, wagon.id, way.line)
    @pauses[wagon.id] = shunting_ticks
  } else {
    @arrive(edit railway, spot, wagon)
  }
}

// An empty wagon that's only going back to the harbor is free to take other work on its way.
fn Dispatcher.has_errand(self, spot: Spot, wagon: Wagon) -> Bool {
  errand = @errands.get(wagon.id) else return false
  @paths.joins(spot, errand.goal) and errand != Errand { goal: harbor, cargo: none }
}

// A loaded wagon is emptied at its goal, and an empty one waits there for slate.
fn Dispatcher.arrive(edit self, edit railway: Railway, spot: Spot, wagon: Wagon) {
  if wagon.cargo is not none {
    railway.unload(spot, wagon.id)
  } else if spot == harbor or not railway.load(spot, wagon.id, :slate) {
    return
  }

  _ = @errands.swap_remove(wagon.id)
  @pauses[wagon.id] = loading_ticks
}

// Returns none for a wagon that's cut off from anywhere that could use it.
fn Dispatcher.next_errand(
  self,
  railway: Railway,
  villages: [Village],
  held_up: [Int],
  spot: Spot,
  wagon: Wagon,
) -> Errand? {
  claim if result is some(errand) { not is_for_resting(errand, @standing_orders) }

  // A free empty goes to the favored quarry if that wants one, unless it's needed for supplies.
  claim every gallery: Gallery {
    spec fetch = Errand { goal: gallery.spot, cargo: none }
    if @standing_orders.of(gallery) is :favor
        and wagon.cargo is none
        and @paths.joins(spot, gallery.spot)
        and @promised(fetch, held_up) < min(railway.stock(gallery.spot, :slate) + 2, 5) {
      result == fetch or (spot == harbor and result?.cargo is some(:bread | :timber))
    }
  }

  if wagon.cargo is none {
    if spot == harbor and @supply_run(railway, villages, held_up) is some(errand) { return errand }
    if @neediest_quarry(railway, held_up, spot) is some(goal) {
      return Errand { goal, cargo: none }
    }
  }

  if @paths.joins(spot, harbor) { Errand { goal: harbor, cargo: wagon.cargo } } else { none }
}

// How many wagons are on their way with an errand. One that's cut off from its goal doesn't count,
// since it may never get to a yard again. Nor does one that's held up at a block or a jam.
fn Dispatcher.promised(self, errand: Errand, held_up: [Int]) -> Int {
  @errands.count(
    (id, other) => other == errand
      and @paths.joins(@last_yards[id], errand.goal)
      and not held_up.has(id)
  )
}

// Bread comes before timber.
fn Dispatcher.supply_run(self, railway: Railway, villages: [Village], held_up: [Int]) -> Errand? {
  for good in [Good.bread, Good.timber] {
    if railway.stock(harbor, good) == 0 { continue }
    for village in villages {
      errand = Errand { goal: village.hamlet.spot, cargo: good }
      expected = railway.stock(errand.goal, good) + @promised(errand, held_up)
      if @paths.joins(harbor, errand.goal) and expected < village.wants(good) { return errand }
    }
  }

  none
}

// The favored quarry comes first. Otherwise the nearest is preferred, but less so for each wagon
// that it has been promised. Each is sent two more than it can fill at once, since a wagon that's
// waiting up there is weight for later.
fn Dispatcher.neediest_quarry(self, railway: Railway, held_up: [Int], from: Spot) -> Spot? {
  var bids = List<(Spot, Int)>()
  for gallery in Gallery.all {
    order = @standing_orders.of(gallery)
    if order is :rest { continue }
    ticks = @paths.ticks(from, gallery.spot) else continue
    promised = @promised(Errand { goal: gallery.spot, cargo: none }, held_up)
    wanted = min(railway.stock(gallery.spot, :slate) + 2, most_empties)
    if promised >= wanted { continue }
    if order is :favor { return gallery.spot }
    bids.push((gallery.spot, ticks + promised * ticks_per_promise))
  }

  bids.min_by(bid => bid.1).map(bid => bid.0)
}

// ## Saving

// All that a dispatcher knows, apart from its paths, which follow from the lines.
pub data Notebook {
  errands: Map<Int, Errand>,
  pauses: Map<Int, Int>,
  last_yards: Map<Int, Spot>,
  standing_orders: StandingOrders = StandingOrders(),
}

pub fn Dispatcher.notebook(self) -> Notebook {
  Notebook {
    errands: @errands,
    pauses: @pauses,
    last_yards: @last_yards,
    standing_orders: @standing_orders,
  }
}

pub fn Dispatcher.from_notebook(take notebook: Notebook, lines: [Line]) -> Dispatcher {
  claim every was: Dispatcher {
    if identical(was.notebook(), notebook) {
      identical(result, Dispatcher { ..was, paths: result.paths })
    }
  }

  Notebook { errands, pauses, last_yards, standing_orders: standing } = take notebook
  Dispatcher { paths: Paths(lines), standing_orders: standing, errands, pauses, last_yards }
}
