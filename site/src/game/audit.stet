// Whether a game that has been read from a save could have come about by the rules. Any Game keeps
// the claims on its type, so these are the other rules, which play keeps one step at a time.
import ../rules/line { Line }
import ../rules/railway { Railway }
import ../rules/station { Loads }
import ../rules/survey { Spot }
import ../rules/wagon { Good, Wagon }
import ./dispatcher { Notebook, loading_ticks }
import ./game { Game, most_wagons, slate_price, wagon_price }
import ./places { Gallery, Hamlet, harbor }
import ./planning
import ./returns { Minute, minute_ticks }

pub fn passes(game: Game) -> Bool {
  railway = game.railway

  // A clock that's too large for a Size might overflow in play.
  Size.of(game.tick) is not none
    and planning.is_well_laid(railway)
    and railway.lines.all(line => is_possible(line, game.tick))
    and railway.stations.all((spot, station) => is_in_place(station.stock, spot))
    and game.villages.map(village => village.hamlet) == Hamlet.all
    and game.villages.all(village => village.is_possible())
    and game.quarries.map(quarry => quarry.gallery) == Gallery.all
    and game.quarries.all(quarry => quarry.is_possible(railway))
    and game.ship.is_possible()
    and fit_the_wagons(game.dispatcher.notebook(), railway)
    and has_come_from(Game(), game)
    and returns_fit_the_clock(game)
    and returns_fit_the_books(game)
}

// No money, wagon, slate or water has come from nowhere since the game opened.
fn has_come_from(opening: Game, game: Game) -> Bool {
  (was, now) = (opening.railway, game.railway)
  was.books.fleet <= now.books.fleet <= most_wagons
    and unearned(game) == unearned(opening)
    and now.books.supplied.slate
      == was.books.supplied.slate + game.quarries.sum(quarry => quarry.won)
    and was.rained <= now.rained <= was.rained + game.tick
    and now.spilled >= 0
}

// What the company has, less what it has been paid.
fn unearned(game: Game) -> Int {
  owned = game.railway.lines.sum(line => line.route.cost) + wagon_price * game.railway.books.fleet
  earned = slate_price * game.shipped() + game.goals_met.sum(goal => goal.reward)
  Int(game.funds) + owned - earned
}

// Only the first minute that's recorded can have begun late.
fn returns_fit_the_clock(game: Game) -> Bool {
  (whole, recorded) = (game.returns.chart().size, game.returns.this_minute().ticks)
  elapsed = game.tick % minute_ticks
  whole <= game.tick / minute_ticks
    and if whole > 0 { recorded == elapsed } else { recorded <= elapsed }
}

// The returns count no more than has ever happened, and only on lines that are standing.
fn returns_fit_the_books(game: Game) -> Bool {
  minutes = game.returns.whole_minutes() + [game.returns.this_minute()]
  traffic = minutes.flat_map(minute => minute.traffic.values())
  game.returns.chart().sum() + game.returns.this_minute().shipped <= game.shipped()
    and game.quarries.all(
      quarry => minutes.sum(minute => minute.cut_at(quarry.gallery)) <= quarry.won
    )
    and minutes.all(minute => minute.traffic.all((route, _) => game.line_number(route) is not none))
    and game.railway.lines.all(line => runs_begun(line, minutes) <= line.runs)
    and traffic.all(
      carried => carried.runs <= carried.down + carried.up <= most_wagons * carried.runs
    )
    and traffic.sum(carried => i128(carried.water)) <= game.railway.spilled
}

fn runs_begun(line: Line, minutes: [Minute]) -> Int {
  minutes.sum(minute => minute.traffic_on(line.route).runs) + if line.run is none { 0 } else { 1 }
}

fn is_possible(line: Line, tick: Int) -> Bool {
  if line.run is some(run) {
    if run.elapsed >= line.route.ticks or run.down.size + run.up.size == 0 { return false }
  }

  0 <= line.runs <= line.clock <= tick
    and line.wagons().all(wagon => 0 <= wagon.since <= line.clock)
}

// The harbor deals in everything, a quarry in slate, and a village in bread and timber.
fn deals_in(spot: Spot, good: Good) -> Bool {
  spot == harbor
    or if good is :slate {
      places.gallery_at(spot) is not none
    } else {
      places.hamlet_at(spot) is not none
    }
}

fn is_in_place(stock: Loads, spot: Spot) -> Bool {
  Good.all.all(good => stock.of(good) == 0 or deals_in(spot, good))
}

// Each errand is for a wagon that's where it was last seen, and is going where it's wanted.
fn fit_the_wagons(notebook: Notebook, railway: Railway) -> Bool {
  placed = locate_wagons(railway)
  notebook.pauses.all((id, ticks) => placed.has(id) and 0 <= ticks <= loading_ticks)
    and notebook.errands.all((id, errand) => {
      (spot, wagon) = placed.get(id) else return false
      notebook.last_yards.get(id) == spot
        and errand.cargo == wagon.cargo
        and deals_in(errand.goal, errand.cargo else :slate)
        and (errand.cargo != :slate or errand.goal == harbor)
    })
}

// Each wagon by its number, with the spot where it stands or where its run set out.
fn locate_wagons(railway: Railway) -> Map<Int, (Spot, Wagon)> {
  var placed = Map<Int, (Spot, Wagon)>()
  for spot, station in railway.stations {
    for wagon in station.yard { placed[wagon.id] = (spot, wagon) }
  }

  for line in railway.lines {
    for wagon in line.head + (line.run?.down else []) {
      placed[wagon.id] = (line.route.head, wagon)
    }

    for wagon in line.foot + (line.run?.up else []) { placed[wagon.id] = (line.route.foot, wagon) }
  }

  placed
}
