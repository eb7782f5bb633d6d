// Whether a new line fits in with what's already on the mountain.
import ../rules/railway { Railway }
import ../rules/survey { Route, Spot, Unbuildable }
import ./places

// Two ledges on one level need this many columns between them, for their sidings.
const ledge_columns = 7

pub table Objection | reason: Str {
  off_the_mountain  | "That's off the mountain"
  too_short         | "Too short to be worth laying"
  too_long          | "Too long for one line. Break it at a landing"
  too_steep         | "Too steep. Go further along for each level"
  crowded           | "Too near another ledge"
  in_the_way        | "Something is in the way on this level"
  already_built     | "There's a line there already"
  too_dear          | "The company can't afford it yet"
}

// Every spot that has a ledge: the named places, the ends of lines, and wherever a wagon is left.
pub fn ledges(railway: Railway) -> List<Spot> {
  var spots = Set.of(places.named)
  for line in railway.lines {
    spots.add(line.route.foot)
    spots.add(line.route.head)
  }

  for spot, station in railway.stations {
    if not station.yard.is_empty() { spots.add(spot) }
  }

  spots.keys()
}

pub fn plan(railway: Railway, a: Spot, b: Spot) -> Route {
  route = survey.survey(a, b) catch e { fail objection_to(e) }
  if railway.lines.any(line => line.route == route) { fail Objection.already_built }

  others = ledges(railway) + [a, b]
  if others.any(other => crowds(other, a) or crowds(other, b)) { fail Objection.crowded }
  if others.any(other => runs_through(route, other))
      or railway.lines.any(line => runs_through(line.route, a) or runs_through(line.route, b)) {
    fail Objection.in_the_way
  }

  route
}

// Whether lines that have been read from a save could all have been planned.
pub fn is_well_laid(railway: Railway) -> Bool {
  (spots, routes) = (ledges(railway), railway.lines.map(line => line.route))
  for at, route in routes {
    surveyed = survey.survey(route.head, route.foot) catch _ { return false }
    if route != surveyed or routes[..at].has(route) { return false }
    if spots.any(spot => runs_through(route, spot)) { return false }
  }

  spots.all(spot => spot.is_on_mountain() and not spots.any(other => crowds(spot, other)))
}

table objection_to(fault: Unbuildable) -> Objection {
  :off_the_mountain => :off_the_mountain
  :too_short        => :too_short
  :too_long         => :too_long
  :too_steep        => :too_steep
}

fn crowds(a: Spot, b: Spot) -> Bool {
  a.level == b.level and 0 < (a.column - b.column).abs() < ledge_columns
}

// Inclines bridge whatever they cross, but a tramway can't pass through a ledge.
fn runs_through(route: Route, spot: Spot) -> Bool {
  route.gear is :pony
    and spot.level == route.head.level
    and route.foot.column < spot.column < route.head.column
}
