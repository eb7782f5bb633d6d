// Where a line that's being drawn would go, and what to say of it. new_line.stet holds the one in
// hand.
import shading { Vec2, vec2 }
import ../game/game { Game }
import ../game/planning
import ../rules/railway { Railway }
import ../rules/survey { Column, Level, Route, Spot }
import ../scene/highlights
import ../scene/lens { place_of, spot_near }
import ../scene/shape { Sketch }

// How far from a ledge's middle the pointer still counts as on it. It takes in the buildings.
const grasp = vec2(95, 46)

pub fn ledge_near(railway: Railway, at: Vec2) -> Spot? {
  planning.ledges(railway)
    .filter(spot => remoteness(spot, at) < 1)
    .min_by(spot => remoteness(spot, at))
}

fn remoteness(spot: Spot, at: Vec2) -> F32 { ((at - place_of(spot) + vec2(0, 6)) / grasp).length() }

// `reachable` has the spots that a line from here could end at, whatever it would cost.
pub data Draft { from: Spot, to: Spot, reachable: List<Spot> }

pub fn Draft.new(game: Game, from: Spot) -> Draft {
  Draft { from, to: from, reachable: survey.all_spots().filter(to => fits(game.railway, from, to)) }
}

fn fits(railway: Railway, from: Spot, to: Spot) -> Bool {
  _ = planning.plan(railway, from, to) catch _ { return false }
  true
}

pub fn Draft.aim(edit self, railway: Railway, at: Vec2) {
  @to = ledge_near(railway, at) else spot_near(at)
}

// Moves the far end across the grid. It stops at the grid's edge.
pub fn Draft.nudge(edit self, columns: Int, levels: Int) {
  @to = Spot {
    column: Column.of(@to.column + columns) else @to.column,
    level: Level.of(@to.level + levels) else @to.level,
  }
}

pub fn Draft.is_begun(self) -> Bool { @to != @from }

// What the line would be, or why it can't be built.
pub data Verdict { is_allowed: Bool, words: Text }

pub fn Draft.verdict(self, game: Game) -> Verdict {
  route = game.quote(@from, @to) catch objection {
    return Verdict { is_allowed: false, words: objection.reason }
  }

  Verdict { is_allowed: true, words: describe(route) }
}

fn describe(route: Route) -> Text {
  match route.gear {
    :pony => "Tramway, £{route.cost}"
    :rope(rig) => "Incline, £{route.cost} · friction {rig.friction} · rope {rig.rope_limit} cwt"
  }
}

pub fn Draft.mark(self, edit sketch: Sketch, game: Game) {
  ledges = planning.ledges(game.railway)
  for spot in @reachable {
    highlights.peg(edit sketch, spot, if ledges.has(spot) { 6 } else { 2 }, highlights.chalk)
  }

  color = if @verdict(game).is_allowed { highlights.allowed } else { highlights.refused }
  highlights.line(edit sketch, @from, @to, color)
  for end in [@from, @to] { highlights.ledge(edit sketch, end, color) }
}
