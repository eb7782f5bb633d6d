// The game that's being played, how fast it runs, and what the player has picked out in it.
import router
import widgets/toasts
import ../game/game { Game, ticks_per_second }
import ../rules/survey { Route, Spot }

pub table Speed | label: Str | rate: F64 {
  paused        | "Pause"    | 0.0
  normal        | "Play"     | 1.0
  fast          | "Fast"     | 4.0
}

pub type Pick = ledge(Spot) | line(Route)

pub var picked: Pick? = none
pub var game = Game()
pub var speed = Speed.normal

// The part of a tick that has passed since the last step.
pub var spare_ticks = 0.0

// What the player has made of the mountain, as opposed to what happens there by itself.
data Works { lines: List<(Route, Bool)>, fleet: Size, goals_met: Size }

fn works_of(played: Game) -> Works {
  Works {
    lines: played.railway.lines.map(line => (line.route, line.is_sluice_open)),
    fleet: played.railway.books.fleet,
    goals_met: played.goals_met.size,
  }
}

const opening = works_of(Game())

// The game isn't saved.
task ask_before_losing_it {
  run while works_of(@game) != opening

  await router.ask_before_leaving("Leave the quarry? The game isn't saved.")
}

pub fn set_speed(chosen: Speed) { @speed = chosen }

pub fn let_pass(seconds: F64) {
  @spare_ticks += seconds * @speed.rate * F64(ticks_per_second)
  goals_before = @game.goals_met.size
  while @spare_ticks >= 1.0 {
    @game.step()
    @spare_ticks -= 1.0
  }

  for goal in @game.goals_met[goals_before..] {
    toasts.show("{goal.title}: done. The directors send £{goal.reward}.", kind: :success)
  }
}

pub fn buy_wagon() { @game.buy_wagon() }

pub fn pick(chosen: Pick?) { @picked = chosen }

// The new line is picked, so that its brakeman can be watched.
pub fn build(from: Spot, to: Spot) {
  @game.build(from, to) catch objection {
    toasts.show("{objection.reason}.")
    return
  }

  @picked = @game.railway.lines.last().map(line => Pick.line(line.route))
}

pub fn dismantle(route: Route) {
  @game.dismantle(route)
  @picked = none
}

pub fn set_sluice(route: Route, is_open: Bool) { @game.set_sluice(route, is_open) }
