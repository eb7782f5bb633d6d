// The game that's being played, and how fast it runs.
import ../game/game { Game, ticks_per_second }

pub table Speed | label: Str | rate: F64 {
  paused        | "Pause"    | 0.0
  normal        | "Play"     | 1.0
  fast          | "Fast"     | 4.0
}

pub var game = Game()
pub var speed = Speed.normal

// The part of a tick that has passed since the last step.
pub var spare_ticks = 0.0

pub fn set_speed(chosen: Speed) { @speed = chosen }

pub fn let_pass(seconds: F64) {
  @spare_ticks += seconds * @speed.rate * F64(ticks_per_second)
  while @spare_ticks >= 1.0 {
    @game.step()
    @spare_ticks -= 1.0
  }
}

pub fn buy_wagon() { @game.buy_wagon() }
