// The game that's being played, and how fast it runs.
import ../game/game { Game, ticks_per_second }

pub var game = Game()

// The part of a tick that has passed since the last step.
pub var spare_ticks = 0.0

pub fn let_pass(seconds: F64) {
  @spare_ticks += seconds * F64(ticks_per_second)
  while @spare_ticks >= 1.0 {
    @game.step()
    @spare_ticks -= 1.0
  }
}
