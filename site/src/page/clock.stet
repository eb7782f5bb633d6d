// How fast the game runs, and how real time turns into its ticks.
import ../game/game { ticks_per_second }
import ./saving

pub table Speed | label: Str | rate: F64 {
  paused        | "Pause"    | 0.0
  normal        | "Play"     | 1.0
  fast          | "Fast"     | 4.0
}

pub var speed = Speed.normal

// The part of a tick that has passed since the last step.
pub var spare_ticks = 0.0

// Whether the game has come from a save, and its clock hasn't been started since.
pub var is_just_back = false

pub fn set_speed(chosen: Speed) {
  saving.as_move(() => {
    @speed = chosen
    if chosen is not :paused { @is_just_back = false }
  })
}

// Unlike the player's Pause, this saves nothing.
pub fn stop() { @speed = :paused }

// A game that has come from a save is paused, and a new one is running.
pub fn reset(spare: F64, is_from_save: Bool) {
  @spare_ticks = spare
  @speed = if is_from_save { :paused } else { :normal }
  @is_just_back = is_from_save
}

// Lets real time pass, and returns how many ticks have fallen due.
pub fn advance(seconds: F64) -> Int {
  @spare_ticks += seconds * @speed.rate * F64(ticks_per_second)
  var ticks = 0
  while @spare_ticks >= 1.0 {
    @spare_ticks -= 1.0
    ticks += 1
  }

  ticks
}
