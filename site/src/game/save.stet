// A game as text, to be kept while the player is away.
import json { Json }
import ./audit
import ./game { Game, Snapshot, is_same_game }

// `spare_ticks` is the part of a tick that had passed since the game's last step.
pub data Position { game: Game, spare_ticks: F64 = 0.0 }

data Save { game: Snapshot, spare_ticks: F64 }
Save is Json { is_saved = true }

spec fn is_save_of(text: Str, position: Position) -> Bool {
  json.spells(text, Save { game: position.game.snapshot(), spare_ticks: position.spare_ticks })
}

pub fn write(position: Position) -> Text {
  claim is_save_of(result, position)

  json.encode(Save { game: position.game.snapshot(), spare_ticks: position.spare_ticks })
}

// Returns none if the text can't be read, or if the game in it breaks a rule.
pub fn read(text: Str) -> Position? {
  // What's brought back is what was saved.
  claim every was: Position {
    if is_save_of(text, was) and result is some(now) {
      is_same_game(was.game, now.game) and identical(now.spare_ticks, was.spare_ticks)
    }
  }

  proof maps_go_by_entries()
  saved = try json.try_decode<Save>(text)

  // A whole save is too much for the prover at once, so it takes each part that has maps in turn.
  prove every was: Save {
    if json.spells(text, was) { identical(was.game.railway, saved.game.railway) }
  }

  prove every was: Save {
    if json.spells(text, was) { identical(was.game.notebook, saved.game.notebook) }
  }

  prove every was: Save {
    if json.spells(text, was) {
      identical(was.game.returns.this_minute(), saved.game.returns.this_minute())
    }
  }

  prove every was: Save {
    if json.spells(text, was) {
      identical(was.game.returns.whole_minutes(), saved.game.returns.whole_minutes())
    }
  }

  game = try Game.from_snapshot(saved.game)
  if not audit.passes(game) or not (0.0 <= saved.spare_ticks < 1.0) { return none }
  Position { game, spare_ticks: saved.spare_ticks }
}
