// The line that's being drawn just now, whether by the pointer or by the keys.
import shading { Vec2 }
import ../rules/survey { Spot }
import ./drafting { Draft }
import ./moves
import ./session

pub var draft: Draft? = none

pub fn begin(from: Spot) { @draft = Draft(session.game, from) }

pub fn aim(at: Vec2) {
  if edit @draft is some(drawn) { drawn.aim(session.game.railway, at) }
}

pub fn nudge(columns: Int, levels: Int) {
  if edit @draft is some(drawn) { drawn.nudge(columns, levels) }
}

pub fn build() {
  if @draft.take() is some(drawn) and drawn.is_begun() { moves.build(drawn.from, drawn.to) }
}

pub fn drop() { @draft = none }
