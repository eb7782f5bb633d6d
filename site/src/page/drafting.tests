import ../game/places { Gallery }

fn aimed_at(x: F32, y: F32) -> Draft {
  var draft = Draft(Game(), Gallery.matilda.spot)
  draft.aim(Game().railway, vec2(x, y))
  draft
}

test "a line snaps to a ledge that's near, and otherwise to the grid" {
  expect aimed_at(920, -480).to == Gallery.california.spot
  expect aimed_at(1008, -330).to == Spot { column: 40, level: 4 }
  expect not aimed_at(730, -320).is_begun()
}

test "the verdict gives the price, or the reason" {
  expect aimed_at(920, -480).verdict(Game()).words == "Incline, £37 · friction 4 · rope 98 cwt"
  expect aimed_at(1008, -330).verdict(Game()).words == "Tramway, £25"
  expect aimed_at(100, -700).verdict(Game())
    == Verdict { is_allowed: false, words: "That's off the mountain" }
}

test "the arrow keys stop at the edges of the grid" {
  var draft = Draft(Game(), Gallery.matilda.spot)
  for _ in 0..70 { draft.nudge(1, 1) }
  expect draft.to == Spot { column: 60, level: 8 }
  for _ in 0..70 { draft.nudge(-1, -1) }
  expect draft.to == Spot { column: 0, level: 0 }
}
