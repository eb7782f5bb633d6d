import ./blocks { four_minutes_in, play }

test "a game that's brought back in the middle of a run is the same ten minutes later" {
  var game = four_minutes_in()
  expect game.railway.lines[4].is_blocked()
  expect game.railway.lines.any(line => line.run is some(run) and run.elapsed > 0)

  var back = read(write(Position { game, spare_ticks: 0.3 })) else panic("the save was refused")
  expect back == Position { game, spare_ticks: 0.3 }
  play(edit game, 600)
  play(edit back.game, 600)
  expect back.game == game and game.goals_met == [:feed_fachwen]
}

test "a save that's cut off anywhere is refused" {
  text = write(Position { game: four_minutes_in() })
  for size in 0..text.size { expect read(text.first_bytes(size)) is none }
}

fn is_refused_after(damage: fn(edit Snapshot)) -> Bool {
  var saved = four_minutes_in().snapshot()
  damage(edit saved)
  read(json.encode(Save { game: saved, spare_ticks: 0.0 })) is none
}

expect not is_refused_after((edit _) => {})

test "a save is refused if its railway doesn't balance, or a goal has paid twice" {
  expect is_refused_after((edit saved) => saved.railway.books.fleet += 1)
  expect is_refused_after((edit saved) => {
    saved.goals_met.extend([:ship_slate, :ship_slate])
    saved.funds += 200
  })
}

test "a save is refused if it fails the audit, or has a whole tick to spare" {
  expect is_refused_after((edit saved) => saved.funds += 1)
  for spare_ticks in [-0.1, 1.0] {
    expect read(write(Position { game: Game(), spare_ticks })) is none
  }
}
