import ./blocks { play, with_way_round }
import ./places { Gallery, Hamlet }

// After four minutes, one incline to Fachwen is blocked and the other is at work.
pub fn four_minutes_in() -> Game {
  var game = with_way_round(Hamlet.fachwen.spot, Hamlet.pentre.spot, Gallery.wellington.spot)
  play(edit game, 60)
  game
}

test "a game that's brought back in the middle of a run is the same ten minutes later" {
  var game = four_minutes_in()
  expect game.railway.lines[4].is_blocked()
  expect game.railway.lines.any(line => line.run is some(run) and run.elapsed > 0)

  var back = read(write(Position { game, spare_ticks: 0.3 })) else panic("the save was refused")
  expect back == Position { game, spare_ticks: 0.3 }
  play(edit game, 600)
  play(edit back.game, 600)
  expect back.game == game and game.goals_met == [:feed_fachwen]
}

test "a save that's cut off anywhere is refused" {
  text = write(Position { game: four_minutes_in() })
  for size in 0..text.size { expect read(text.first_bytes(size)) is none }
}

fn is_refused_after(damage: fn(edit Snapshot)) -> Bool {
  var saved = four_minutes_in().snapshot()
  damage(edit saved)
  read(json.encode(Save { game: saved, spare_ticks: 0.0 })) is none
}

expect not is_refused_after((edit _) => {})

test "a save is refused if its railway doesn't balance, or a goal has paid twice" {
  expect is_refused_after((edit saved) => saved.railway.books.fleet += 1)
  expect is_refused_after((edit saved) => {
    saved.goals_met.extend([:ship_slate, :ship_slate])
    saved.funds += 200
  })
}
