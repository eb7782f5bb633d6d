import ../testing/games {
  all_orders, all_switches, at_minute, brought_back, four_minutes_in, play, position_in, save_of,
}
import ./places { Gallery }
import ./returns { Returns }

test "a game that's brought back in the middle of a run is the same ten minutes later" {
  var game = four_minutes_in()
  expect game.railway.lines[4].is_blocked()
  expect game.railway.lines.any(line => line.run is some(run) and run.elapsed > 0)

  var back = position_in(write(Position { game, spare_ticks: 0.3 }))
  expect back == Position { game, spare_ticks: 0.3 }
  play(edit game, 600)
  play(edit back.game, 600)
  expect back.game == game and game.goals_met == [:feed_fachwen]
}

test "a save that's cut off anywhere is refused" {
  text = save_of(four_minutes_in())
  for size in 0..text.size { expect read(text.first_bytes(size)) is none }
}

fn is_refused_after(damage: fn(edit Snapshot)) -> Bool {
  var saved = four_minutes_in().snapshot()
  damage(edit saved)
  read(json.encode(Save { game: saved, spare_ticks: 0.0 })) is none
}

expect not is_refused_after((edit _) => {})

test "a save is refused if its railway doesn't balance, or a goal has paid twice" {
  expect is_refused_after((edit saved) => saved.railway.books.fleet += 1)
  expect is_refused_after((edit saved) => {
    saved.goals_met.extend([:ship_slate, :ship_slate])
    saved.funds += 200
  })
}

test "a save is refused if it fails the audit, or has a whole tick to spare" {
  expect is_refused_after((edit saved) => saved.funds += 1)
  for spare_ticks in [-0.1, 1.0] {
    expect read(write(Position { game: Game(), spare_ticks })) is none
  }
}

// The game wrote this at 7:30, untouched, before it had orders or returns.
const old_save: Str = embed "save_before_orders.json"

test "a save from before there were orders opens with every quarry Usual" {
  game = position_in(old_save).game
  expect game.tick == 4500 and all_orders(game) == [:usual, :usual, :usual, :usual, :usual]
}

test "an old save's returns begin with the first minute that's played whole" {
  var game = position_in(old_save).game
  while game.tick < 9 * 600 {
    expect game.returns.rate_in_tenths() is none
    game.step()
    if game.tick % 100 == 0 { expect brought_back(game) == game }
  }

  expect game.returns.whole_minutes() == at_minute(9).returns.whole_minutes()[4..]
  expect game.returns.chart() == [game.shipped() - at_minute(8).shipped()]
}

test "an old save from the very start of a minute has all of that minute" {
  snapshot = Snapshot { ..at_minute(7).snapshot(), returns: Returns() }
  var game = position_in(json.encode(Save { game: snapshot, spare_ticks: 0.0 })).game
  play(edit game, 60)
  expect game.returns.whole_minutes() == at_minute(8).returns.whole_minutes()[4..]
}

test "orders and returns are brought back, and the game plays on just the same" {
  var game = at_minute(5)
  game.give_order(:wellington, :favor)
  game.give_order(:matilda, :rest)
  play(edit game, 150)
  var back = brought_back(game)
  expect all_orders(back) == [:rest, :favor, :usual, :usual, :usual]
  expect back.returns == game.returns and back.returns.this_minute().ticks == 300
  play(edit game, 750)
  play(edit back, 750)
  expect back == game and game.tick == 20 * 600
}

test "a save is refused if a quarry is both favored and resting" {
  var game = Game()
  game.give_order(:wellington, :favor)
  game.give_order(:matilda, :rest)
  text = save_of(game)
  expect read(text) is not none
  expect read(text.replace(`"favored":"wellington"`, `"favored":"matilda"`)) is none
}

// The game wrote this at 7:30, before it had sets. At five minutes, a line was built from Matilda
// to California, and Wellington was favored.
const save_before_sets: Str = embed "save_before_sets.json"

test "a save from before there were sets has every switch off, and is just how the game still plays" {
  back = position_in(save_before_sets).game
  expect all_switches(back) == [false, false, false, false, false]

  var game = at_minute(5)
  game.build(Gallery.matilda.spot, Gallery.california.spot)
  game.give_order(:wellington, :favor)
  play(edit game, 150)
  expect back == game
}

// Nothing has been added to saves since the game wrote this, so a renamed field would show here.
const latest_save: Str = embed "save_before_jams.json"

test "a save is written in the very same text as an earlier release wrote it" {
  expect write(position_in(latest_save)) == latest_save
}

test "a save is refused if a tramway makes up sets" {
  text = save_of(Game())
  expect read(text) is not none
  expect read(text.replace(`"makes_up_sets":false`, `"makes_up_sets":true`)) is none
}
