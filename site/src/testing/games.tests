// How tests play whole games, and the games that more than one file starts from.
import ../game/game { Game, ticks_per_second }
import ../game/places { Gallery, Hamlet, harbor }
import ../game/save { Position }
import ../game/standing_orders { Order }
import ../rules/line { Line }
import ../rules/survey { Spot }
import ./spots { at, fachwen, matilda, nant_isaf, pentre, wellington }

// ## Passing time

pub fn play(edit game: Game, seconds: Int) {
  for _ in 0..seconds * ticks_per_second { game.step() }
}

// Plays until something is so, and returns false if it isn't within the time.
pub fn play_until(edit game: Game, seconds: Int, is_so: fn(Game) -> Bool) -> Bool {
  for _ in 0..seconds * ticks_per_second {
    game.step()
    if is_so(game) { return true }
  }

  false
}

// A new game that has been left alone for so long.
pub fn at_second(seconds: Int) -> Game {
  var game = Game()
  play(edit game, seconds)
  game
}

pub fn at_minute(minutes: Int) -> Game { at_second(minutes * 60) }

// ## Making moves

// Joins up every place, builds a line from the harbor to each of `shortcuts`, and opens every
// sluice.
pub fn build_whole_mountain(edit game: Game, shortcuts: [Spot] = []) {
  quayside = at(31, 0)
  game.build(matilda, Gallery.california.spot)
  game.build(wellington, fachwen)
  game.build(fachwen, Gallery.australia.spot)
  game.build(Gallery.australia.spot, Hamlet.bryn_oer.spot)
  game.build(harbor, quayside)
  game.build(quayside, nant_isaf)
  game.build(nant_isaf, Gallery.abyssinia.spot)
  for spot in shortcuts { game.build(spot, harbor) }
  for line in copy game.railway.lines { game.set_sluice(line.route, true) }
}

pub fn buy_wagons_up_to(edit game: Game, fleet: Size) {
  for _ in game.railway.books.fleet..fleet { game.buy_wagon() }
  expect game.railway.books.fleet == fleet
}

pub fn dismantle_all(edit game: Game) {
  for line in copy game.railway.lines { game.dismantle(line.route) }
}

// ## Reading a game

pub fn all_orders(game: Game) -> List<Order> { Gallery.all.map(gallery => game.order_for(gallery)) }

pub fn all_switches(game: Game) -> List<Bool> { game.railway.lines.map(line => line.makes_up_sets) }

// ## Saving

pub fn save_of(game: Game) -> Text { save.write(Position { game }) }

pub fn position_in(saved: Str) -> Position { save.read(saved) else panic("the save was refused") }

pub fn brought_back(game: Game) -> Game { position_in(save_of(game)).game }

// ## Games to start from

// One line to a village is built at once and left shut, and after three minutes another is built
// and opened.
pub fn with_way_round(village: Spot, shut_from: Spot, open_from: Spot) -> Game {
  var game = Game()
  game.build(shut_from, village)
  play(edit game, 180)
  game.build(open_from, village)
  game.set_sluice(game.railway.lines[5].route, true)
  game
}

// The first line that the player built, which these games leave shut.
pub fn shut_line(game: Game) -> read Line { game.railway.lines[4] }

// One incline to Fachwen is blocked, and the other is at work.
pub fn four_minutes_in() -> Game {
  var game = with_way_round(fachwen, pentre, wellington)
  play(edit game, 60)
  game
}

pub fn matildas_incline(game: Game) -> read Line { game.railway.lines[1] }

// Matilda is resting, and her last wagon of slate has just joined the head of her incline, whose
// switch is on. No other wagon will come to either end.
pub fn last_wagon_waiting() -> Game {
  var game = at_minute(1)
  game.give_order(:matilda, :rest)
  game.switch_sets(matildas_incline(game).route, true)
  while game.tick < 858 { game.step() }
  line = matildas_incline(game)
  expect line.head.map(wagon => wagon.cargo) == [:slate] and line.waited(line.head) == 0
  game
}
