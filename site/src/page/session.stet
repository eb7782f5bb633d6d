// The game that's being played, and the only ways to change it: a move, the passing of time, or
// another game that takes its place.
import widgets/dialog
import widgets/toasts
import ../game/game { Game }
import ../game/save { Position }
import ./clock
import ./desk
import ./keeping
import ./saving

pub var game = Game()

// How many times one game has taken the place of another.
pub var games_opened = 0

pub fn change<E>(move: fn(edit Game) fails E) { saving.as_move(() => move(edit @game)) }

pub fn let_pass(seconds: F64) {
  goals_before = @game.goals_met.size
  for _ in 0..clock.advance(seconds) { @game.step() }
  for goal in @game.goals_met[goals_before..] {
    toasts.show("{goal.title}: done. The directors send £{goal.reward}.", kind: :success)
  }
}

// ## Opening a game

task open_the_page { bring_back() }

pub fn bring_back() {
  text = keeping.load() else return
  position = save.read(text) else {
    open(Position { game: Game() }, is_from_save: false)
    toasts.show(
      "The saved game couldn't be used, so this is a new one.",
      kind: :warning,
      duration: 0s,
    )
    return
  }

  open(position, is_from_save: true)
}

fn open(position: Position, is_from_save: Bool) {
  @game = position.game
  clock.reset(position.spare_ticks, is_from_save: is_from_save)
  desk.clear()
  @games_opened += 1
}

pub action offer_new_game() {
  skip if running

  if await dialog.confirm(
    "Start a new game?",
    detail: "This one and its save will be lost.",
    accept: "Start again",
    decline: "Keep this game",
    is_destructive: true,
  ) {
    start_again()
  }
}

fn start_again() {
  saving.as_move(() => open(Position { game: Game() }, is_from_save: false))
}
