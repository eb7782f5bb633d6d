// The game that's being played, how fast it runs, and when it's saved.
import storage
import widgets/dialog
import widgets/toasts
import ../game/game { Game, ticks_per_second }
import ../game/save { Position }
import ./desk
import ./keeping

pub table Speed | label: Str | rate: F64 {
  paused        | "Pause"    | 0.0
  normal        | "Play"     | 1.0
  fast          | "Fast"     | 4.0
}

pub var game = Game()
pub var speed = Speed.normal

// The part of a tick that has passed since the last step.
pub var spare_ticks = 0.0

// Whether the game has come from a save, and its clock hasn't been started since.
pub var is_just_back = false

// How many times one game has taken the place of another.
pub var games_opened = 0

// It's half of the ten seconds that may be lost, since a timer can be late.
const saving_interval = 5s

task open_the_page { bring_back() }

task save_while_playing {
  run while @speed is not :paused

  loop {
    await sleep(saving_interval)
    keep()
  }
}

task save_when_hidden {
  loop {
    await Window.wait_for(["visibilitychange", "pagehide"])
    keep()
  }
}

live other_tabs = storage.watch(keeping.key, on.outside_change: _ = yields_to_another_tab())

// Returns true, and stops the clock, if the game has gone on in another tab.
fn yields_to_another_tab() -> Bool {
  if not keeping.is_overtaken() { return false }
  @speed = :paused
  true
}

fn keep() {
  claim before keeping.store(_) { last keeping.is_overtaken returned false }

  if yields_to_another_tab() { return }
  keeping.store(save.write(Position { game: @game, spare_ticks: @spare_ticks }))
}

// Does something that the player asks for, and saves. Nothing is done if the game has gone on in
// another tab, and nothing is saved if the move fails.
fn as_move<E>(move: fn() fails E) {
  if yields_to_another_tab() { return }
  move()
  keep()
}

pub fn change<E>(move: fn(edit Game) fails E) { as_move(() => move(edit @game)) }

pub fn bring_back() {
  text = keeping.load() else return
  position = save.read(text) else {
    open(Position { game: Game() }, is_from_save: false)
    toasts.show(
      "The saved game couldn't be used, so this is a new one.",
      kind: :warning,
      duration: 0s,
    )
    return
  }

  open(position, is_from_save: true)
}

fn open(position: Position, is_from_save: Bool) {
  (@game, @spare_ticks) = (position.game, position.spare_ticks)
  @speed = if is_from_save { :paused } else { :normal }
  @is_just_back = is_from_save
  desk.clear()
  @games_opened += 1
}

pub action offer_new_game() {
  skip if running

  if await dialog.confirm(
    "Start a new game?",
    detail: "This one and its save will be lost.",
    accept: "Start again",
    decline: "Keep this game",
    is_destructive: true,
  ) {
    start_again()
  }
}

fn start_again() {
  as_move(() => open(Position { game: Game() }, is_from_save: false))
}

pub fn set_speed(chosen: Speed) {
  as_move(() => {
    @speed = chosen
    if chosen is not :paused { @is_just_back = false }
  })
}

pub fn let_pass(seconds: F64) {
  @spare_ticks += seconds * @speed.rate * F64(ticks_per_second)
  goals_before = @game.goals_met.size
  while @spare_ticks >= 1.0 {
    @game.step()
    @spare_ticks -= 1.0
  }

  for goal in @game.goals_met[goals_before..] {
    toasts.show("{goal.title}: done. The directors send £{goal.reward}.", kind: :success)
  }
}
