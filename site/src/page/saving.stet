// When the game is saved, and how a tab gives way to another that has saved since. The storage
// itself is in keeping.stet.
import storage
import ../game/save { Position }
import ./clock
import ./keeping
import ./session

// It's half of the ten seconds that may be lost, since a timer can be late.
const saving_interval = 5s

// Does something that the player asks for, and saves. Nothing is done if the game has gone on in
// another tab, and nothing is saved if the move fails.
pub fn as_move<E>(move: fn() fails E) {
  if yields_to_another_tab() { return }
  move()
  keep()
}

task save_while_playing {
  run while clock.speed is not :paused

  loop {
    await sleep(saving_interval)
    keep()
  }
}

task save_when_hidden {
  loop {
    await Window.wait_for(["visibilitychange", "pagehide"])
    keep()
  }
}

live other_tabs = storage.watch(keeping.key, on.outside_change: _ = yields_to_another_tab())

// Returns true, and stops the clock, if the game has gone on in another tab.
fn yields_to_another_tab() -> Bool {
  if not keeping.is_overtaken() { return false }
  clock.stop()
  true
}

fn keep() {
  claim before keeping.store(_) { last keeping.is_overtaken returned false }

  if yields_to_another_tab() { return }
  keeping.store(save.write(Position { game: session.game, spare_ticks: clock.spare_ticks }))
}
