// The whole page, as its game is saved and brought back.
import test_tabs { css, wait }
import ../game/game { Game }
import ../game/save { Position }
import ../testing/colors { color, drawn, is_green, is_slate, look_after, shows }
import ../testing/games { at_second, four_minutes_in, play, position_in, save_of }
import ../testing/tabs {
  desktop, figures, is_back, is_paused, open_page, opening_figures, save_key, saved_game,
  saved_text,
}

with test_tabs

const is_unusable = "The saved game couldn't be used, so this is a new one."
const is_not_saving = "The game isn't being saved. The browser's storage is full, or turned off."

test "with nothing saved, the page opens on a new game that's running" {
  tab = open_page()
  expect figures(tab) == opening_figures and not is_paused(tab)
  expect tab.count(css(".notice")) == 0 and not tab.is_visible(is_unusable)
}

test "each change that the player makes is saved at once, and the browser doesn't ask" {
  set_time_limit(8m)
  tab = open_page(screen: drawn)
  tab.click("Pause")
  expect saved_game(tab).tick > 0
  tab.click("Buy a wagon, £8")
  expect saved_game(tab).railway.books.fleet == 17
  tab.press_in("California", "enter")
  tab.click("Build to Matilda, £37")
  expect saved_game(tab).railway.lines.size == 5
  tab.click("Draw water when stalled")
  expect saved_game(tab).railway.lines[4].is_sluice_open
  tab.click("Dismantle, for £37 back")
  expect saved_game(tab).railway.lines.size == 4

  tab.reload()
  expect tab.browser_messages() == [] and figures(tab)[..3] == ["£92", "0", "17"]
}

test "a line that's refused is no change, and isn't a reason to save" {
  set_time_limit(8m)
  tab = open_page(screen: desktop)
  tab.press_in("Matilda", "enter")
  tab.click("Draw a line with the arrow keys")
  for key in ["right", "enter"] { tab.press(key) }
  expect tab.has_text(css(".toasts"), "Too short") and tab.stored(:local, save_key) is none
}

test "a running game is saved within ten seconds, and when its tab is hidden or reloaded" {
  set_time_limit(8m)
  tab = open_page(screen: drawn)
  var tick = 0
  for _ in 0..2 {
    wait(10s)
    expect saved_game(tab).tick > tick
    tick = saved_game(tab).tick
  }

  wait(1s)
  tab.hide()
  expect saved_game(tab).tick >= tick + 10
  tick = saved_game(tab).tick

  tab.show()
  wait(1s)
  tab.reload()
  expect saved_game(tab).tick >= tick + 8 and is_paused(tab)
}

test "a game comes back paused with its runs where they were, and plays on as it would have" {
  set_time_limit(8m)
  var game = four_minutes_in()
  tab = open_page(screen: drawn, saved: save_of(game))
  tab.click("Play")
  wait(1s)
  expect not tab.is_visible(is_back)
  tab.click("Pause")
  (left, shown) = (position_in(saved_text(tab)), tab.texts(css(".ledger dd, .goal h2, .weights")))
  expect tab.count(css(".weights")) > 0

  // No game time passes while the player is away, or until he presses Play.
  tab.reload()
  wait(20s)
  expect tab.is_visible(is_back) and is_paused(tab)
  expect tab.texts(css(".ledger dd, .goal h2, .weights")) == shown
  tab.click("Pause")
  expect position_in(saved_text(tab)) == left

  tab.press_in("Fachwen", "enter")
  tab.click("See the line to Pentre")
  expect tab.has_text(css(".report"), "This incline is blocked.")

  tab.click("Fast")
  wait(150s)
  tab.click("Pause")
  later = saved_game(tab)
  while game.tick < later.tick { game.step() }
  expect later == game and later.tick >= 8400
}

test "a save that's cut off or breaks a rule isn't played, and the player is told" {
  var game = Game()
  game.buy_wagon()
  play(edit game, 2)
  text = save_of(game)
  whole = open_page(saved: text)
  expect figures(whole)[2] == "17" and not whole.is_visible(is_unusable)
  whole.close()

  // Three slate are lifting three empties from the harbor. With the two sides swapped, everything
  // is still on the books.
  too_light = text.replace(`"down"`, `"was"`).replace(`"up"`, `"down"`).replace(`"was"`, `"up"`)
  in_two_places = text.replace(`"id":16,`, `"id":0,`)
  for damaged in [text.first_bytes(text.size / 2), in_two_places, too_light] {
    tab = open_page(saved: damaged)
    expect tab.is_visible(is_unusable) and figures(tab) == opening_figures and not is_paused(tab)
    tab.close()
  }
}

test "with the storage full, play goes on, and the page says so and has the browser ask" {
  tab = open_page()
  tab.set_storage_full(true)
  tab.click("Buy a wagon, £8")
  expect figures(tab)[2] == "17" and tab.is_visible(is_not_saving) and not is_paused(tab)
  tab.reload()
  expect tab.browser_messages() == ["Leave site?"]
}

test "once saving works again, the warning goes and the browser doesn't ask" {
  tab = open_page()
  tab.set_storage_full(true)
  tab.click("Buy a wagon, £8")
  tab.set_storage_full(false)
  wait(10s)
  expect not tab.is_visible(is_not_saving)
  tab.reload()
  expect tab.browser_messages() == [] and figures(tab)[2] == "17"
}

test "New game asks first, and then gives the opening position and replaces the save" {
  tab = open_page()
  tab.click("Buy a wagon, £8")
  tab.click("New game")
  tab.click("Keep this game")
  expect figures(tab)[2] == "17" and saved_game(tab).railway.books.fleet == 17

  tab.click("New game")
  tab.click("Start again")
  expect figures(tab) == opening_figures
    and position_in(saved_text(tab)) == Position { game: Game() }
  expect saved_game(tab).railway.lines.size == 4
  tab.reload()
  expect figures(tab) == opening_figures
}

test "a new game is drawn afresh, with none of the old one's wagons or panels" {
  set_time_limit(8m)
  tab = open_page(screen: drawn, saved: save_of(at_second(240)))
  tab.press_in("Fachwen", "enter")
  tab.click("New game")
  tab.click("Start again")
  expect tab.count(css(".inspector")) == 0 and not tab.is_visible(is_back)

  // This is how the harbor's incline looks at the start of any game.
  look_after(tab, 2s)
  expect shows(tab, 470.0, -143.0, is_slate) and not shows(tab, 362.0, -67.0, is_slate)
  expect is_green(color(tab, 1450.0, -130.0))
}
