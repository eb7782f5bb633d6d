// Two tabs that share one save.
import test_tabs { css, wait }
import ../testing/colors { drawn }
import ../testing/games { at_minute, four_minutes_in, save_of }
import ../testing/tabs {
  figures, is_back, is_paused, open_page, opening_figures, panels, save_key, saved_game, saved_text,
}

with test_tabs

const has_gone_on = "The game has gone on elsewhere"

test "a tab that another has overtaken can't be played, and offers to carry on from that save" {
  first = open_page()
  first.click("Pause")
  second = open_page()
  expect second.is_visible(is_back) and not first.is_visible(has_gone_on)
  second.click("Buy a wagon, £8")
  theirs = saved_text(second)
  expect first.is_visible(has_gone_on) and not second.is_visible(has_gone_on)

  for key in ["w", "w", "p", "f", "escape", "escape"] { first.press(key) }
  first.hide()
  first.show()
  wait(20s)
  expect first.is_visible(has_gone_on) and is_paused(first) and figures(first)[2] == "16"
  expect saved_text(first) == theirs

  first.click("Carry on from that save")
  expect figures(first)[2] == "17" and is_paused(first) and not first.is_visible(has_gone_on)

  // Taking over is no change, so the second tab only has to give way at the next one.
  expect not second.is_visible(has_gone_on)
  first.click("Buy a wagon, £8")
  expect second.is_visible(has_gone_on) and saved_game(first).railway.books.fleet == 18
}

test "a tab that never heard of another's save finds it before it plays or saves" {
  theirs = save_of(four_minutes_in())
  tab = open_page()
  tab.store(:local, save_key, theirs, is_heard: false)
  match each(0..5) {
    0 => tab.click("Buy a wagon, £8")
    1 => tab.click("Fast")
    2 => wait(10s)
    3 => {
      tab.hide()
      tab.show()
    }
    else => {
      tab.click("New game")
      tab.click("Start again")
    }
  }

  expect tab.is_visible(has_gone_on) and is_paused(tab) and figures(tab) == opening_figures
  expect saved_text(tab) == theirs
}

test "no move in a panel is made, once another tab has saved" {
  (row, control) = each(
    ("Matilda", "Rest"),
    ("Matilda", "Build to California, £37"),
    ("Wellington to Pentre", "Draw water when stalled"),
    ("Wellington to Pentre", "Make up sets of three"),
    ("Wellington to Pentre", "Dismantle, for £38 back"),
  )

  tab = open_page(saved: save_of(at_minute(1)))
  tab.click("Returns")
  tab.click(row)
  was = (figures(tab), panels(tab), tab.texts(css(".orders [aria-pressed=true]")))
  theirs = save_of(four_minutes_in())
  tab.store(:local, save_key, theirs, is_heard: false)
  tab.click(control)
  expect tab.is_visible(has_gone_on) and saved_text(tab) == theirs
  expect (figures(tab), panels(tab), tab.texts(css(".orders [aria-pressed=true]"))) == was
}

test "a running game stops when another tab saves, and its offer can't be dismissed" {
  set_time_limit(8m)
  tab = open_page(screen: drawn)
  tab.store(:local, save_key, save_of(four_minutes_in()))
  stopped = figures(tab)
  for _ in 0..3 { tab.press("escape") }
  wait(15s)
  expect figures(tab) == stopped and tab.is_visible(has_gone_on)

  tab.click("Carry on from that save")
  expect figures(tab)[1] == "{four_minutes_in().shipped()}"
}

test "emptying the browser's storage isn't taken for another tab's game" {
  tab = open_page()
  tab.click("Buy a wagon, £8")
  tab.store(:local, save_key, none)
  tab.click("Buy a wagon, £8")
  expect saved_game(tab).railway.books.fleet == 18
}

type Turn = buy | take_offer | hide | reload
type Turns = List<(Bool, Turn)> where it.size <= 12

test "however two tabs take turns, every wagon that either buys is in the save" (turns: Turns) {
  set_time_limit(120s)
  (first, second) = (open_page(), open_page())
  var fleet = 16
  for (is_first, turn) in turns {
    tab = if is_first { first } else { second }
    is_overtaken = tab.is_visible(has_gone_on)
    match turn {
      :buy => {
        tab.press("w")
        if not is_overtaken { fleet += 1 }
      }
      :take_offer => if is_overtaken { tab.click("Carry on from that save") }
      :hide => {
        tab.hide()
        tab.show()
      }
      :reload => tab.reload()
    }

    expect tab.is_visible(has_gone_on) or figures(tab)[2] == "{fleet}"
    expect fleet == 16 or saved_game(tab).railway.books.fleet == fleet
  }
}
