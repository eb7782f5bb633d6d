import test_tabs { BrowserTab, css, wait }
import ./game/places { Gallery, harbor }
import ./game/save { Position }
import ./testing/colors { color, drawn, is_green, is_slate, look_after, pixel_of, shows }
import ./testing/games {
  all_switches, at_minute, at_second, dismantle_all, four_minutes_in, last_wagon_waiting, play,
  position_in, save_of,
}
import ./testing/tabs {
  Screen, click_at, figures, is_back, is_paused, marked_quarries, open_page, opening_figures,
  panels, pick_line, save_key, saved_game, saved_text,
}

with test_tabs

test "the ledger follows the game, which can be paused" {
  set_time_limit(8m)
  tab = open_page(screen: drawn)
  tab.click("Pause")
  tab.click("Buy a wagon, £8")
  wait(20s)
  expect tab.texts(css(".ledger dl div")) == ["Funds £92", "Shipped 0", "Wagons 17", "Tarn 60%"]

  // The three wagons that start at the landing are the first to reach the ship.
  tab.click("Play")
  wait(15s)
  expect figures(tab) == ["£101", "3", "17", "63%"]
}

test "the last of the company's money is kept for lines, and the button says so" {
  set_time_limit(8m)
  tab = open_page(screen: drawn)
  tab.click("Pause")
  for (x, y) in [(425.0, -96.0), (612.0, -240.0), (660.0, -168.0), (912.0, -204.0)] {
    click_at(tab, pixel_of(x, y))
    tab.click(css(".inspector > button"))
  }

  for _ in 0..25 { tab.press("w") }
  expect figures(tab)[..3] == ["£68", "0", "37"]
  expect tab.is_disabled("Keeping £62 for lines")
}

test "the game carries on when the GPU is lost and comes back" {
  set_time_limit(8m)
  tab = open_page(screen: drawn)
  tab.click("Buy a wagon, £8")
  tab.lose_gpu(missing_for: 1s)
  tab.set_gpu_drawing(true)
  wait(2600ms)
  expect figures(tab)[2] == "17" and is_green(color(tab, 1450.0, -130.0))
}

test "a browser that has no GPU is told so" {
  expect open_page().is_visible("This page needs a browser that has WebGPU.")
}

// ## Saving

const is_unusable = "The saved game couldn't be used, so this is a new one."
const is_not_saving = "The game isn't being saved. The browser's storage is full, or turned off."

test "with nothing saved, the page opens on a new game that's running" {
  tab = open_page()
  expect figures(tab) == opening_figures and not is_paused(tab)
  expect tab.count(css(".notice")) == 0 and not tab.is_visible(is_unusable)
}

test "each change that the player makes is saved at once, and the browser doesn't ask" {
  set_time_limit(8m)
  tab = open_page(screen: drawn)
  tab.click("Pause")
  expect saved_game(tab).tick > 0
  tab.click("Buy a wagon, £8")
  expect saved_game(tab).railway.books.fleet == 17
  tab.press_in("California", "enter")
  tab.click("Build to Matilda, £37")
  expect saved_game(tab).railway.lines.size == 5
  tab.click("Draw water when stalled")
  expect saved_game(tab).railway.lines[4].is_sluice_open
  tab.click("Dismantle, for £37 back")
  expect saved_game(tab).railway.lines.size == 4

  tab.reload()
  expect tab.browser_messages() == [] and figures(tab)[..3] == ["£92", "0", "17"]
}

test "a running game is saved within ten seconds, and when its tab is hidden or reloaded" {
  set_time_limit(8m)
  tab = open_page(screen: drawn)
  var tick = 0
  for _ in 0..2 {
    wait(10s)
    expect saved_game(tab).tick > tick
    tick = saved_game(tab).tick
  }

  wait(1s)
  tab.hide()
  expect saved_game(tab).tick >= tick + 10
  tick = saved_game(tab).tick

  tab.show()
  wait(1s)
  tab.reload()
  expect saved_game(tab).tick >= tick + 8 and is_paused(tab)
}

test "a game comes back paused with its runs where they were, and plays on as it would have" {
  set_time_limit(8m)
  var game = four_minutes_in()
  tab = open_page(screen: drawn, saved: save_of(game))
  tab.click("Play")
  wait(1s)
  expect not tab.is_visible(is_back)
  tab.click("Pause")
  (left, shown) = (position_in(saved_text(tab)), tab.texts(css(".ledger dd, .goal h2, .weights")))
  expect tab.count(css(".weights")) > 0

  // No game time passes while the player is away, or until he presses Play.
  tab.reload()
  wait(20s)
  expect tab.is_visible(is_back) and is_paused(tab)
  expect tab.texts(css(".ledger dd, .goal h2, .weights")) == shown
  tab.click("Pause")
  expect position_in(saved_text(tab)) == left

  tab.press_in("Fachwen", "enter")
  tab.click("See the line to Pentre")
  expect tab.has_text(css(".report"), "This incline is blocked.")

  tab.click("Fast")
  wait(150s)
  tab.click("Pause")
  later = saved_game(tab)
  while game.tick < later.tick { game.step() }
  expect later == game and later.tick >= 8400
}

test "a save that's cut off or breaks a rule isn't played, and the player is told" {
  var game = Game()
  game.buy_wagon()
  play(edit game, 2)
  text = save_of(game)
  whole = open_page(saved: text)
  expect figures(whole)[2] == "17" and not whole.is_visible(is_unusable)
  whole.close()

  // Three slate are lifting three empties from the harbor. With the two sides swapped, everything
  // is still on the books.
  too_light = text.replace(`"down"`, `"was"`).replace(`"up"`, `"down"`).replace(`"was"`, `"up"`)
  in_two_places = text.replace(`"id":16,`, `"id":0,`)
  for damaged in [text.first_bytes(text.size / 2), in_two_places, too_light] {
    tab = open_page(saved: damaged)
    expect tab.is_visible(is_unusable) and figures(tab) == opening_figures and not is_paused(tab)
    tab.close()
  }
}

test "with the storage full, play goes on, and the page says so and has the browser ask" {
  tab = open_page()
  tab.set_storage_full(true)
  tab.click("Buy a wagon, £8")
  expect figures(tab)[2] == "17" and tab.is_visible(is_not_saving) and not is_paused(tab)
  tab.reload()
  expect tab.browser_messages() == ["Leave site?"]
}

test "once saving works again, the warning goes and the browser doesn't ask" {
  tab = open_page()
  tab.set_storage_full(true)
  tab.click("Buy a wagon, £8")
  tab.set_storage_full(false)
  wait(10s)
  expect not tab.is_visible(is_not_saving)
  tab.reload()
  expect tab.browser_messages() == [] and figures(tab)[2] == "17"
}

test "New game asks first, and then gives the opening position and replaces the save" {
  tab = open_page()
  tab.click("Buy a wagon, £8")
  tab.click("New game")
  tab.click("Keep this game")
  expect figures(tab)[2] == "17" and saved_game(tab).railway.books.fleet == 17

  tab.click("New game")
  tab.click("Start again")
  expect figures(tab) == opening_figures
    and position_in(saved_text(tab)) == Position { game: Game() }
  expect saved_game(tab).railway.lines.size == 4
  tab.reload()
  expect figures(tab) == opening_figures
}

test "a new game is drawn afresh, with none of the old one's wagons or panels" {
  set_time_limit(8m)
  tab = open_page(screen: drawn, saved: save_of(at_second(240)))
  tab.press_in("Fachwen", "enter")
  tab.click("New game")
  tab.click("Start again")
  expect tab.count(css(".inspector")) == 0 and not tab.is_visible(is_back)

  // This is how the harbor's incline looks at the start of any game.
  look_after(tab, 2s)
  expect shows(tab, 470.0, -143.0, is_slate) and not shows(tab, 362.0, -67.0, is_slate)
  expect is_green(color(tab, 1450.0, -130.0))
}

test "the toolbar fits a narrow phone, even with its longest words" {
  var game = Game()
  dismantle_all(edit game)
  for _ in 0..25 { game.buy_wagon() }
  tab = open_page(saved: save_of(game))
  tab.resize(320, 640)
  expect tab.is_disabled("Keeping £62 for lines")
  last = tab.bounding_box("How it works")
  expect last.x + last.width <= 312.0 and tab.bounding_box(css(".toolbar")).height < 50.0
}

// ## Orders

fn pressed_order(tab: BrowserTab) -> List<Text> { tab.texts(css(".orders [aria-pressed=true]")) }

test "the keyboard gives a quarry its order, which shows on its label and is saved" {
  set_time_limit(8m)
  tab = open_page(screen: drawn)
  tab.click("Pause")
  tab.press_in("Pentre", "enter")
  expect tab.count(css(".orders")) == 0 and marked_quarries(tab) == []

  tab.press_in("Matilda", "enter")
  expect tab.texts(css(".orders button")) == ["Favor", "Usual", "Rest"]
  expect pressed_order(tab) == ["Usual"]
  tab.press_in("Rest", "enter")
  for quarry in ["California", "Australia"] {
    tab.press_in(quarry, "enter")
    tab.press_in("Favor", "space")
    expect pressed_order(tab) == ["Favor"]
    expect marked_quarries(tab) == ["Matilda Resting", "{quarry} Favored"]
  }

  expect saved_game(tab).order_for(:australia) == :favor and figures(tab)[0] == "£100"
  tab.reload()
  wait(400ms)
  expect marked_quarries(tab) == ["Matilda Resting", "Australia Favored"]
  tab.click("New game")
  tab.click("Start again")
  expect marked_quarries(tab) == []
}

// ## Sets of three

const sets_switch = "Make up sets of three"

test "the keyboard works an incline's switch, which is saved, and is off once it's rebuilt" {
  set_time_limit(8m)
  tab = open_page(screen: drawn)
  tab.click("Pause")
  pick_line(tab, "Pentre", "Landing 2/21")
  expect tab.is_visible("The ponies are at work.") and not tab.is_visible(sets_switch)

  pick_line(tab, "Matilda", "Landing 2/21")
  expect tab.is_visible(sets_switch) and not tab.is_checked(sets_switch)
  tab.press_in("Draw water when stalled", "tab")
  tab.press("space")
  expect tab.is_checked(sets_switch) and figures(tab)[0] == "£100"
  expect all_switches(saved_game(tab)) == [false, true, false, false]
  pick_line(tab, "Harbor", "Landing 2/21")
  expect not tab.is_checked(sets_switch)

  tab.reload()
  wait(400ms)
  pick_line(tab, "Matilda", "Landing 2/21")
  expect tab.is_checked(sets_switch)
  tab.click(css(".inspector > button"))
  tab.press_in("Matilda", "enter")
  tab.click(css(".choices button", showing: "Build to Landing 2/21"))
  expect not tab.is_checked(sets_switch)
}

test "on a narrow phone, the panel tells of a set, and a finger on the switch lets it go" {
  set_time_limit(8m)
  var game = last_wagon_waiting()
  play(edit game, 30)
  tab = open_page(screen: Screen { width: 320, height: 640, has_touch: true }, saved: save_of(game))
  pick_line(tab, "Landing 2/21", "Matilda")
  expect tab.texts(css(".report")) == ["Making up a set: 1 of 3 wagons."]
  expect not tab.overflows_horizontally(css("#inspector"))

  tab.tap(sets_switch)
  shown = tab.bounding_box(css("label", text: sets_switch))
  expect shown.x >= 0.0 and shown.x + shown.width <= 320.0
  expect shown.y + shown.height <= tab.bounding_box(css(".toolbar")).y
  tab.tap("Play")
  wait(400ms)
  expect tab.texts(css(".report")) == ["Lowering 1 slate, with nothing to lift."]
}

// ## The returns

const no_returns = "There are no returns until a whole minute has been played."

fn open_at(seconds: Int) -> BrowserTab { open_page(saved: save_of(at_second(seconds))) }

fn rate(tab: BrowserTab) -> List<Text> { tab.texts(css(".rate p")) }

fn chart_figures(tab: BrowserTab) -> List<Text> {
  tab.click(css(".chart summary"))
  tab.texts(css(".chart li"))
}

test "the returns give no figures until the first minute ends, and play goes on while they're open" {
  set_time_limit(8m)
  tab = open_page(screen: drawn, saved: save_of(at_second(59)))
  tab.click("Returns")
  expect rate(tab) == ["No returns yet"]
    and tab.texts(css("#returns > :not(header)")) == [no_returns]

  tab.click("Play")
  wait(1400ms)
  expect rate(tab) == ["13.0 loads a minute"] and not tab.is_visible(no_returns)
  expect chart_figures(tab) == ["Minute 1: 13"]
}

test "the chart has a bar for each minute, and its figures can be read" {
  tab = open_at(120)
  tab.click("Returns")
  expect rate(tab) == ["12.0 loads a minute"]
  expect chart_figures(tab) == ["Minute 1: 13", "Minute 2: 11"]
  (first, second) =
    (tab.bounding_box(css(".bars :first-child")), tab.bounding_box(css(".bars :last-child")))
  expect first.x < second.x and (second.height / first.height - 11.0 / 13.0).abs() < 0.02
}

test "after half an hour, the chart drops its oldest minutes" {
  tab = open_at(32 * 60 + 59)
  tab.click("Returns")
  shown = chart_figures(tab)
  expect shown.size == 30 and tab.count(css(".bars span")) == 30
  for (k, minute) in [(0, 3), (29, 32)] {
    expect shown[k]
      == "Minute {minute}: {at_minute(minute).shipped() - at_minute(minute - 1).shipped()}"
  }
}

fn chart_labels(tab: BrowserTab) -> List<Text> { tab.texts(css(".minutes span")) }

test "the chart is labeled with its first and last minutes" {
  set_time_limit(120s)
  (seconds, labels): (Int, List<Text>) = each(
    (60, ["Minute 1"]),
    (600, ["Minute 1", "Minute 10"]),
    (659, ["Minute 1", "Minute 10"]),
    (2400, ["Minute 11", "Minute 40"]),
  )

  tab = open_at(seconds)
  tab.click("Returns")
  expect chart_labels(tab) == labels
}

test "the chart's labels never overlap, and are under its end bars once there's room" {
  set_time_limit(120s)
  minutes = each(2, 20, 40)
  tab = open_at(minutes * 60)
  tab.resize(320, 640)
  tab.click("Returns")
  (bars, labels) = (tab.bounding_boxes(css(".bars span")), tab.bounding_boxes(css(".minutes span")))
  expect not labels[0].overlaps(labels[1]) and not tab.overflows_horizontally(css("#returns"))
  expect (labels[0].x - bars[0].x).abs() < 1.0
  last = bars[bars.size - 1]
  expect minutes == 2 or (labels[1].x + labels[1].width - last.x - last.width).abs() < 1.0
}

fn quarry_rows(tab: BrowserTab) -> List<Text> { tab.texts(css(".quarries tbody tr")) }

fn line_rows(tab: BrowserTab) -> List<Text> { tab.texts(css(".lines tbody tr")) }

test "the returns list each quarry's order and loads, and the lines from the thirstiest" {
  tab = open_at(each(600, 659))
  tab.click("Returns")
  expect rate(tab) == ["13.6 loads a minute"] and tab.is_visible("In the last 5 minutes")
  expect quarry_rows(tab) == [
    "Matilda Usual 40",
    "Wellington Usual 30",
    "California Usual 0",
    "Abyssinia Usual 0",
    "Australia Usual 0",
  ]
  expect tab.texts(css(".lines th")) == ["Line", "Runs", "Down", "Up", "Water"]
  expect line_rows(tab)[..2]
    == ["Wellington to Pentre 30 31 31 34", "Landing 2/21 to Harbor 36 68 68 0"]
  expect tab.texts(css(".lines .row-link"))[2..]
    == ["Matilda to Landing 2/21", "Pentre to Landing 2/21"]
}

test "each figure of a line is in its own column" {
  var game = at_minute(5)
  game.build(Gallery.matilda.spot, harbor)
  play(edit game, 180)
  tab = open_page(saved: save_of(game))
  tab.click("Returns")
  traffic = game.returns.traffic_on(game.railway.lines[0].route)
  expect Set.of([traffic.runs, traffic.down, traffic.up, traffic.water]).size == 4
  expect line_rows(tab)
    .has("Landing 2/21 to Harbor {traffic.runs} {traffic.down} {traffic.up} {traffic.water}")
}

test "a quarry's row picks it, and has its new order when the returns come back" {
  tab = open_at(600)
  tab.click("Returns")
  tab.press_in(css(".row-link", text: "Abyssinia"), "tab")
  tab.press("enter")
  expect panels(tab) == ["Australia"] and tab.is_focused(css("#inspector"))
  tab.click("Rest")
  tab.press("escape")
  expect quarry_rows(tab)[4] == "Australia Resting 0" and tab.is_focused(css("#returns"))
}

test "a dismantled line's row goes, and a rebuilt one's is last and picks it by keyboard" {
  set_time_limit(8m)
  tab = open_page(screen: drawn, saved: save_of(at_minute(10)))
  tab.click("Returns")
  others = line_rows(tab)[1..]
  tab.click("Wellington to Pentre")
  tab.click("Dismantle, for £38 back")
  expect line_rows(tab) == others and rate(tab) == ["13.6 loads a minute"]

  tab.press_in("Pentre", "enter")
  tab.click("Build to Wellington, £38")
  tab.click("Returns")
  expect line_rows(tab) == others + ["Wellington to Pentre 0 0 0 0"]
  tab.press_in("Wellington to Pentre", "enter")
  expect panels(tab) == ["Wellington to Pentre"]
}

test "with no lines, the returns say so" {
  var game = at_minute(1)
  dismantle_all(edit game)
  tab = open_page(saved: save_of(game))
  tab.click("Returns")
  expect tab.has_text(css(".lines"), "There are no lines.") and tab.is_visible("In the last minute")
}

test "a long list of lines is in pages" {
  var game = at_minute(60)
  for a in places.named {
    for b in places.named {
      game.build(a, b) catch _ {}
    }
  }

  tab = open_page(saved: save_of(game))
  tab.click("Returns")
  expect line_rows(tab).size == 25
  tab.click("Next page")
  expect line_rows(tab).size == game.railway.lines.size - 25
}

test "on a narrow phone the returns fit, and a row brings its quarry into view for an order" {
  set_time_limit(8m)
  tab = open_page(screen: drawn, saved: save_of(at_minute(10)))
  tab.resize(320, 640)
  tab.reload()
  wait(400ms)
  label = css(".name", showing: "Abyssinia")
  expect tab.bounding_box(label).x > 320.0
  tab.click("Returns")
  panel = tab.bounding_box(css("#returns"))
  expect panel.x >= 0.0 and panel.x + panel.width <= 320.0
  expect panel.y + panel.height <= tab.bounding_box(css(".toolbar")).y
  for target in [css("#returns"), css(".quarries"), css(".lines")] {
    expect not tab.overflows_horizontally(target)
  }

  // The whole row can be pressed, and not just its name.
  tab.focus(css(".row-link", text: "Abyssinia"))
  tab.point_at(css(".quarries tr", showing: "Abyssinia"), 250.0, 10.0)
  tab.pointer_down()
  tab.pointer_up()
  tab.click("Favor")
  shown = tab.bounding_box(label)
  expect shown.x >= 0.0 and shown.x + shown.width <= 320.0
  expect marked_quarries(tab) == ["Abyssinia Favored"]

  tab.click("How it works")
  expect tab.bounding_box(css(".help h2")).y > 0.0
}

test "the keyboard opens and closes the returns, and a new game clears them" {
  tab = open_at(120)
  tab.press_in("Returns", "enter")
  expect tab.is_focused(css("#returns")) and tab.attribute("Returns", "aria-expanded") == "true"
  tab.press("escape")
  expect tab.count(css("#returns")) == 0 and tab.is_focused("Returns")

  tab.press("enter")
  tab.click("New game")
  tab.click("Start again")
  expect tab.count(css("#returns")) == 0 and rate(tab) == ["No returns yet"]
}

// ## Two tabs

const has_gone_on = "The game has gone on elsewhere"

test "a tab that another has overtaken can't be played, and offers to carry on from that save" {
  first = open_page()
  first.click("Pause")
  second = open_page()
  expect second.is_visible(is_back) and not first.is_visible(has_gone_on)
  second.click("Buy a wagon, £8")
  theirs = saved_text(second)
  expect first.is_visible(has_gone_on) and not second.is_visible(has_gone_on)

  for key in ["w", "w", "p", "f", "escape", "escape"] { first.press(key) }
  first.hide()
  first.show()
  wait(20s)
  expect first.is_visible(has_gone_on) and is_paused(first) and figures(first)[2] == "16"
  expect saved_text(first) == theirs

  first.click("Carry on from that save")
  expect figures(first)[2] == "17" and is_paused(first) and not first.is_visible(has_gone_on)

  // Taking over is no change, so the second tab only has to give way at the next one.
  expect not second.is_visible(has_gone_on)
  first.click("Buy a wagon, £8")
  expect second.is_visible(has_gone_on) and saved_game(first).railway.books.fleet == 18
}

test "a tab that never heard of another's save finds it before it plays or saves" {
  theirs = save_of(four_minutes_in())
  tab = open_page()
  tab.store(:local, save_key, theirs, is_heard: false)
  match each(0..5) {
    0 => tab.click("Buy a wagon, £8")
    1 => tab.click("Fast")
    2 => wait(10s)
    3 => {
      tab.hide()
      tab.show()
    }
    else => {
      tab.click("New game")
      tab.click("Start again")
    }
  }

  expect tab.is_visible(has_gone_on) and is_paused(tab) and figures(tab) == opening_figures
  expect saved_text(tab) == theirs
}

test "a running game stops when another tab saves, and its offer can't be dismissed" {
  set_time_limit(8m)
  tab = open_page(screen: drawn)
  tab.store(:local, save_key, save_of(four_minutes_in()))
  stopped = figures(tab)
  for _ in 0..3 { tab.press("escape") }
  wait(15s)
  expect figures(tab) == stopped and tab.is_visible(has_gone_on)

  tab.click("Carry on from that save")
  expect figures(tab)[1] == "{four_minutes_in().shipped()}"
}

test "emptying the browser's storage isn't taken for another tab's game" {
  tab = open_page()
  tab.click("Buy a wagon, £8")
  tab.store(:local, save_key, none)
  tab.click("Buy a wagon, £8")
  expect saved_game(tab).railway.books.fleet == 18
}

type Turn = buy | take_offer | hide | reload
type Turns = List<(Bool, Turn)> where it.size <= 12

test "however two tabs take turns, every wagon that either buys is in the save" (turns: Turns) {
  set_time_limit(120s)
  (first, second) = (open_page(), open_page())
  var fleet = 16
  for (is_first, turn) in turns {
    tab = if is_first { first } else { second }
    is_overtaken = tab.is_visible(has_gone_on)
    match turn {
      :buy => {
        tab.press("w")
        if not is_overtaken { fleet += 1 }
      }
      :take_offer => if is_overtaken { tab.click("Carry on from that save") }
      :hide => {
        tab.hide()
        tab.show()
      }
      :reload => tab.reload()
    }

    expect tab.is_visible(has_gone_on) or figures(tab)[2] == "{fleet}"
    expect fleet == 16 or saved_game(tab).railway.books.fleet == fleet
  }
}
