import test_tabs { BrowserTab, css, wait }
import ./game/places { Gallery, harbor }
import ./testing/colors { color, drawn, is_green, pixel_of }
import ./testing/games {
  all_switches, at_minute, at_second, dismantle_all, last_wagon_waiting, play, save_of,
}
import ./testing/tabs {
  Screen, click_at, figures, marked_quarries, open_page, panels, pick_line, saved_game,
}

with test_tabs

test "the ledger follows the game, which can be paused" {
  set_time_limit(8m)
  tab = open_page(screen: drawn)
  tab.click("Pause")
  tab.click("Buy a wagon, £8")
  wait(20s)
  expect tab.texts(css(".ledger dl div")) == ["Funds £92", "Shipped 0", "Wagons 17", "Tarn 60%"]

  // The three wagons that start at the landing are the first to reach the ship.
  tab.click("Play")
  wait(15s)
  expect figures(tab) == ["£101", "3", "17", "63%"]
}

test "the last of the company's money is kept for lines, and the button says so" {
  set_time_limit(8m)
  tab = open_page(screen: drawn)
  tab.click("Pause")
  for (x, y) in [(425.0, -96.0), (612.0, -240.0), (660.0, -168.0), (912.0, -204.0)] {
    click_at(tab, pixel_of(x, y))
    tab.click(css(".inspector > button"))
  }

  for _ in 0..25 { tab.press("w") }
  expect figures(tab)[..3] == ["£68", "0", "37"]
  expect tab.is_disabled("Keeping £62 for lines")
}

test "the toolbar fits a narrow phone, even with its longest words" {
  var game = Game()
  dismantle_all(edit game)
  for _ in 0..25 { game.buy_wagon() }
  tab = open_page(saved: save_of(game))
  tab.resize(320, 640)
  expect tab.is_disabled("Keeping £62 for lines")
  last = tab.bounding_box("How it works")
  expect last.x + last.width <= 312.0 and tab.bounding_box(css(".toolbar")).height < 50.0
}

test "the game carries on when the GPU is lost and comes back" {
  set_time_limit(8m)
  tab = open_page(screen: drawn)
  tab.click("Buy a wagon, £8")
  tab.lose_gpu(missing_for: 1s)
  tab.set_gpu_drawing(true)
  wait(2600ms)
  expect figures(tab)[2] == "17" and is_green(color(tab, 1450.0, -130.0))
}

test "a browser that has no GPU is told so" {
  expect open_page().is_visible("This page needs a browser that has WebGPU.")
}

// ## Orders

fn pressed_order(tab: BrowserTab) -> List<Text> { tab.texts(css(".orders [aria-pressed=true]")) }

test "the keyboard gives a quarry its order, which shows on its label and is saved" {
  set_time_limit(8m)
  tab = open_page(screen: drawn)
  tab.click("Pause")
  tab.press_in("Pentre", "enter")
  expect tab.count(css(".orders")) == 0 and marked_quarries(tab) == []

  tab.press_in("Matilda", "enter")
  expect tab.texts(css(".orders button")) == ["Favor", "Usual", "Rest"]
  expect pressed_order(tab) == ["Usual"]
  tab.press_in("Rest", "enter")
  for quarry in ["California", "Australia"] {
    tab.press_in(quarry, "enter")
    tab.press_in("Favor", "space")
    expect pressed_order(tab) == ["Favor"]
    expect marked_quarries(tab) == ["Matilda Resting", "{quarry} Favored"]
  }

  expect saved_game(tab).order_for(:australia) == :favor and figures(tab)[0] == "£100"
  tab.reload()
  wait(400ms)
  expect marked_quarries(tab) == ["Matilda Resting", "Australia Favored"]
  tab.click("New game")
  tab.click("Start again")
  expect marked_quarries(tab) == []
}

// ## Sets of three

const sets_switch = "Make up sets of three"

test "the keyboard works an incline's switch, which is saved, and is off once it's rebuilt" {
  set_time_limit(8m)
  tab = open_page(screen: drawn)
  tab.click("Pause")
  pick_line(tab, "Pentre", "Landing 2/21")
  expect tab.is_visible("The ponies are at work.") and not tab.is_visible(sets_switch)

  pick_line(tab, "Matilda", "Landing 2/21")
  expect tab.is_visible(sets_switch) and not tab.is_checked(sets_switch)
  tab.press_in("Draw water when stalled", "tab")
  tab.press("space")
  expect tab.is_checked(sets_switch) and figures(tab)[0] == "£100"
  expect all_switches(saved_game(tab)) == [false, true, false, false]
  pick_line(tab, "Harbor", "Landing 2/21")
  expect not tab.is_checked(sets_switch)

  tab.reload()
  wait(400ms)
  pick_line(tab, "Matilda", "Landing 2/21")
  expect tab.is_checked(sets_switch)
  tab.click(css(".inspector > button"))
  tab.press_in("Matilda", "enter")
  tab.click(css(".choices button", showing: "Build to Landing 2/21"))
  expect not tab.is_checked(sets_switch)
}

test "on a narrow phone, the panel tells of a set, and a finger on the switch lets it go" {
  set_time_limit(8m)
  var game = last_wagon_waiting()
  play(edit game, 30)
  tab = open_page(screen: Screen { width: 320, height: 640, has_touch: true }, saved: save_of(game))
  pick_line(tab, "Landing 2/21", "Matilda")
  expect tab.texts(css(".report")) == ["Making up a set: 1 of 3 wagons."]
  expect not tab.overflows_horizontally(css("#inspector"))

  tab.tap(sets_switch)
  shown = tab.bounding_box(css("label", text: sets_switch))
  expect shown.x >= 0.0 and shown.x + shown.width <= 320.0
  expect shown.y + shown.height <= tab.bounding_box(css(".toolbar")).y
  tab.tap("Play")
  wait(400ms)
  expect tab.texts(css(".report")) == ["Lowering 1 slate, with nothing to lift."]
}

// ## The returns

const no_returns = "There are no returns until a whole minute has been played."

fn open_at(seconds: Int) -> BrowserTab { open_page(saved: save_of(at_second(seconds))) }

fn rate(tab: BrowserTab) -> List<Text> { tab.texts(css(".rate p")) }

fn chart_figures(tab: BrowserTab) -> List<Text> {
  tab.click(css(".chart summary"))
  tab.texts(css(".chart li"))
}

test "the returns give no figures until the first minute ends, and play goes on while they're open" {
  set_time_limit(8m)
  tab = open_page(screen: drawn, saved: save_of(at_second(59)))
  tab.click("Returns")
  expect rate(tab) == ["No returns yet"]
    and tab.texts(css("#returns > :not(header)")) == [no_returns]

  tab.click("Play")
  wait(1400ms)
  expect rate(tab) == ["13.0 loads a minute"] and not tab.is_visible(no_returns)
  expect chart_figures(tab) == ["Minute 1: 13"]
}

test "the chart has a bar for each minute, and its figures can be read" {
  tab = open_at(120)
  tab.click("Returns")
  expect rate(tab) == ["12.0 loads a minute"]
  expect chart_figures(tab) == ["Minute 1: 13", "Minute 2: 11"]
  (first, second) =
    (tab.bounding_box(css(".bars :first-child")), tab.bounding_box(css(".bars :last-child")))
  expect first.x < second.x and (second.height / first.height - 11.0 / 13.0).abs() < 0.02
}

test "after half an hour, the chart drops its oldest minutes" {
  tab = open_at(32 * 60 + 59)
  tab.click("Returns")
  shown = chart_figures(tab)
  expect shown.size == 30 and tab.count(css(".bars span")) == 30
  for (k, minute) in [(0, 3), (29, 32)] {
    expect shown[k]
      == "Minute {minute}: {at_minute(minute).shipped() - at_minute(minute - 1).shipped()}"
  }
}

fn chart_labels(tab: BrowserTab) -> List<Text> { tab.texts(css(".minutes span")) }

test "the chart is labeled with its first and last minutes" {
  set_time_limit(120s)
  (seconds, labels): (Int, List<Text>) = each(
    (60, ["Minute 1"]),
    (600, ["Minute 1", "Minute 10"]),
    (659, ["Minute 1", "Minute 10"]),
    (2400, ["Minute 11", "Minute 40"]),
  )

  tab = open_at(seconds)
  tab.click("Returns")
  expect chart_labels(tab) == labels
}

test "the chart's labels never overlap, and are under its end bars once there's room" {
  set_time_limit(120s)
  minutes = each(2, 20, 40)
  tab = open_at(minutes * 60)
  tab.resize(320, 640)
  tab.click("Returns")
  (bars, labels) = (tab.bounding_boxes(css(".bars span")), tab.bounding_boxes(css(".minutes span")))
  expect not labels[0].overlaps(labels[1]) and not tab.overflows_horizontally(css("#returns"))
  expect (labels[0].x - bars[0].x).abs() < 1.0
  last = bars[bars.size - 1]
  expect minutes == 2 or (labels[1].x + labels[1].width - last.x - last.width).abs() < 1.0
}

fn quarry_rows(tab: BrowserTab) -> List<Text> { tab.texts(css(".quarries tbody tr")) }

fn line_rows(tab: BrowserTab) -> List<Text> { tab.texts(css(".lines tbody tr")) }

test "the returns list each quarry's order and loads, and the lines from the thirstiest" {
  tab = open_at(each(600, 659))
  tab.click("Returns")
  expect rate(tab) == ["13.6 loads a minute"] and tab.is_visible("In the last 5 minutes")
  expect quarry_rows(tab) == [
    "Matilda Usual 40",
    "Wellington Usual 30",
    "California Usual 0",
    "Abyssinia Usual 0",
    "Australia Usual 0",
  ]
  expect tab.texts(css(".lines th")) == ["Line", "Runs", "Down", "Up", "Water"]
  expect line_rows(tab)[..2]
    == ["Wellington to Pentre 30 31 31 34", "Landing 2/21 to Harbor 36 68 68 0"]
  expect tab.texts(css(".lines .row-link"))[2..]
    == ["Matilda to Landing 2/21", "Pentre to Landing 2/21"]
}

test "each figure of a line is in its own column" {
  var game = at_minute(5)
  game.build(Gallery.matilda.spot, harbor)
  play(edit game, 180)
  tab = open_page(saved: save_of(game))
  tab.click("Returns")
  traffic = game.returns.traffic_on(game.railway.lines[0].route)
  expect Set.of([traffic.runs, traffic.down, traffic.up, traffic.water]).size == 4
  expect line_rows(tab)
    .has("Landing 2/21 to Harbor {traffic.runs} {traffic.down} {traffic.up} {traffic.water}")
}

test "a quarry's row picks it, and has its new order when the returns come back" {
  tab = open_at(600)
  tab.click("Returns")
  tab.press_in(css(".row-link", text: "Abyssinia"), "tab")
  tab.press("enter")
  expect panels(tab) == ["Australia"] and tab.is_focused(css("#inspector"))
  tab.click("Rest")
  tab.press("escape")
  expect quarry_rows(tab)[4] == "Australia Resting 0" and tab.is_focused(css("#returns"))
}

test "a dismantled line's row goes, and a rebuilt one's is last and picks it by keyboard" {
  set_time_limit(8m)
  tab = open_page(screen: drawn, saved: save_of(at_minute(10)))
  tab.click("Returns")
  others = line_rows(tab)[1..]
  tab.click("Wellington to Pentre")
  tab.click("Dismantle, for £38 back")
  expect line_rows(tab) == others and rate(tab) == ["13.6 loads a minute"]

  tab.press_in("Pentre", "enter")
  tab.click("Build to Wellington, £38")
  tab.click("Returns")
  expect line_rows(tab) == others + ["Wellington to Pentre 0 0 0 0"]
  tab.press_in("Wellington to Pentre", "enter")
  expect panels(tab) == ["Wellington to Pentre"]
}

test "with no lines, the returns say so" {
  var game = at_minute(1)
  dismantle_all(edit game)
  tab = open_page(saved: save_of(game))
  tab.click("Returns")
  expect tab.has_text(css(".lines"), "There are no lines.") and tab.is_visible("In the last minute")
}

test "a long list of lines is in pages" {
  var game = at_minute(60)
  for a in places.named {
    for b in places.named {
      game.build(a, b) catch _ {}
    }
  }

  tab = open_page(saved: save_of(game))
  tab.click("Returns")
  expect line_rows(tab).size == 25
  tab.click("Next page")
  expect line_rows(tab).size == game.railway.lines.size - 25
}

test "on a narrow phone the returns fit, and a row brings its quarry into view for an order" {
  set_time_limit(8m)
  tab = open_page(screen: drawn, saved: save_of(at_minute(10)))
  tab.resize(320, 640)
  tab.reload()
  wait(400ms)
  label = css(".name", showing: "Abyssinia")
  expect tab.bounding_box(label).x > 320.0
  tab.click("Returns")
  panel = tab.bounding_box(css("#returns"))
  expect panel.x >= 0.0 and panel.x + panel.width <= 320.0
  expect panel.y + panel.height <= tab.bounding_box(css(".toolbar")).y
  for target in [css("#returns"), css(".quarries"), css(".lines")] {
    expect not tab.overflows_horizontally(target)
  }

  // The whole row can be pressed, and not just its name.
  tab.focus(css(".row-link", text: "Abyssinia"))
  tab.point_at(css(".quarries tr", showing: "Abyssinia"), 250.0, 10.0)
  tab.pointer_down()
  tab.pointer_up()
  tab.click("Favor")
  shown = tab.bounding_box(label)
  expect shown.x >= 0.0 and shown.x + shown.width <= 320.0
  expect marked_quarries(tab) == ["Abyssinia Favored"]

  tab.click("How it works")
  expect tab.bounding_box(css(".help h2")).y > 0.0
}

test "the keyboard opens and closes the returns, and a new game clears them" {
  tab = open_at(120)
  tab.press_in("Returns", "enter")
  expect tab.is_focused(css("#returns")) and tab.attribute("Returns", "aria-expanded") == "true"
  tab.press("escape")
  expect tab.count(css("#returns")) == 0 and tab.is_focused("Returns")

  tab.press("enter")
  tab.click("New game")
  tab.click("Start again")
  expect tab.count(css("#returns")) == 0 and rate(tab) == ["No returns yet"]
}
