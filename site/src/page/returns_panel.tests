// The whole page, as it shows the returns.
import test_tabs { BrowserTab, css, wait }
import ../game/places { harbor }
import ../testing/colors { drawn }
import ../testing/games { at_minute, at_second, dismantle_all, play, save_of }
import ../testing/tabs { marked_quarries, open_page, panels }

with test_tabs

const no_returns = "There are no returns until a whole minute has been played."

fn rate(tab: BrowserTab) -> List<Text> { tab.texts(css(".rate p")) }

fn chart_figures(tab: BrowserTab) -> List<Text> {
  tab.click(css(".chart summary"))
  tab.texts(css(".chart li"))
}

test "the returns give no figures until the first minute ends, and play goes on while they're open" {
  set_time_limit(8m)
  tab = open_page(screen: drawn, saved: save_of(at_second(59)))
  tab.click("Returns")
  expect rate(tab) == ["No returns yet"]
    and tab.texts(css("#returns > :not(header)")) == [no_returns]

  tab.click("Play")
  wait(1400ms)
  expect rate(tab) == ["13.0 loads a minute"] and not tab.is_visible(no_returns)
  expect chart_figures(tab) == ["Minute 1: 13"]
}

test "the chart has a bar for each minute, and its figures can be read" {
  tab = open_page(saved: save_of(at_minute(2)))
  tab.click("Returns")
  expect rate(tab) == ["12.0 loads a minute"]
  expect chart_figures(tab) == ["Minute 1: 13", "Minute 2: 11"]
  (first, second) =
    (tab.bounding_box(css(".bars :first-child")), tab.bounding_box(css(".bars :last-child")))
  expect first.x < second.x and (second.height / first.height - 11.0 / 13.0).abs() < 0.02
}

test "after half an hour, the chart drops its oldest minutes" {
  tab = open_page(saved: save_of(at_second(32 * 60 + 59)))
  tab.click("Returns")
  shown = chart_figures(tab)
  expect shown.size == 30 and tab.count(css(".bars span")) == 30
  for (k, minute) in [(0, 3), (29, 32)] {
    expect shown[k]
      == "Minute {minute}: {at_minute(minute).shipped() - at_minute(minute - 1).shipped()}"
  }
}

fn chart_labels(tab: BrowserTab) -> List<Text> { tab.texts(css(".minutes span")) }

test "the chart is labeled with its first and last minutes" {
  set_time_limit(120s)
  (seconds, labels): (Int, List<Text>) = each(
    (60, ["Minute 1"]),
    (600, ["Minute 1", "Minute 10"]),
    (659, ["Minute 1", "Minute 10"]),
    (2400, ["Minute 11", "Minute 40"]),
  )

  tab = open_page(saved: save_of(at_second(seconds)))
  tab.click("Returns")
  expect chart_labels(tab) == labels
}

test "the chart's labels never overlap, and are under its end bars once there's room" {
  set_time_limit(120s)
  minutes = each(2, 20, 40)
  tab = open_page(saved: save_of(at_minute(minutes)))
  tab.resize(320, 640)
  tab.click("Returns")
  (bars, labels) = (tab.bounding_boxes(css(".bars span")), tab.bounding_boxes(css(".minutes span")))
  expect not labels[0].overlaps(labels[1]) and not tab.overflows_horizontally(css("#returns"))
  expect (labels[0].x - bars[0].x).abs() < 1.0
  last = bars[bars.size - 1]
  expect minutes == 2 or (labels[1].x + labels[1].width - last.x - last.width).abs() < 1.0
}

fn quarry_rows(tab: BrowserTab) -> List<Text> { tab.texts(css(".quarries tbody tr")) }

fn line_rows(tab: BrowserTab) -> List<Text> { tab.texts(css(".lines tbody tr")) }

test "the returns list each quarry's order and loads, and the lines from the thirstiest" {
  tab = open_page(saved: save_of(at_second(each(600, 659))))
  tab.click("Returns")
  expect rate(tab) == ["13.6 loads a minute"] and tab.is_visible("In the last 5 minutes")
  expect quarry_rows(tab) == [
    "Matilda Usual 40",
    "Wellington Usual 30",
    "California Usual 0",
    "Abyssinia Usual 0",
    "Australia Usual 0",
  ]
  expect tab.texts(css(".lines th")) == ["Line", "Runs", "Down", "Up", "Water"]
  expect line_rows(tab)[..2]
    == ["Wellington to Pentre 30 31 31 34", "Landing 2/21 to Harbor 36 68 68 0"]
  expect tab.texts(css(".lines .row-link"))[2..]
    == ["Matilda to Landing 2/21", "Pentre to Landing 2/21"]
}

test "each figure of a line is in its own column" {
  var game = at_minute(5)
  game.build(Gallery.matilda.spot, harbor)
  play(edit game, 180)
  tab = open_page(saved: save_of(game))
  tab.click("Returns")
  traffic = game.returns.traffic_on(game.railway.lines[0].route)
  expect Set.of([traffic.runs, traffic.down, traffic.up, traffic.water]).size == 4
  expect line_rows(tab)
    .has("Landing 2/21 to Harbor {traffic.runs} {traffic.down} {traffic.up} {traffic.water}")
}

test "a quarry's row picks it, and has its new order when the returns come back" {
  tab = open_page(saved: save_of(at_minute(10)))
  tab.click("Returns")
  tab.press_in(css(".row-link", text: "Abyssinia"), "tab")
  tab.press("enter")
  expect panels(tab) == ["Australia"] and tab.is_focused(css("#inspector"))
  tab.click("Rest")
  tab.press("escape")
  expect quarry_rows(tab)[4] == "Australia Resting 0" and tab.is_focused(css("#returns"))
}

test "a dismantled line's row goes, and a rebuilt one's is last and picks it by keyboard" {
  set_time_limit(8m)
  tab = open_page(screen: drawn, saved: save_of(at_minute(10)))
  tab.click("Returns")
  others = line_rows(tab)[1..]
  tab.click("Wellington to Pentre")
  tab.click("Dismantle, for £38 back")
  expect line_rows(tab) == others and rate(tab) == ["13.6 loads a minute"]

  tab.press_in("Pentre", "enter")
  tab.click("Build to Wellington, £38")
  tab.click("Returns")
  expect line_rows(tab) == others + ["Wellington to Pentre 0 0 0 0"]
  tab.press_in("Wellington to Pentre", "enter")
  expect panels(tab) == ["Wellington to Pentre"]
}

test "with no lines, the returns say so" {
  var game = at_minute(1)
  dismantle_all(edit game)
  tab = open_page(saved: save_of(game))
  tab.click("Returns")
  expect tab.has_text(css(".lines"), "There are no lines.") and tab.is_visible("In the last minute")
}

test "a long list of lines is in pages" {
  var game = at_minute(60)
  for a in places.named {
    for b in places.named {
      game.build(a, b) catch _ {}
    }
  }

  tab = open_page(saved: save_of(game))
  tab.click("Returns")
  expect line_rows(tab).size == 25
  tab.click("Next page")
  expect line_rows(tab).size == game.railway.lines.size - 25
}

test "on a narrow phone the returns fit, and a row brings its quarry into view for an order" {
  set_time_limit(8m)
  tab = open_page(screen: drawn, saved: save_of(at_minute(10)))
  tab.resize(320, 640)
  tab.reload()
  wait(400ms)
  label = css(".name", showing: "Abyssinia")
  expect tab.bounding_box(label).x > 320.0
  tab.click("Returns")
  panel = tab.bounding_box(css("#returns"))
  expect panel.x >= 0.0 and panel.x + panel.width <= 320.0
  expect panel.y + panel.height <= tab.bounding_box(css(".toolbar")).y
  for target in [css("#returns"), css(".quarries"), css(".lines")] {
    expect not tab.overflows_horizontally(target)
  }

  // The whole row can be pressed, and not just its name.
  tab.focus(css(".row-link", text: "Abyssinia"))
  tab.point_at(css(".quarries tr", showing: "Abyssinia"), 250.0, 10.0)
  tab.pointer_down()
  tab.pointer_up()
  tab.click("Favor")
  shown = tab.bounding_box(label)
  expect shown.x >= 0.0 and shown.x + shown.width <= 320.0
  expect marked_quarries(tab) == ["Abyssinia Favored"]

  tab.click("How it works")
  expect tab.bounding_box(css(".help h2")).y > 0.0
}

test "the keyboard opens and closes the returns, and a new game clears them" {
  tab = open_page(saved: save_of(at_minute(2)))
  tab.press_in("Returns", "enter")
  expect tab.is_focused(css("#returns")) and tab.attribute("Returns", "aria-expanded") == "true"
  tab.press("escape")
  expect tab.count(css("#returns")) == 0 and tab.is_focused("Returns")

  tab.press("enter")
  tab.click("New game")
  tab.click("Start again")
  expect tab.count(css("#returns")) == 0 and rate(tab) == ["No returns yet"]
}
