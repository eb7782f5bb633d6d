// The whole page, as the keyboard draws lines and the view follows it.
import test_tabs { BrowserTab, css }
import ../game/game { Game }
import ../game/places { harbor, name_of }
import ../game/planning
import ../rules/survey { Spot }
import ../testing/colors { drawn, look_after, pixel_of, shows }
import ../testing/tabs {
  Screen, desktop, dot, figures, is_clear, is_inside, middle, name_box, open_page, open_paused,
  panels, point_at, saved_game, span,
}

with test_tabs

// ## Drawing a line

// Steps a line's far end across the grid, whose cells are 25 feet by 72.
fn steer_by(tab: BrowserTab, columns: Int, levels: Int) {
  for _ in 0..columns.abs() {
    tab.press(if columns < 0 { "left" } else { "right" })
  }

  for _ in 0..levels.abs() {
    tab.press(if levels < 0 { "down" } else { "up" })
  }
}

test "the keyboard can pick a landing, and lay a line from it to open ground" {
  set_time_limit(8m)
  tab = open_page(screen: drawn)
  tab.press_in("Landing 2/21", "enter")
  tab.press_in("Draw a line with the arrow keys", "enter")
  expect tab.texts(css(".verdict")) == ["Arrow keys to aim, Enter to build"]
  steer_by(tab, 7, -1)
  expect tab.texts(css(".verdict")) == ["Incline, £33 · friction 6 · rope 102 cwt"]

  tab.press("enter")
  expect panels(tab) == ["Landing 2/21 to Landing 1/28"]
  expect figures(tab)[0] == "£67"
}

test "from each kind of ledge and in each direction, the keyboard is told what the pointer is" {
  set_time_limit(8m)
  tab = open_page(screen: drawn)
  tab.click("Pause")
  for (name, x, y, columns, levels) in [
    ("Harbor", 325.0, -24.0, 12, 0),
    ("Landing 2/21", 525.0, -168.0, 7, 2),
    ("Pentre", 800.0, -168.0, -5, -1),
    ("Australia", 1275.0, -528.0, -11, 1),
    ("Abyssinia", 1400.0, -312.0, 2, -2),
  ] {
    point_at(tab, pixel_of(x, y))
    tab.pointer_down()
    point_at(tab, pixel_of(x + F64(columns * 25), y - F64(levels * 72)))
    by_pointer = tab.texts(css(".verdict"))
    tab.press("escape")
    tab.pointer_up()

    tab.press_in(name, "enter")
    tab.press_in("Draw a line with the arrow keys", "enter")
    steer_by(tab, columns, levels)
    expect tab.texts(css(".verdict")) == by_pointer and by_pointer.size == 1
    tab.press("escape")
  }

  expect figures(tab)[0] == "£100"
}

test "a line that the keys are drawing is only built by Enter, and is dropped with the focus" {
  set_time_limit(8m)
  tab = open_page(screen: drawn)
  tab.click("Pause")
  tab.press_in("Matilda", "enter")
  tab.press_in("Draw a line with the arrow keys", "enter")
  steer_by(tab, 7, 2)
  tab.right_click(css("canvas"))
  look_after(tab, 200ms)
  expect shows(tab, 787.0, -389.0, seen => seen.g > 230 and seen.r < 160)

  tab.press("tab")
  expect tab.count(css(".verdict")) == 0 and figures(tab)[0] == "£100"
}

test "a line that the company can't afford isn't offered, and Enter refuses it" {
  set_time_limit(8m)
  tab = open_page(screen: desktop)
  tab.click("Pause")
  for _ in 0..8 { tab.click("Buy a wagon, £8") }
  tab.press_in("Matilda", "enter")
  expect tab.texts(css(".choices button:enabled")).filter(label => label.starts_with("Build to"))
    == ["Build to Pentre, £32"]

  tab.click("Draw a line with the arrow keys")
  steer_by(tab, 7, 2)
  expect tab.texts(css(".verdict")) == ["The company can't afford it yet"]
  tab.press("enter")
  expect tab.has_text(css(".toasts"), "The company can't afford it yet.")
  expect figures(tab)[0] == "£36"
}

test "along the tramway's level, the label gives each reason for refusing a line" {
  set_time_limit(8m)
  tab = open_page(screen: desktop)
  tab.press_in("Landing 2/21", "enter")
  expect tab.texts(css(".report")) == ["Wagons change lines here."]
  tab.click("Draw a line with the arrow keys")
  for (presses, reason) in [
    (3, "Too short to be worth laying"),
    (7, "Too near another ledge"),
    (1, "There's a line there already"),
    (6, "Too near another ledge"),
    (3, "Something is in the way on this level"),
    (1, "Too long for one line. Break it at a landing"),
  ] {
    for _ in 0..presses {
      tab.press("right")
      expect tab.texts(css(".verdict")) == [reason]
    }
  }
}

// ## The view

// The harbor's name is 30 feet below its ledge, and 475 to the left of Pentre's.
fn point_of(tab: BrowserTab, spot: Spot) -> (F64, F64) {
  (x, y) = middle(name_box(tab, "Harbor"))
  scale = (middle(name_box(tab, "Pentre")).0 - x) / 475.0
  (x + F64((spot.column - harbor.column) * 25) * scale, y - F64(30 + spot.level * 72) * scale)
}

test "zoomed in, a line that the keys draw from the harbor stays in view with its price" {
  set_time_limit(8m)
  tab = open_paused(desktop, Game())
  tab.click("Zoom in")
  zoomed = span(tab)
  tab.press_in(css("canvas"), "tab")
  expect tab.is_focused("Harbor") and is_clear(tab, name_box(tab, "Harbor"))

  tab.press("enter")
  tab.press_in("Draw a line with the arrow keys", "enter")
  for column in 14..=23 {
    tab.press("right")
    expect is_clear(tab, dot(point_of(tab, Spot { column, level: 0 })))
    expect is_clear(tab, tab.bounding_box(css(".verdict")))
  }

  tab.press("enter")
  expect panels(tab) == ["Landing 0/23 to Harbor"] and saved_game(tab).funds == 80
  expect span(tab) == zoomed
}

test "the view doesn't move for a place that already shows" {
  set_time_limit(8m)
  tab = open_paused(desktop, Game())
  for _ in 0..2 {
    was = name_box(tab, "Matilda")
    tab.focus("Matilda")
    expect name_box(tab, "Matilda") == was
    tab.click("Zoom in")
  }
}

test "every place and landing that Tab reaches is clear of the panels, at the same zoom" {
  set_time_limit(8m)
  (width, height) = each((1280, 800), (390, 664))
  tab = open_paused(Screen { width, height }, Game())
  for _ in 0..3 { tab.press_in(css("canvas"), "+") }
  zoomed = span(tab)
  for spot in planning.ledges(Game().railway) {
    tab.press("tab")
    expect is_clear(tab, name_box(tab, name_of(spot))) and is_clear(tab, dot(point_of(tab, spot)))
  }

  expect span(tab) == zoomed
}

test "a place isn't hidden by the panel that Enter opens, nor a line's end by zooming" {
  set_time_limit(8m)
  tab = open_paused(desktop, Game())
  tab.click("Zoom in")
  for _ in 0..3 { tab.press_in(css("canvas"), "right") }
  tab.focus("Matilda")
  was = name_box(tab, "Matilda")
  tab.press("enter")
  expect not is_clear(tab, was) and is_clear(tab, name_box(tab, "Matilda"))

  // Tab passes the other places on its way to the panel.
  tab.focus("Abyssinia")
  tab.press_in("Draw a line with the arrow keys", "enter")
  for key in ["right", "+", "+"] {
    expect is_clear(tab, tab.bounding_box(css(".verdict")))
    tab.press(key)
  }
}

test "all round the grid, a line's end and its price are in the window" {
  set_time_limit(8m)
  (width, height) = each((1280, 800), (390, 664))
  tab = open_paused(Screen { width, height }, Game())
  if width > height { tab.click("Zoom in") }
  zoomed = span(tab)
  tab.press_in("Harbor", "enter")
  tab.press_in("Draw a line with the arrow keys", "enter")
  for (key, presses, end) in [
    ("right", 47, Spot { column: 60, level: 0 }),
    ("up", 8, Spot { column: 60, level: 8 }),
    ("left", 24, Spot { column: 36, level: 8 }),
    ("left", 36, Spot { column: 0, level: 8 }),
    ("down", 8, Spot { column: 0, level: 0 }),
  ] {
    for _ in 0..presses { tab.press(key) }
    for box in [dot(point_of(tab, end)), tab.bounding_box(css(".verdict"))] {
      // The phone's view can't move up or down, and no view can move past the picture's edge.
      can_be_clear = width > height and end.is_on_mountain()
      expect if can_be_clear { is_clear(tab, box) } else { is_inside(tab, box) }
    }
  }

  expect span(tab) == zoomed
}
