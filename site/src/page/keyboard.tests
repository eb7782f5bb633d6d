// The whole page, as its view follows the keyboard.
import test_tabs { BrowserTab, css }
import ../game/game { Game }
import ../game/places { harbor, name_of }
import ../game/planning
import ../rules/survey { Spot }
import ../testing/tabs {
  Screen, desktop, dot, is_clear, is_inside, middle, name_box, open_paused, panels, saved_game,
  span,
}

with test_tabs

// The harbor's name is 30 feet below its ledge, and 475 to the left of Pentre's.
fn point_of(tab: BrowserTab, spot: Spot) -> (F64, F64) {
  (x, y) = middle(name_box(tab, "Harbor"))
  scale = (middle(name_box(tab, "Pentre")).0 - x) / 475.0
  (x + F64((spot.column - harbor.column) * 25) * scale, y - F64(30 + spot.level * 72) * scale)
}

test "zoomed in, a line that the keys draw from the harbor stays in view with its price" {
  set_time_limit(8m)
  tab = open_paused(desktop, Game())
  tab.click("Zoom in")
  zoomed = span(tab)
  tab.press_in(css("canvas"), "tab")
  expect tab.is_focused("Harbor") and is_clear(tab, name_box(tab, "Harbor"))

  tab.press("enter")
  tab.press_in("Draw a line with the arrow keys", "enter")
  for column in 14..=23 {
    tab.press("right")
    expect is_clear(tab, dot(point_of(tab, Spot { column, level: 0 })))
    expect is_clear(tab, tab.bounding_box(css(".verdict")))
  }

  tab.press("enter")
  expect panels(tab) == ["Landing 0/23 to Harbor"] and saved_game(tab).funds == 80
  expect span(tab) == zoomed
}

test "the view doesn't move for a place that already shows" {
  set_time_limit(8m)
  tab = open_paused(desktop, Game())
  for _ in 0..2 {
    was = name_box(tab, "Matilda")
    tab.focus("Matilda")
    expect name_box(tab, "Matilda") == was
    tab.click("Zoom in")
  }
}

test "every place and landing that Tab reaches is clear of the panels, at the same zoom" {
  set_time_limit(8m)
  (width, height) = each((1280, 800), (390, 664))
  tab = open_paused(Screen { width, height }, Game())
  for _ in 0..3 { tab.press_in(css("canvas"), "+") }
  zoomed = span(tab)
  for spot in planning.ledges(Game().railway) {
    tab.press("tab")
    expect is_clear(tab, name_box(tab, name_of(spot))) and is_clear(tab, dot(point_of(tab, spot)))
  }

  expect span(tab) == zoomed
}

test "a place isn't hidden by the panel that Enter opens, nor a line's end by zooming" {
  set_time_limit(8m)
  tab = open_paused(desktop, Game())
  tab.click("Zoom in")
  for _ in 0..3 { tab.press_in(css("canvas"), "right") }
  tab.focus("Matilda")
  was = name_box(tab, "Matilda")
  tab.press("enter")
  expect not is_clear(tab, was) and is_clear(tab, name_box(tab, "Matilda"))

  // Tab passes the other places on its way to the panel.
  tab.focus("Abyssinia")
  tab.press_in("Draw a line with the arrow keys", "enter")
  for key in ["right", "+", "+"] {
    expect is_clear(tab, tab.bounding_box(css(".verdict")))
    tab.press(key)
  }
}

test "all round the grid, a line's end and its price are in the window" {
  set_time_limit(8m)
  (width, height) = each((1280, 800), (390, 664))
  tab = open_paused(Screen { width, height }, Game())
  if width > height { tab.click("Zoom in") }
  zoomed = span(tab)
  tab.press_in("Harbor", "enter")
  tab.press_in("Draw a line with the arrow keys", "enter")
  for (key, presses, end) in [
    ("right", 47, Spot { column: 60, level: 0 }),
    ("up", 8, Spot { column: 60, level: 8 }),
    ("left", 24, Spot { column: 36, level: 8 }),
    ("left", 36, Spot { column: 0, level: 8 }),
    ("down", 8, Spot { column: 0, level: 0 }),
  ] {
    for _ in 0..presses { tab.press(key) }
    for box in [dot(point_of(tab, end)), tab.bounding_box(css(".verdict"))] {
      // The phone's view can't move up or down, and no view can move past the picture's edge.
      can_be_clear = width > height and end.is_on_mountain()
      expect if can_be_clear { is_clear(tab, box) } else { is_inside(tab, box) }
    }
  }

  expect span(tab) == zoomed
}
