// The whole page, as its view follows the keyboard.
import test_tabs { BrowserTab, css }
import ../game/game { Game }
import ../game/places { harbor }
import ../rules/survey { Spot }
import ./touch { dot, is_clear, middle, name_box, open_paused, panels, saved_game, span }

with test_tabs

// The harbor's name is 30 feet below its ledge, and 475 to the left of Pentre's.
fn point_of(tab: BrowserTab, spot: Spot) -> (F64, F64) {
  (x, y) = middle(name_box(tab, "Harbor"))
  scale = (middle(name_box(tab, "Pentre")).0 - x) / 475.0
  (x + F64((spot.column - harbor.column) * 25) * scale, y - F64(30 + spot.level * 72) * scale)
}

test "zoomed in, a line that the keys draw from the harbor stays in view with its price" {
  set_time_limit(8m)
  tab = open_paused(1280, 800, Game(), has_touch: false)
  tab.click("Zoom in")
  zoomed = span(tab)
  tab.press_in(css("canvas"), "tab")
  expect tab.is_focused("Harbor") and is_clear(tab, name_box(tab, "Harbor"))

  tab.press("enter")
  tab.press_in("Draw a line with the arrow keys", "enter")
  for column in 14..=23 {
    tab.press("right")
    expect is_clear(tab, dot(point_of(tab, Spot { column, level: 0 })))
    expect is_clear(tab, tab.bounding_box(css(".verdict")))
  }

  tab.press("enter")
  expect panels(tab) == ["Landing 0/23 to Harbor"] and saved_game(tab).funds == 80
  expect span(tab) == zoomed
}

test "the view doesn't move for a place that already shows" {
  set_time_limit(8m)
  tab = open_paused(1280, 800, Game(), has_touch: false)
  for _ in 0..2 {
    was = name_box(tab, "Matilda")
    tab.focus("Matilda")
    expect name_box(tab, "Matilda") == was
    tab.click("Zoom in")
  }
}
