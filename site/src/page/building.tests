// The whole page, as lines are laid, watched and dismantled.
import test_tabs { TestColor, becomes_true, css, wait }
import ../testing/colors { drawn, is_gravel, look_after, pixel_of, shows }
import ../testing/tabs { click_at, drag, figures, open_page, panels, point_at }

with test_tabs

test "dragging from one ledge to another shows the price, and letting go builds an incline" {
  set_time_limit(8m)
  tab = open_page(screen: drawn)
  expect tab.texts(css(".name.cut-off")).has("California")
  expect tab.texts(css(".goal h2")) == ["Open California"]
  point_at(tab, pixel_of(700.0, -312.0))
  tab.pointer_down()
  point_at(tab, pixel_of(890.0, -450.0))
  look_after(tab, 200ms)
  expect tab.texts(css(".verdict")) == ["Incline, £37 · friction 4 · rope 98 cwt"]
  expect shows(tab, 787.0, -389.0, seen => seen.g > 230 and seen.r < 160)

  tab.pointer_up()
  look_after(tab, 200ms)
  expect tab.has_text(css(".toasts"), "Open California: done. The directors send £20.")
  tab.click("Close")
  expect tab.texts(css(".goal h2")) == ["Lift a wagon to California"]
  expect figures(tab)[0] == "£83" and shows(tab, 787.0, -389.0, is_gravel)
  expect tab.texts(css(".name:not(.cut-off)"))
    == ["Harbor", "Pentre", "Matilda", "Wellington", "California"]
}

test "a line to open ground ends at a new landing, and one that's too steep is refused" {
  set_time_limit(8m)
  tab = open_page(screen: drawn)
  drag(tab, pixel_of(1025.0, -240.0), pixel_of(1325.0, -240.0))
  drag(tab, pixel_of(1325.0, -240.0), pixel_of(1350.0, -24.0))
  look_after(tab, 200ms)
  expect shows(tab, 1180.0, -244.0, is_gravel) and shows(tab, 1390.0, -244.0, is_gravel)
  expect tab.has_text(css(".toasts"), "Too steep") and figures(tab)[0] == "£75"
}

test "a click on an incline shows its balance, and it can be dismantled" {
  set_time_limit(8m)
  tab = open_page(screen: drawn)
  wait(3s)
  tab.click("Pause")
  expect tab.texts(css(".weights")) == ["▼72 ▲24", "▼48 ▲8", "▼48 ▲16"]
  click_at(tab, pixel_of(912.0, -204.0))
  expect panels(tab) == ["Wellington to Pentre"]
  expect tab.texts(css(".scales p")) == ["Down: 48", "Up: 16 + 8 friction", "Rope: 97 cwt"]
  expect tab.is_checked("Draw water when stalled")
  tab.click("Draw water when stalled")
  expect not tab.is_checked("Draw water when stalled")

  tab.click("Dismantle, for £38 back")
  look_after(tab, 200ms)
  expect figures(tab) == ["£138", "0", "16", "61%"]
  expect tab.count(css(".inspector")) == 0 and not shows(tab, 900.0, -204.0, is_gravel)
}

fn is_ballast(seen: TestColor) -> Bool { seen.b > 220 and seen.r < 100 }

test "an incline built from the keyboard stalls, and water gets it going" {
  set_time_limit(8m)
  tab = open_page(screen: drawn)
  tab.press_in("California", "enter")
  tab.press_in("Build to Matilda, £37", "enter")
  tab.click("Fast")
  expect becomes_true(40s, () => tab.is_visible("Send water"))
  tab.click("Play")
  expect tab.has_text(css(".report"), "needs 13 cwt more at the head. Water would do it.")

  // The tank stands just below the drum house, at (875, -456).
  look_after(tab, 200ms)
  expect not shows(tab, 859.0, -453.0, is_ballast)
  tab.click("Send water")
  look_after(tab, 2s)
  expect shows(tab, 859.0, -453.0, is_ballast) and tab.is_visible("Filling")
  wait(2s)
  expect tab.texts(css(".report")) == ["Lowering water, lifting 1 empty."]
  expect tab.texts(css(".scales p"))[0] == "Down: 0 + 13 water"

  // Halfway through the run, the water is halfway down.
  look_after(tab, 2600ms)
  expect shows(tab, 783.0, -390.0, is_ballast) and not shows(tab, 859.0, -453.0, is_ballast)
}
