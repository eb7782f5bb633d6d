// What's always on the page: the ledger, the toolbar and the GPU. Its other parts are tested in
// page/, and its picture in scene/picture.tests.
import test_tabs { css, wait }
import ./testing/colors { color, drawn, is_green, pixel_of }
import ./testing/games {
  at_minute, build_whole_mountain, buy_wagons_up_to, dismantle_all, play, save_of,
}
import ./testing/tabs { click_at, figures, open_page }

with test_tabs

test "the ledger follows the game, which can be paused" {
  set_time_limit(8m)
  tab = open_page(screen: drawn)
  tab.click("Pause")
  tab.click("Buy a wagon, £8")
  wait(20s)
  expect tab.texts(css(".ledger dl div")) == ["Funds £92", "Shipped 0", "Wagons 17", "Tarn 60%"]

  // The three wagons that start at the landing are the first to reach the ship.
  tab.click("Play")
  wait(15s)
  expect figures(tab) == ["£101", "3", "17", "63%"]
}

test "once every goal is met, the ledger says what's left to try" {
  set_time_limit(8m)
  var game = at_minute(15)
  build_whole_mountain(edit game)
  buy_wagons_up_to(edit game, 45)
  play(edit game, 30 * 60)
  tab = open_page(saved: save_of(game))
  expect figures(tab) == ["£3,098", "979", "45", "92%"]
  expect tab.texts(css(".goal > *"))
    == ["The whole mountain is at work", "Now see how few of the sluices you can leave open."]
}

test "the last of the company's money is kept for lines, and the button says so" {
  set_time_limit(8m)
  tab = open_page(screen: drawn)
  tab.click("Pause")
  for (x, y) in [(425.0, -96.0), (612.0, -240.0), (660.0, -168.0), (912.0, -204.0)] {
    click_at(tab, pixel_of(x, y))
    tab.click(css(".inspector > button"))
  }

  for _ in 0..25 { tab.press("w") }
  expect figures(tab)[..3] == ["£68", "0", "37"]
  expect tab.is_disabled("Keeping £62 for lines")
}

test "the toolbar fits a narrow phone, even with its longest words" {
  var game = Game()
  dismantle_all(edit game)
  for _ in 0..25 { game.buy_wagon() }
  tab = open_page(saved: save_of(game))
  tab.resize(320, 640)
  expect tab.is_disabled("Keeping £62 for lines")
  last = tab.bounding_box("How it works")
  expect last.x + last.width <= 312.0 and tab.bounding_box(css(".toolbar")).height < 50.0
}

test "the game carries on when the GPU is lost and comes back" {
  set_time_limit(8m)
  tab = open_page(screen: drawn)
  tab.click("Buy a wagon, £8")
  tab.lose_gpu(missing_for: 1s)
  tab.set_gpu_drawing(true)
  wait(2600ms)
  expect figures(tab)[2] == "17" and is_green(color(tab, 1450.0, -130.0))
}

test "a browser that has no GPU is told so" {
  expect open_page().is_visible("This page needs a browser that has WebGPU.")
}
