// The whole page, as its view is zoomed and panned.
import test_tabs { css, wait }
import ../testing/colors { drawn, is_gravel }
import ../testing/tabs { drag, open_page }

with test_tabs

test "zooming in doubles the picture about its middle, and a drag then pans it" {
  set_time_limit(8m)
  tab = open_page(screen: drawn)
  tab.click("Pause")
  tab.set_gpu_drawing(true)
  tab.click("Zoom in")
  wait(200ms)

  // The tramway's bed at (660, -172) was at pixel (350, 339), and the middle is (410, 250).
  expect is_gravel(tab.color_at(css("canvas"), 290.0, 428.0))
  drag(tab, (700.0, 100.0), (760.0, 40.0))
  wait(200ms)
  expect is_gravel(tab.color_at(css("canvas"), 350.0, 368.0))
  expect not is_gravel(tab.color_at(css("canvas"), 290.0, 428.0))

  // The ground has moved too. The first was hillside before the drag, and the second sky before the
  // zoom.
  expect tab.color_at(css("canvas"), 100.0, 210.0).b > 180
  expect tab.color_at(css("canvas"), 330.0, 60.0).b < 160
}
