// The whole page, as its view is zoomed and panned.
import test_tabs { BrowserTab, css, wait }
import ../testing/colors { drawn, is_gravel }
import ../testing/tabs { desktop, drag, name_box, open_page, span }

with test_tabs

test "zooming in doubles the picture about its middle, and a drag then pans it" {
  set_time_limit(8m)
  tab = open_page(screen: drawn)
  tab.click("Pause")
  tab.set_gpu_drawing(true)
  tab.click("Zoom in")
  wait(200ms)

  // The tramway's bed at (660, -172) was at pixel (350, 339), and the middle is (410, 250).
  expect is_gravel(tab.color_at(css("canvas"), 290.0, 428.0))
  drag(tab, (700.0, 100.0), (760.0, 40.0))
  wait(200ms)
  expect is_gravel(tab.color_at(css("canvas"), 350.0, 368.0))
  expect not is_gravel(tab.color_at(css("canvas"), 290.0, 428.0))

  // The ground has moved too. The first was hillside before the drag, and the second sky before the
  // zoom.
  expect tab.color_at(css("canvas"), 100.0, 210.0).b > 180
  expect tab.color_at(css("canvas"), 330.0, 60.0).b < 160
}

fn is_zoomed_by(tab: BrowserTab, opening_span: F64, scale: F64) -> Bool {
  (span(tab) / opening_span - scale).abs() < 0.005 * scale
}

test "the buttons zoom in to six times the size and back, and the wheel zooms too" {
  set_time_limit(8m)
  tab = open_page(screen: desktop)
  (opening, matilda) = (span(tab), name_box(tab, "Matilda"))
  expect tab.is_disabled("Zoom out")
  for scale in [2.0, 4.0, 6.0] {
    tab.click("Zoom in")
    expect is_zoomed_by(tab, opening, scale)
  }

  expect tab.is_disabled("Zoom in")
  tab.click("Show all")
  expect name_box(tab, "Matilda") == matilda

  tab.scroll_by(css("canvas"), 0.0, -100.0)
  expect is_zoomed_by(tab, opening, 1.35)
  tab.scroll_by(css("canvas"), 0.0, 100.0)
  expect name_box(tab, "Matilda") == matilda
}
