import test_tabs { css }
import ../testing/tabs { desktop, open_page }

test "each cover's class finds it, and every panel is one of the covers" with test_tabs {
  set_time_limit(8m)
  tab = open_page(screen: desktop)
  tab.press_in("Matilda", "enter")
  tab.click("Draw a line with the arrow keys")

  // A line that's too short brings up a notice.
  for key in ["right", "enter"] { tab.press(key) }
  for cover in Cover.all { expect tab.count(css(".{cover.class}")) == 1 }
  expect tab.count(css(".panel")) == Cover.all.sum(cover => tab.count(css(".panel.{cover.class}")))
}
