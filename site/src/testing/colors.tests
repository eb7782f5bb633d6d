// How tests look at the picture that the GPU draws. Places in the world are in feet.
import test_tabs { BrowserTab, TestColor, css, wait }
import ./tabs { Screen }

// On this screen a pixel is two feet, so the tests can work out for themselves where a thing
// belongs. The top left corner is at (-40, -850).
pub const drawn = Screen { width: 820, height: 500, is_drawn: true }

// Where a place in the world, which is given in feet, is on that screen.
pub fn pixel_of(x: F64, y: F64) -> (F64, F64) { ((x + 40.0) / 2.0, (y + 850.0) / 2.0) }

// Drawing in software is slow, so it's only turned on for the last frame.
pub fn look_after(tab: BrowserTab, time: Duration) {
  wait(time - 200ms)
  tab.set_gpu_drawing(true)
  wait(200ms)
  tab.set_gpu_drawing(false)
}

pub fn color(tab: BrowserTab, x: F64, y: F64) -> TestColor {
  (across, down) = pixel_of(x, y)
  tab.color_at(css("canvas"), across, down)
}

// Whether any pixel within four feet of a place is of some kind.
pub fn shows(tab: BrowserTab, x: F64, y: F64, is_kind: fn(TestColor) -> Bool) -> Bool {
  for k in 0..25 {
    if is_kind(color(tab, x + F64(k % 5 * 2 - 4), y + F64(k / 5 * 2 - 4))) { return true }
  }

  false
}

pub fn is_green(seen: TestColor) -> Bool { seen.g > seen.r and seen.g > seen.b + 15 }

pub fn is_gravel(seen: TestColor) -> Bool {
  seen.r > 150 and (seen.r - seen.g).abs() < 25 and seen.b > 130
}

pub fn is_slate(seen: TestColor) -> Bool { seen.b > seen.g + 20 and (seen.r - seen.g).abs() < 12 }
