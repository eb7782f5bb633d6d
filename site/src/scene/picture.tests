// The picture that the page draws, and whether each thing is where it belongs.
import test_tabs { BrowserTab, TestColor, css, wait }
import ../testing/colors { color, drawn, is_gravel, is_green, is_slate, look_after, shows }
import ../testing/tabs { open_page }

with test_tabs

// Looks after a long stretch of the game's time, which is run at four times the speed.
fn skip(tab: BrowserTab, time: Duration) {
  tab.click("Fast")
  look_after(tab, time / 4)
  tab.click("Play")
}

fn is_blue(seen: TestColor) -> Bool { seen.b > seen.r + 40 and seen.b > seen.g }

fn brightness(seen: TestColor) -> Int { (seen.r + seen.g + seen.b) / 3 }

test "a green mountain stands between the sky and the sea, and night falls on it" {
  set_time_limit(8m)
  tab = open_page(screen: drawn)
  look_after(tab, 1s)
  expect is_blue(color(tab, 600.0, -800.0)) and is_blue(color(tab, 100.0, 140.0))
  by_day = color(tab, 1450.0, -130.0)
  expect is_green(by_day)

  skip(tab, 200s)
  expect 15 < brightness(color(tab, 1450.0, -130.0)) < brightness(by_day) * 3 / 4
}

test "the first lines and their ledges are where they were surveyed" {
  set_time_limit(8m)
  tab = open_page(screen: drawn)
  look_after(tab, 200ms)

  // These are between the two roads of the harbor's incline, the tramway and Nant Isaf's ledge.
  expect is_gravel(color(tab, 425.0, -100.0)) and is_gravel(color(tab, 660.0, -172.0))
  expect is_gravel(color(tab, 1150.0, -100.0)) and is_green(color(tab, 530.0, -125.0))
}

fn is_wagon(seen: TestColor) -> Bool { seen.r > 150 and seen.g < 95 and seen.b < 80 }

fn is_bread(seen: TestColor) -> Bool { seen.r > 225 and seen.g > 165 and seen.b < 130 }

fn is_timber(seen: TestColor) -> Bool { 160 < seen.r < 205 and 100 < seen.g < 135 and seen.b < 80 }

fn is_pony(seen: TestColor) -> Bool {
  seen.r < 115 and seen.r > seen.g + 15 and seen.g > seen.b + 10
}

test "slate goes down an incline as empties go up it, and supplies wait at the foot" {
  set_time_limit(8m)
  tab = open_page(screen: drawn)

  // The harbor's incline runs from (525, -168) down to (325, -24).
  look_after(tab, 1600ms)
  expect shows(tab, 470.0, -143.0, is_slate) and not shows(tab, 362.0, -67.0, is_slate)
  expect not shows(tab, 470.0, -143.0, is_bread)

  look_after(tab, 3200ms)
  expect shows(tab, 362.0, -67.0, is_slate) and not shows(tab, 470.0, -143.0, is_slate)
  expect shows(tab, 440.0, -123.0, is_wagon)
  expect shows(tab, 305.0, -39.0, is_bread) and shows(tab, 282.0, -38.0, is_timber)
}

test "a pony draws wagons along the tramway" {
  set_time_limit(8m)
  tab = open_page(screen: drawn)
  expect not shows(tab, 690.0, -188.0, is_pony)

  // Halfway through its nine seconds, it's a wagon's length past the middle.
  look_after(tab, 4400ms)
  expect shows(tab, 690.0, -188.0, is_pony) and shows(tab, 667.0, -184.0, is_wagon)
}

fn is_lit_window(seen: TestColor) -> Bool { seen.r > 240 and seen.g > 200 and seen.b < 190 }

test "quarries stack their slate, and only a village that's fed grows and is lit at night" {
  set_time_limit(8m)
  tab = open_page(screen: drawn)

  // California's stack has a second row once it's over three loads.
  look_after(tab, 1s)
  expect shows(tab, 799.0, -482.0, is_slate) and not shows(tab, 837.0, -487.0, is_slate)
  expect is_green(color(tab, 768.0, -216.0))
  skip(tab, 69s)
  expect shows(tab, 837.0, -487.0, is_slate)

  // These are windows in Pentre's first and third houses, and in Fachwen's first.
  skip(tab, 130s)
  expect shows(tab, 743.0, -188.0, is_lit_window) and shows(tab, 761.0, -216.0, is_lit_window)
  expect not shows(tab, 1093.0, -404.0, is_lit_window)

  // A lamp warms the wall of Matilda's drum house, while Fachwen's is blue with the night.
  (lit, unlit) = (color(tab, 691.0, -335.0), color(tab, 1150.0, -410.0))
  expect lit.r > lit.b and unlit.r < unlit.b - 15
}

fn is_hull_stripe(seen: TestColor) -> Bool { seen.r > 190 and seen.g > 140 and seen.b < 110 }

test "the ship lies at the quay and then sails, and the rain fills the tarn" {
  set_time_limit(8m)
  tab = open_page(screen: drawn)
  look_after(tab, 1s)
  expect shows(tab, 58.0, -16.0, is_hull_stripe)
  expect shows(tab, 404.0, -40.0, is_timber) and shows(tab, 450.0, -40.0, is_bread)
  expect is_blue(color(tab, 1139.0, -652.0)) and not is_blue(color(tab, 1139.0, -673.0))

  skip(tab, 44s)
  expect not shows(tab, 58.0, -14.0, is_hull_stripe)
  skip(tab, 70s)
  expect is_blue(color(tab, 1139.0, -673.0))
}

fn is_fleece(seen: TestColor) -> Bool { seen.r > 215 and seen.g > 205 and seen.b > 180 }

fn is_fir(seen: TestColor) -> Bool { seen.r < 80 and seen.g > seen.r + 15 and seen.b > seen.r }

// How many pixels of some kind there are along a level stretch of 120 feet.
fn count_along(tab: BrowserTab, x: F64, y: F64, is_kind: fn(TestColor) -> Bool) -> Int {
  List.filled_by(60, k => x + F64(k) * 2.0).count(along => is_kind(color(tab, along, y)))
}

fn rows(top: F64) -> List<F64> { List.filled_by(16, k => top + F64(k) * 2.0) }

test "there are sheep, firs and gulls, and a shower turns the sky gray and streaks the hill" {
  set_time_limit(8m)
  tab = open_page(screen: drawn)
  look_after(tab, 1s)
  expect shows(tab, 924.0, -123.0, is_fleece) and not shows(tab, 950.0, -123.0, is_fleece)
  expect count_along(tab, 460.0, -222.0, is_fir) >= 6
  expect count_along(tab, 300.0, -820.0, seen => seen.b > seen.r + 70) > 50
  expect rows(-200.0).sum(y => count_along(tab, 30.0, y, seen => brightness(seen) < 185)) > 0
  expect rows(-140.0).sum(y => count_along(tab, 1480.0, y, seen => seen.b > 125)) == 0

  skip(tab, 80s)
  expect rows(-140.0).sum(y => count_along(tab, 1480.0, y, seen => seen.b > 125)) > 0
  expect count_along(tab, 300.0, -820.0, seen => seen.b > seen.r + 70) == 0
}

fn is_rock(seen: TestColor) -> Bool {
  seen.r < 150 and (seen.r - seen.g).abs() < 8 and seen.b >= seen.g
}

test "the quarries are cut in rock above their tips, and the sea mirrors the land" {
  set_time_limit(8m)
  tab = open_page(screen: drawn)
  look_after(tab, 200ms)
  expect count_along(tab, 1340.0, -380.0, is_rock) > 50
    and count_along(tab, 1340.0, -282.0, is_rock) > 50
  expect count_along(tab, 1340.0, -220.0, is_rock) == 0

  // The stream passes here.
  expect shows(tab, 1275.0, -200.0, seen => seen.b > 170)
  greenish = count_along(tab, 1400.0, 40.0, seen => seen.g >= seen.b - 3)
  expect greenish > count_along(tab, -30.0, 130.0, seen => seen.g >= seen.b - 3) + 30
}

// At four times the size a pixel is half a foot, and the top left corner is at (575, -475).
fn close_up(tab: BrowserTab, x: F64, y: F64) -> TestColor {
  tab.color_at(css("canvas"), (x - 575.0) * 2.0, (y + 475.0) * 2.0)
}

test "close up, a rope runs down from Matilda's drum, and a rockman works above it" {
  set_time_limit(8m)
  tab = open_page(screen: drawn)
  wait(4600ms)
  tab.set_gpu_drawing(true)
  tab.click("Zoom in")
  tab.click("Zoom in")
  wait(200ms)
  expect List.filled_by(8, k => -287.0 + F64(k) * 0.5).any(y => is_timber(close_up(tab, 660.0, y)))
  expect close_up(tab, 704.0, -344.2).r > 220 and brightness(close_up(tab, 704.0, -347.0)) < 60
  expect is_fleece(close_up(tab, 752.0, -352.0))
}
