// The whole page, on a touch screen. Positions are pixels from the window's top left.
import test_tabs { BoundingBox, BrowserTab, css, wait }
import ../game/game { Game }
import ../game/places { Gallery, name_of }
import ../scene/lens { Lens, place_of }
import ../testing/tabs {
  Screen, clear_notice, click_at, dot, is_clear, middle, name_box, open_page, open_paused, panels,
  phone, saved_game, slide_finger, span, tap_at,
}

with test_tabs

fn close_panel(tab: BrowserTab) {
  tab.click("Close")
  expect panels(tab) == []
}

// ## One finger

test "on a phone, the first goal's quarries are in view, and a finger can join them" {
  set_time_limit(8m)
  tab = open_page(screen: Screen { width: 390, height: 800, has_touch: true })
  (from, to) = (tab.bounding_box("Matilda"), tab.bounding_box("California"))
  expect from.x > 0.0 and to.x + to.width < 390.0

  slide_finger(tab, (middle(from).0, from.y - 6.0), (middle(to).0, to.y - 6.0))
  expect panels(tab) == ["California to Matilda"]
}

const sluice_switch = "Draw water when stalled"

test "a tap on an incline leaves its sluice open, and the next tap shuts it" {
  set_time_limit(8m)
  tab = open_paused(Screen { width: 1024, height: 640, has_touch: true }, Game())
  tap_at(tab, (290.0, 479.0))
  expect panels(tab) == ["Landing 2/21 to Harbor"] and tab.is_checked(sluice_switch)
  expect not tab.is_focused(sluice_switch)
  tap_at(tab, (290.0, 479.0))
  expect not tab.is_checked(sluice_switch)
}

test "a tap on an incline leaves its sets off" {
  set_time_limit(8m)
  tab = open_paused(Screen { width: 1024, height: 690, has_touch: true }, Game())
  tap_at(tab, (290.0, 504.0))
  expect panels(tab) == ["Landing 2/21 to Harbor"] and not tab.is_checked("Make up sets of three")
}

// The middle of the tramway from Pentre, whose name is 30 feet below its end and 275 along it.
fn tramway_at(tab: BrowserTab) -> (F64, F64) {
  (left, right) = (middle(name_box(tab, "Landing 2/21")), middle(name_box(tab, "Pentre")))
  ((left.0 + right.0) / 2.0, right.1 - (right.0 - left.0) * 30.0 / 275.0)
}

test "a tap on a tramway, where its Dismantle button will be, leaves it standing" {
  set_time_limit(8m)
  tab = open_paused(phone, Game())
  tap_at(tab, tramway_at(tab))
  button = middle(tab.bounding_box("Dismantle, for £22 back"))
  tab.tap("Close")
  for _ in 0..2 { tab.press_in(css("canvas"), "+") }
  (x, y) = tramway_at(tab)
  slide_finger(tab, (200.0, 300.0), (200.0 + button.0 - x, 300.0 + button.1 - y))

  tap_at(tab, button)
  expect saved_game(tab).funds == 100 and saved_game(tab).railway.lines.size == 4
  expect panels(tab) == ["Pentre to Landing 2/21"]
  expect not tab.is_focused("Dismantle, for £22 back")
  tap_at(tab, button)
  expect saved_game(tab).funds == 122
}

test "anywhere along any line, a tap picks what a click does, and changes nothing" {
  set_time_limit(8m)
  (width, height) = each((390, 664), (320, 560), (1024, 640))
  game = Game()
  tab = open_paused(Screen { width, height, has_touch: true }, game)
  opening = Lens.opening((width, height))
  var covered = 0
  for line in game.railway.lines {
    for step in 0..=4 {
      at = opening.to_window(
        place_of(line.route.head).mix(place_of(line.route.foot), F32(step) / 4)
      )
      if not is_clear(tab, dot(at)) { continue }
      click_at(tab, at)
      clicked = panels(tab)
      close_panel(tab)

      tap_at(tab, at)
      expect panels(tab) == clicked and tab.count(css(".inspector:focus-within")) == 0
      expect saved_game(tab) == game
      if not is_clear(tab, dot(at)) { covered += 1 }
      close_panel(tab)
    }
  }

  expect covered >= 3
}

// California has been joined to Matilda, and its incline will call for water in so many ticks.
fn before_stall(ticks: Int) -> Game {
  var game = Game()
  game.build(Gallery.matilda.spot, Gallery.california.spot)
  var later = copy game
  while not later.railway.lines[4].is_stalled() { later.step() }
  while game.tick < later.tick - ticks { game.step() }
  game
}

fn is_water_sent(tab: BrowserTab) -> Bool { saved_game(tab).railway.lines[4].is_sluice_open }

const water_button = (285.0, 326.0)

test "a button that appears under a finger isn't pressed when that lifts" {
  set_time_limit(8m)
  tab = open_paused(phone, before_stall(1))
  tab.tap("Play")
  expect not tab.is_visible("Send water")
  tab.finger_down(css("canvas"), water_button.0, water_button.1)
  wait(200ms)
  tab.finger_up()
  expect tab.is_visible("Send water") and not is_water_sent(tab)
  tap_at(tab, water_button)
  expect is_water_sent(tab)
}

// ## Two fingers

const pentre_ledge = (278.0, 422.0)

// Where a finger lands, and where it lifts.
data Stroke { from: (F64, F64), to: (F64, F64) }

fn pinch(tab: BrowserTab, strokes: [Stroke]) {
  for k, stroke in strokes {
    tab.finger_down(css("main"), stroke.from.0, stroke.from.1, finger: k + 1)
  }

  for k, stroke in strokes {
    tab.finger_move(css("main"), stroke.to.0, stroke.to.1, finger: k + 1)
  }

  for k in 0..strokes.size { tab.finger_up(finger: k + 1) }
}

const from_pentre = Stroke { from: pentre_ledge, to: (228.0, 492.0) }

test "a pinch from a ledge and Send water only zooms, and a tap then sends the water" {
  set_time_limit(8m)
  game = before_stall(0)
  tab = open_paused(phone, game)
  (was, from_button) = (span(tab), Stroke { from: water_button, to: (315.0, 256.0) })
  pinch(tab, each([from_pentre, from_button], [from_button, from_pentre]))
  expect saved_game(tab).funds == game.funds and saved_game(tab) == game and panels(tab) == []

  // The fingers were 96 pixels apart, and end up 251.
  expect 2.55 < span(tab) / was < 2.65
  tab.tap("Send water")
  expect is_water_sent(tab)
}

test "a pinch from a ledge and the company's panel builds nothing" {
  set_time_limit(8m)
  game = before_stall(0)
  tab = open_paused(phone, game)
  pinch(tab, [from_pentre, Stroke { from: (200.0, 190.0), to: (230.0, 120.0) }])
  expect saved_game(tab).funds == game.funds and saved_game(tab) == game and panels(tab) == []
  tab.tap("Send water")
  expect is_water_sent(tab)
}

// A point on each kind of thing that a finger can land on, and whether it's part of the mountain.
fn landing_points(tab: BrowserTab) -> List<((F64, F64), Bool)> {
  pinned = [css(".stalled"), css(".name", showing: "Matilda")]
  fixed = [css(".goal"), css("#returns-button"), css(".buy")]
  [((60.0, 260.0), true)]
    + pinned.map(target => (middle(tab.bounding_box(target)), true))
    + fixed.map(target => (middle(tab.bounding_box(target)), false))
}

test "wherever and whenever a second finger lands, the line is dropped and the game is untouched" {
  set_time_limit(8m)
  game = before_stall(0)
  tab = open_paused(phone, game)
  lands_first = each(true, false)
  for ((x, y), is_on_mountain) in landing_points(tab) {
    was = span(tab)
    if lands_first { tab.finger_down(css("main"), x, y, finger: 2) }
    tab.finger_down(css("main"), pentre_ledge.0, pentre_ledge.1)
    tab.finger_move(css("main"), 330.0, 458.0)
    if not lands_first {
      expect tab.has_text(css(".verdict"), "Incline, £")
      tab.finger_down(css("main"), x, y, finger: 2)
    }

    tab.finger_move(css("main"), 350.0, 494.0)
    expect tab.count(css(".verdict")) == 0 and (span(tab) > was) == is_on_mountain

    // The finger that's left doesn't take up the line again.
    tab.finger_up(finger: 2)
    tab.finger_move(css("main"), 370.0, 494.0)
    tab.finger_up()
    expect saved_game(tab).funds == game.funds and saved_game(tab) == game and panels(tab) == []
    tab.visit("/")
    wait(400ms)
    clear_notice(tab)
  }
}

test "two fingers that tap together press and pick nothing, whichever lifts first" {
  set_time_limit(8m)
  game = before_stall(0)
  tab = open_paused(phone, game)
  points = landing_points(tab).map(point => point.0) + [pentre_ledge]
  for first in points {
    for second in points.filter(point => point != first) {
      for lifts in [[1, 2], [2, 1]] {
        tab.finger_down(css("main"), first.0, first.1)
        tab.finger_down(css("main"), second.0, second.1, finger: 2)
        for finger in lifts { tab.finger_up(finger: finger) }
        expect panels(tab) == [] and saved_game(tab) == game
      }
    }
  }
}

test "a finger whose button vanishes isn't taken for half of the next touch" {
  set_time_limit(8m)
  tab = open_paused(phone, before_stall(0))
  tab.finger_down(css("main"), water_button.0, water_button.1)
  tab.press_in("Send water", "enter")
  tab.finger_move(css("main"), water_button.0, 180.0)
  tab.finger_up()
  slide_finger(tab, from_pentre.from, from_pentre.to)
  expect panels(tab) == ["Pentre to Landing 0/28"]
}

test "a finger that lifts doesn't build the line that the keys are drawing" {
  set_time_limit(8m)
  tab = open_paused(phone, Game())
  tab.finger_down(css("canvas"), 60.0, 260.0)
  tab.press_in("Matilda", "enter")
  tab.press_in("Draw a line with the arrow keys", "enter")
  for _ in 0..8 { tab.press("right") }
  expect tab.texts(css(".verdict")) == ["Tramway, £16"]
  tab.finger_up()
  expect saved_game(tab).funds == 100
}

// ## Names

test "a tap low on Matilda's name, or where her incline runs behind it, picks Matilda" {
  set_time_limit(8m)
  tab = open_paused(phone, Game())
  for at in [(229.0, 373.0), (210.0, 366.0)] {
    tap_at(tab, at)
    expect panels(tab) == ["Matilda"]
    close_panel(tab)
  }

  // The tops of the names are on their ledges.
  (from, to) = (name_box(tab, "Matilda"), name_box(tab, "California"))
  slide_finger(tab, (middle(from).0, from.y + 1.0), (middle(to).0, to.y + 1.0))
  expect panels(tab) == ["California to Matilda"] and saved_game(tab).funds == 100 - 37
}

// These are just inside it.
fn corners(box: BoundingBox) -> List<(F64, F64)> {
  (left, right) = (box.x + 1.0, box.x + box.width - 1.0)
  [box.y + 1.0, box.y + box.height - 1.0].flat_map(y => [(left, y), (right, y)])
}

test "a tap or a click on any corner that shows of any name picks that place" {
  set_time_limit(8m)
  var game = Game()
  game.give_order(:matilda, :favor)
  screen = each(phone, Screen { width: 844, height: 390 })
  tab = open_paused(screen, game)
  var tried = 0
  for name in places.named.map(name_of) {
    for at in corners(name_box(tab, name)).filter(at => is_clear(tab, dot(at))) {
      if screen.has_touch { tap_at(tab, at) } else { click_at(tab, at) }
      expect panels(tab) == [name]
      tab.press("escape")
      tried += 1
    }
  }

  expect tried >= 16 and saved_game(tab) == game
}

test "a landing's name picks it only while that shows" {
  set_time_limit(8m)
  tab = open_paused(phone, Game())
  corner = corners(name_box(tab, "Landing 2/21"))[3]
  tab.focus("Landing 2/21")
  click_at(tab, corner)
  expect panels(tab) == ["Landing 2/21"]
  close_panel(tab)
  click_at(tab, corner)
  expect panels(tab) == []
}
