// The whole page, on a touch screen. Positions are pixels from the window's top left.
import test_tabs { BoundingBox, BrowserTab, css, open_blank_tab, wait }
import ../game/game { Game }
import ../game/save { Position }
import ./keeping

with test_tabs

// The game comes from a save, so it's paused. Play is pressed for no time, to clear the notice.
pub fn open_paused(width: Int, height: Int, game: Game, has_touch: Bool = true) -> BrowserTab {
  tab = open_blank_tab()
  tab.store(:local, keeping.key, save.write(Position { game }))
  tab.add_gpu()
  if has_touch { tab.add_touch_screen() }
  tab.resize(width, height)
  tab.set_frame_rate(5)
  tab.visit("/")
  tab.set_gpu_drawing(false)
  wait(400ms)
  for _ in 0..2 { tab.press("p") }
  tab
}

pub fn saved_game(tab: BrowserTab) -> Game {
  save.read(tab.stored(:local, keeping.key) else "")?.game else panic("there's no save")
}

pub fn panels(tab: BrowserTab) -> List<Text> { tab.texts(css(".inspector h2")) }

pub fn middle(box: BoundingBox) -> (F64, F64) {
  (box.x + box.width / 2.0, box.y + box.height / 2.0)
}

fn tap_at(tab: BrowserTab, at: (F64, F64)) {
  tab.finger_down(css("main"), at.0, at.1)
  tab.finger_up()
}

fn slide(tab: BrowserTab, from: (F64, F64), to: (F64, F64)) {
  tab.finger_down(css("main"), from.0, from.1)
  tab.finger_move(css("main"), to.0, to.1)
  tab.finger_up()
}

// ## Taps

const sluice_switch = "Draw water when stalled"

test "a tap on an incline leaves its sluice open, and the next tap shuts it" {
  set_time_limit(8m)
  tab = open_paused(1024, 640, Game())
  tap_at(tab, (290.0, 479.0))
  expect panels(tab) == ["Landing 2/21 to Harbor"] and tab.is_checked(sluice_switch)
  expect not tab.is_focused(sluice_switch)
  tap_at(tab, (290.0, 479.0))
  expect not tab.is_checked(sluice_switch)
}

test "a tap on an incline leaves its sets off" {
  set_time_limit(8m)
  tab = open_paused(1024, 690, Game())
  tap_at(tab, (290.0, 504.0))
  expect panels(tab) == ["Landing 2/21 to Harbor"] and not tab.is_checked("Make up sets of three")
}

// The middle of the tramway from Pentre, whose name is 30 feet below its end and 275 along it.
fn tramway_at(tab: BrowserTab) -> (F64, F64) {
  (left, right) = (
    middle(tab.bounding_box(css(".landing"))),
    middle(tab.bounding_box(css(".name", showing: "Pentre"))),
  )
  ((left.0 + right.0) / 2.0, right.1 - (right.0 - left.0) * 30.0 / 275.0)
}

test "a tap on a tramway, where its Dismantle button will be, leaves it standing" {
  set_time_limit(8m)
  tab = open_paused(390, 664, Game())
  tap_at(tab, tramway_at(tab))
  button = middle(tab.bounding_box("Dismantle, for £22 back"))
  tab.tap("Close")
  for _ in 0..2 { tab.press_in(css("canvas"), "+") }
  (x, y) = tramway_at(tab)
  slide(tab, (200.0, 300.0), (200.0 + button.0 - x, 300.0 + button.1 - y))

  tap_at(tab, button)
  expect saved_game(tab).funds == 100 and saved_game(tab).railway.lines.size == 4
  expect panels(tab) == ["Pentre to Landing 2/21"]
  expect not tab.is_focused("Dismantle, for £22 back")
}
