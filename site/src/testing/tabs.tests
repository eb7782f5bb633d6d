// How tests open the page, work it and read it back. Positions are in pixels from the window's top
// left corner.
import test_tabs { BoundingBox, BrowserTab, css, open_blank_tab, wait }
import ../game/game { Game }
import ./games { position_in, save_of }

// ## Opening it

// It's written out, since players' saves would be lost if the page's own key changed.
pub const save_key = "quarry-game"

// A window that has a GPU. Drawing in software is slow, so the picture is only drawn for a test
// that asks for it.
pub data Screen { width: Int, height: Int, has_touch: Bool = false, is_drawn: Bool = false }

pub const desktop = Screen { width: 1280, height: 800 }
pub const phone = Screen { width: 390, height: 664, has_touch: true }

// With no screen there's no GPU, so the panels work, but the mountain has no names and no time
// passes on it. That's much the quickest.
pub fn open_page(screen: Screen? = none, saved: Str? = none) -> BrowserTab {
  tab = open_blank_tab()
  if saved is not none { tab.store(:local, save_key, saved) }
  Screen { width, height, has_touch, is_drawn } = screen else {
    tab.visit("/")
    return tab
  }

  tab.add_gpu()
  if has_touch { tab.add_touch_screen() }
  tab.resize(width, height)
  tab.set_frame_rate(5)
  tab.set_gpu_drawing(is_drawn)
  tab.visit("/")

  // The ground is only drawn on the first frame.
  wait(400ms)
  tab.set_gpu_drawing(false)
  tab
}

// The page with a game that stands still, and no notice to say that it's back.
pub fn open_paused(screen: Screen, game: Game) -> BrowserTab {
  tab = open_page(screen: screen, saved: save_of(game))
  clear_notice(tab)
  tab
}

// Play is pressed for no time.
pub fn clear_notice(tab: BrowserTab) {
  for _ in 0..2 { tab.press("p") }
}

// ## The mouse, a finger and the keys

pub fn point_at(tab: BrowserTab, at: (F64, F64)) { tab.point_at(css("main"), at.0, at.1) }

pub fn click_at(tab: BrowserTab, at: (F64, F64)) {
  point_at(tab, at)
  tab.pointer_down()
  tab.pointer_up()
}

pub fn drag(tab: BrowserTab, from: (F64, F64), to: (F64, F64)) {
  point_at(tab, from)
  tab.pointer_down()
  point_at(tab, to)
  tab.pointer_up()
}

pub fn tap_at(tab: BrowserTab, at: (F64, F64)) {
  tab.finger_down(css("main"), at.0, at.1)
  tab.finger_up()
}

pub fn slide_finger(tab: BrowserTab, from: (F64, F64), to: (F64, F64)) {
  tab.finger_down(css("main"), from.0, from.1)
  tab.finger_move(css("main"), to.0, to.1)
  tab.finger_up()
}

// Opens a line's panel with the keyboard.
pub fn pick_line(tab: BrowserTab, from: Str, to: Str) {
  tab.press_in(from, "enter")
  tab.press_in("See the line to {to}", "enter")
}

// ## What it says and saves

// The funds, the loads shipped, the wagons and the tarn.
pub fn figures(tab: BrowserTab) -> List<Text> { tab.texts(css(".ledger dd")) }

pub const opening_figures: List<Text> = ["£100", "0", "16", "60%"]
pub const is_back = "Your saved game is back, and is paused. Press Play to go on."

pub fn is_paused(tab: BrowserTab) -> Bool { tab.attribute("Pause", "aria-pressed") == "true" }

pub fn panels(tab: BrowserTab) -> List<Text> { tab.texts(css(".inspector h2")) }

// The quarries whose names show an order.
pub fn marked_quarries(tab: BrowserTab) -> List<Text> { tab.texts(css(".name:has(.order)")) }

pub fn saved_text(tab: BrowserTab) -> Text {
  tab.stored(:local, save_key) else panic("there's no save")
}

pub fn saved_game(tab: BrowserTab) -> Game { position_in(saved_text(tab)).game }

// ## Where things are

pub fn middle(box: BoundingBox) -> (F64, F64) {
  (box.x + box.width / 2.0, box.y + box.height / 2.0)
}

pub fn dot(at: (F64, F64)) -> BoundingBox {
  BoundingBox { x: at.0 - 1.0, y: at.1 - 1.0, width: 2.0, height: 2.0 }
}

pub fn name_box(tab: BrowserTab, name: Str) -> BoundingBox {
  tab.bounding_box(css(".name, .landing", showing: name))
}

// The pixels from the harbor to Pentre, which grow with the zoom.
pub fn span(tab: BrowserTab) -> F64 {
  (middle(name_box(tab, "Pentre")).0 - middle(name_box(tab, "Harbor")).0).round()
}

pub fn is_inside(tab: BrowserTab, box: BoundingBox) -> Bool {
  window = tab.bounding_box(css("main"))
  0.0 <= box.x <= window.width - box.width and 0.0 <= box.y <= window.height - box.height
}

// Whether something is all inside the window, with no panel or button over it.
pub fn is_clear(tab: BrowserTab, box: BoundingBox) -> Bool {
  is_inside(tab, box)
    and not tab.bounding_boxes(css(".panel, .zoomable-buttons")).any(cover => cover.overlaps(box))
}
