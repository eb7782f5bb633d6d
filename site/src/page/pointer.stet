// What the pointer does on the mountain. A drag from a ledge draws a line, any other drag pans the
// view, and a pinch or the wheel zooms it. A tap picks out a line or a ledge.
import page
import shading { Vec2 }
import extra/gestures { Pointers }
import ../game/planning
import ../rules/survey { Spot }
import ../scene/highlights
import ../scene/lens { place_of }
import ../scene/shape { Sketch }
import ../scene/track { Track }
import ./desk { Pick }
import ./drafting
import ./landmarks { name_id, place_name }
import ./new_line
import ./session
import ./touch
import ./viewport

pub var hovered: Spot? = none

// Those that are down on the mountain, or on something that's pinned to it.
var pointers = Pointers()

// The place whose name the latest press was on. A landing's is gone by the time that it lifts.
var pressed_name: Spot? = none

pub live is_down = @pointers.count() > 0

fn place_under(event: PointerEvent) -> Vec2 { viewport.lens.to_world(event.x, event.y) }

// A name's size is in pixels, so it has to be measured. Where two overlap, the later is on top.
fn name_under(event: PointerEvent) -> Spot? {
  planning.ledges(session.game.railway).last_where(spot => {
    box = page.rect("#{name_id(spot)}:is(.{place_name}, :focus)") else return false
    0.0 <= event.client_x - box.x <= box.width and 0.0 <= event.client_y - box.y <= box.height
  })
}

// A finger on a pinned button can be half of a pinch, but draws no line from a ledge behind it.
pub fn press_pinned(event: PointerEvent) {
  if event.touch { @pointers.press(event) }
}

pub fn press(event: PointerEvent) {
  if event.button != 0 { return }
  @pointers.press(event)
  @pressed_name = name_under(event)
  ledge = if @pointers.count() == 1 and not touch.has_second_finger {
    drafting.ledge_near(session.game.railway, place_under(event))
  } else {
    none
  }

  if ledge is some(from) { new_line.begin(from) } else { new_line.drop() }
}

pub fn move(event: PointerEvent) {
  @hovered = if event.touch {
    none
  } else {
    drafting.ledge_near(session.game.railway, place_under(event))
  }

  motion = @pointers.move(event) else return
  if new_line.draft is none { viewport.follow(motion) } else { new_line.aim(place_under(event)) }
}

pub fn lift(event: PointerEvent) {
  // A press that began elsewhere, or with another button, mustn't build what the keys are drawing.
  if not @is_down { return }
  is_tap = @pointers.lift(event)
  if is_tap and not touch.has_second_finger { desk.pick(pick_at(place_under(event))) }
  if is_tap { new_line.drop() } else { new_line.build() }
}

// A name comes first, then a line, and then a ledge. A ledge's middle comes before a line, though.
fn pick_at(at: Vec2) -> Pick? {
  if @pressed_name is some(spot) { return :ledge(spot) }
  ledge = drafting.ledge_near(session.game.railway, at)
  is_at_junction = ledge is some(spot) and (at - place_of(spot)).length() < 45
  nearest = session.game.railway.lines
    .map(line => line.route)
    .min_by(route => Track.of(route).distance_to(at))
  reach = 12 + 6 * viewport.lens.feet_per_pixel()
  if not is_at_junction and nearest is some(route) and Track.of(route).distance_to(at) < reach {
    return :line(route)
  }

  ledge.map(spot => Pick.ledge(spot))
}

pub fn cancel(event: PointerEvent) {
  @pointers.cancel(event)
  new_line.drop()
}

pub fn forget_presses() { @pointers = Pointers() }

pub fn leave() { @hovered = none }

pub fn turn_wheel(event: PointerEvent) {
  event.prevent_default()
  viewport.follow(gestures.wheel(event, always_zooms: true))
}

// What to draw over the mountain, to show what's picked and what the pointer is doing.
pub fn marks() -> Sketch {
  var sketch = Sketch {}
  match desk.picked {
    some(:ledge(spot)) => highlights.ledge(edit sketch, spot, highlights.chalk)
    some(:line(route)) => highlights.outline(edit sketch, route)
    none => {}
  }

  if new_line.draft is some(drawn) and drawn.is_begun() {
    drawn.mark(edit sketch, session.game)
  } else if @hovered is some(spot) {
    highlights.ledge(edit sketch, spot, highlights.chalk)
  }

  sketch
}
