// What the pointer does on the mountain. A drag from a ledge draws a line, any other drag pans the
// view, and a pinch or the wheel zooms it. A tap picks out a line or a ledge. The arrow keys
// pan too, or move the end of a line that's being drawn, which the view then follows.
import page
import shading { Vec2 }
import extra/gestures { Pointers }
import ../game/planning
import ../rules/survey { Spot }
import ../scene/highlights
import ../scene/lens { place_of }
import ../scene/shape { Sketch }
import ../scene/track { Track }
import ./drafting { Draft }
import ./session { Pick }
import ./viewport

pub var draft: Draft? = none
pub var hovered: Spot? = none

// Those that are down on the mountain, or on something that's pinned to it.
var pointers = Pointers()

// Whether a second finger has landed anywhere on the page, since this touch began.
pub var has_second_finger = false

// The place whose name the latest press was on. A landing's is gone by the time that it lifts.
var pressed_name: Spot? = none

pub live is_down = @pointers.count() > 0

fn place_under(event: PointerEvent) -> Vec2 { viewport.lens.to_world(event.x, event.y) }

pub fn name_id(spot: Spot) -> HtmlName { "name-{spot.level}-{spot.column}" }

// A name's size is in pixels, so it has to be measured. Where two overlap, the later is on top.
fn name_under(event: PointerEvent) -> Spot? {
  planning.ledges(session.game.railway).last_where(spot => {
    box = page.rect("#{name_id(spot)}:is(.name, :focus)") else return false
    0.0 <= event.client_x - box.x <= box.width and 0.0 <= event.client_y - box.y <= box.height
  })
}

// Call this first for every pointer that goes down, wherever on the page it is.
pub fn land(is_second_finger: Bool) {
  @has_second_finger = is_second_finger
  if is_second_finger { drop_draft() }
}

// A finger on a pinned button can be half of a pinch, but draws no line from a ledge behind it.
pub fn press_pinned(event: PointerEvent) {
  if event.touch { @pointers.press(event) }
}

pub fn press(event: PointerEvent) {
  if event.button != 0 { return }
  @pointers.press(event)
  @pressed_name = name_under(event)
  ledge = if @pointers.count() == 1 and not @has_second_finger {
    drafting.ledge_near(session.game.railway, place_under(event))
  } else {
    none
  }

  @draft = ledge.map(from => Draft(session.game, from))
}

pub fn move(event: PointerEvent) {
  @hovered = if event.touch {
    none
  } else {
    drafting.ledge_near(session.game.railway, place_under(event))
  }

  motion = @pointers.move(event) else return
  at = place_under(event)
  if edit @draft is some(drawn) {
    drawn.aim(session.game.railway, at)
  } else {
    viewport.follow(motion)
  }
}

pub fn lift(event: PointerEvent) {
  // A press that began elsewhere, or with another button, mustn't build what the keys are drawing.
  if not @is_down { return }
  is_tap = @pointers.lift(event)
  if is_tap and not @has_second_finger { session.pick(pick_at(place_under(event))) }
  if is_tap { drop_draft() } else { build_draft() }
}

fn build_draft() {
  if @draft.take() is some(drawn) and drawn.is_begun() { session.build(drawn.from, drawn.to) }
}

// A name comes first, then a line, and then a ledge. A ledge's middle comes before a line, though.
fn pick_at(at: Vec2) -> Pick? {
  if @pressed_name is some(spot) { return :ledge(spot) }
  ledge = drafting.ledge_near(session.game.railway, at)
  is_at_junction = ledge is some(spot) and (at - place_of(spot)).length() < 45
  nearest = session.game.railway.lines
    .map(line => line.route)
    .min_by(route => Track.of(route).distance_to(at))
  reach = 12 + 6 * viewport.lens.feet_per_pixel()
  if not is_at_junction and nearest is some(route) and Track.of(route).distance_to(at) < reach {
    return :line(route)
  }

  ledge.map(spot => Pick.ledge(spot))
}

pub fn cancel(event: PointerEvent) {
  @pointers.cancel(event)
  @draft = none
}

pub fn drop_draft() { @draft = none }

pub fn leave() { @hovered = none }

// What to draw over the mountain, to show what's picked and what the pointer is doing.
pub fn marks() -> Sketch {
  var sketch = Sketch {}
  match session.picked {
    some(:ledge(spot)) => highlights.ledge(edit sketch, spot, highlights.chalk)
    some(:line(route)) => highlights.outline(edit sketch, route)
    none => {}
  }

  if @draft is some(drawn) and drawn.is_begun() {
    drawn.mark(edit sketch, session.game)
  } else if @hovered is some(spot) {
    highlights.ledge(edit sketch, spot, highlights.chalk)
  }

  sketch
}

pub fn turn_wheel(event: PointerEvent) {
  event.prevent_default()
  viewport.follow(gestures.wheel(event, always_zooms: true))
}

// A pointer that's still down is forgotten, so that lifting it doesn't build this line.
pub fn draw_by_keys(from: Spot) {
  @pointers = Pointers()
  @draft = Draft(session.game, from)
  Window.focus("mountain")
  viewport.pan_clear_of_panels(from, ".verdict")
}

table nudge_for(key: Str) -> (Int, Int)? {
  "ArrowLeft"  => (-1, 0)
  "ArrowRight" => (1, 0)
  "ArrowUp"    => (0, 1)
  "ArrowDown"  => (0, -1)
  else         => none
}

pub fn steer(event: KeyEvent) {
  if edit @draft is some(drawn) and nudge_for(event.key) is some((columns, levels)) {
    drawn.nudge(columns, levels)
  } else if event.key == "Enter" and not event.repeat {
    build_draft()
  } else if gestures.key(event, viewport.lens.width, viewport.lens.height) is some(motion) {
    viewport.follow(motion)
  } else {
    return
  }

  if @draft is some(drawn) { viewport.pan_clear_of_panels(drawn.to, ".verdict") }
}
