// The part of the mountain that the window shows, and each way of panning and zooming it.
import page { Rect }
import shading { Vec2 }
import extra/gestures { Motion }
import ../rules/survey { Spot }
import ../scene/lens { Lens, place_of }
import ./framing
import ./landmarks { Cover }

pub var lens = Lens.opening(Window.size())

pub fn resize(width: F64, height: F64) {
  if (width, height) != (@lens.width, @lens.height) { @lens = Lens { ..@lens, width, height } }
}

pub fn follow(motion: Motion) { @lens.follow(motion) }

pub fn zoom_by(scale: F64) {
  follow(Motion { x: @lens.width / 2.0, y: @lens.height / 2.0, scale })
}

// ## Panning to something

// Brings a place that's outside the window to its middle. One that's under a panel is left there.
pub fn center_if_outside(at: Vec2) {
  (x, y) = @lens.to_window(at)
  if 0.0 <= x <= @lens.width and 0.0 <= y <= @lens.height { return }
  @lens = @lens.panned(@lens.width / 2.0 - x, @lens.height / 2.0 - y)
}

// Pans just far enough to show a spot, and the label that `selector` finds, with nothing over them.
// It waits until that's drawn, along with any panel that has just opened.
pub action pan_clear_of_panels(spot: Spot, selector: Text) {
  restart if running

  await next_draw()
  label = page.rect(selector) else return
  (x, y) = @lens.to_window(place_of(spot))
  peg = framing.grown(Rect { x, y, width: 0.0, height: 0.0 }, 4.0)

  // A price slides along to stay in the window, but it belongs right over its spot.
  centered = Rect { ..label, x: x - label.width / 2.0 }
  covers = Cover.all.filter_map(cover => page.rect(".{cover.class}"))
  @lens = framing.showing(@lens, [peg, centered], covers)
}
