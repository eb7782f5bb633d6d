// The words that are pinned to the mountain.
import icons { Icon }
import shading { Vec2, vec2 }
import ../game/places { name_of }
import ../game/planning
import ../rules/line { Line }
import ../rules/railway { dregs }
import ../rules/survey { Spot }
import ../scene/lens { place_of }
import ../scene/track { Track }
import ./desk
import ./landmarks { name_id }
import ./moves
import ./new_line
import ./pointer
import ./reports
import ./session
import ./viewport

// These handlers only hear from "Send water". A finger there can pinch, but picks nothing as it
// lifts.
pub view Labels() {
  <div
    class="labels"
    class.distant={viewport.lens.feet_per_pixel() > 2.2}
    on.pointerdown={pointer.press_pinned(event)}
    on.pointermove={if event.touch { pointer.move(event) }}
    on.pointerup={pointer.cancel(event)}
    on.pointercancel={pointer.cancel(event)}
  >
    for spot in planning.ledges(session.game.railway) key name_of(spot) { <Name spot={spot}/> }
    for line in session.game.railway.lines key reports.title_of(line.route) {
      if line.route.gear is :rope(_) { <Tag line={line}/> }
    }
    if new_line.draft is some(draft) and draft.is_begun() {
      verdict = draft.verdict(session.game)
      <Pin at={place_of(draft.to) + vec2(0, -48)}>
        <span class={landmarks.verdict} class.refused={not verdict.is_allowed} role="status">
          {verdict.words}
        </span>
      </Pin>
    } else if new_line.draft is some(draft) and not pointer.is_down {
      <Pin at={place_of(draft.from) + vec2(0, -48)}>
        <span class={landmarks.verdict} role="status">"Arrow keys to aim, Enter to build"</span>
      </Pin>
    }
  </div>
}

// It's a button for the keyboard's sake. The pointer goes through it to the canvas, which
// looks for it there. A landing's only shows while it has the focus.
view Name(spot: Spot) {
  live is_hungry =
    places.hamlet_at(spot) is some(hamlet) and not session.game.village(hamlet).is_fed()
  live order = places.gallery_at(spot).map(gallery => session.game.order_for(gallery))

  fn show() { viewport.pan_clear_of_panels(spot, "#{name_id(spot)}") }

  <Pin at={place_of(spot) + vec2(0, 30)}>
    <button
      id={name_id(spot)}
      class="plain {if places.named.has(spot) { landmarks.place_name } else { "landing" }}"
      class.cut-off={not session.game.is_joined_up(spot)}
      on.focus={show()}
      on.click={
        desk.pick(:ledge(spot))
        show()
      }
    >
      {name_of(spot)}
      if @is_hungry {
        <Icon name={icons.wheat_off} class="hungry" aria-label="No bread"/>
      }
      if @order is some(order) and order is not :usual {
        " " <small class="order {order.name}">{order.state}</small>
      }
    </button>
  </Pin>
}

// An incline shows its weights while it runs, and calls for water when it's stalled.
view Tag(line: Line) {
  live track = Track.of(line.route)

  <Pin at={@track.head.mix(@track.foot, 0.55) + vec2(@track.heading() * -34, 16)}>
    if line.run is some(run) {
      <span class="weights">"▼{run.descending()} ▲{run.rising()}"</span>
    } else if line.is_stalled() and line.is_sluice_open {
      <span class="weights filling">
        if session.game.railway.tarn <= dregs { "Tarn dry" } else { "Filling" }
      </span>
    } else if line.is_stalled() {
      <button class="primary small stalled" on.click={moves.set_sluice(line.route, true)}>
        <Icon name={icons.droplet}/>"Send water"
      </button>
    }
  </Pin>
}

// Centers what's in it on a place in the world.
view Pin(at: Vec2, children: view()) {
  live point = viewport.lens.to_window(at)

  <div class="pin" style.--x="{@point.0}px" style.top="{@point.1}px">children()</div>
}
