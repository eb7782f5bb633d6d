// The page: it keeps the game running, and draws it on each frame.
import browser
import gpu
import graphics
import extra/zoomable/buttons
import widgets/dialog
import widgets/toasts
import widgets/tooltips
import ./game/dispatcher { Dispatcher }
import ./game/game { Game }
import ./page/clock
import ./page/help
import ./page/inspector
import ./page/keyboard
import ./page/labels
import ./page/new_line
import ./page/office
import ./page/pointer
import ./page/returns_panel
import ./page/saving
import ./page/session
import ./page/touch
import ./page/viewport
import ./rules/railway { Railway }
import ./scene/lens { most_zoom }
import ./scene/scene { Scene }

// The game's claims are about its methods, so no handler may go around those.
claim never uses Railway.advance except [Game.step]
claim never uses Railway.use except [Game.step]
claim never uses Railway.supply except [Game.new, Game.step]
claim never uses Railway.add_wagon except [Game.new, Game.buy_wagon]
claim never uses Railway.send except [Dispatcher.work]

// There's one way to save, which looks for another tab's game first, and one way to start again,
// which asks.
claim never uses Storage.set except [saving.keep]
claim never uses session.start_again except [session.offer_new_game]

// A hidden tab gets no frames, and the game doesn't make up for the gap.
const longest_frame_seconds = 0.25

var screen: HTMLCanvasElement? = none
var has_gpu: Bool? = none

// A browser may take its GPU away, as after a long sleep, and then have none for a while.
task find_gpu {
  loop {
    @has_gpu = await gpu.start()
    if @has_gpu == true {
      await gpu.lost()
      @has_gpu = none
    }

    await sleep(2s)
  }
}

task play {
  run while @has_gpu == true and @screen is some(canvas)

  var scene = Scene(), game_drawn = session.games_opened, last_frame = await Window.next_frame()
  loop {
    now = await Window.next_frame()
    session.let_pass(min((now - last_frame) / 1000.0, longest_frame_seconds))
    last_frame = now
    graphics.resize_to_display(canvas)
    viewport.resize(F64(max(canvas.client_width, 1)), F64(max(canvas.client_height, 1)))
    if game_drawn != session.games_opened { scene.forget_wagons() }
    game_drawn = session.games_opened
    scene.draw(canvas, session.game, viewport.lens, clock.spare_ticks, pointer.marks())
  }
}

view Page() {
  <main class="light" on.mount={touch.watch(element)} on.keydown={help.press(event)}>
    <canvas
      id="mountain"
      role="img"
      aria-label="A slate mountain above a harbor, with wagons on its inclines"
      tabindex="0"
      class.over-ledge={pointer.hovered is not none}
      on.mount={@screen = element}
      on.pointerdown={pointer.press(event)}
      on.pointermove={pointer.move(event)}
      on.pointerup={pointer.lift(event)}
      on.pointercancel={pointer.cancel(event)}
      on.pointerleave={pointer.leave()}
      on.wheel={pointer.turn_wheel(event)}
      on.keydown={keyboard.steer(event)}
      on.blur={new_line.drop()}
    ></canvas>
    if @has_gpu == true { <labels.Labels/> }
    <div class="desk">
      <office.Ledger/>
      <inspector.Inspector/>
      <returns_panel.Panel/>
      if @has_gpu == false {
        <p class="panel" role="alert">"This page needs a browser that has WebGPU."</p>
      }
    </div>
    <office.Toolbar on.help={help.open()}/>
    <buttons.Buttons
      can_zoom_in={viewport.lens.zoom.scale < most_zoom}
      can_zoom_out={viewport.lens.zoom.scale > 1.0}
      on.zoom={viewport.zoom_by(value)}
    />
    <help.Help/>
    <dialog.ConfirmDialog/>
    <office.GoneElsewhere/>
    <toasts.ToastList/>
    <tooltips.Tooltips/>
  </main>
}
