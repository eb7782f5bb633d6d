// The page: it keeps the game running, and draws it on each frame.
import browser
import gpu
import graphics
import ./page/session
import ./scene/lens { Lens }
import ./scene/scene { Scene }

// A hidden tab gets no frames, and the game doesn't make up for the gap.
const longest_frame_seconds = 0.25

var screen: HTMLCanvasElement? = none
var has_gpu: Bool? = none

// A browser may take its GPU away, as after a long sleep, and then have none for a while.
task find_gpu {
  loop {
    @has_gpu = await gpu.start()
    if @has_gpu == true {
      await gpu.lost()
      @has_gpu = none
    }

    await sleep(2s)
  }
}

task play {
  run while @has_gpu == true and @screen is some(canvas)

  var scene = Scene(), last_frame = await Window.next_frame()
  loop {
    now = await Window.next_frame()
    session.let_pass(min((now - last_frame) / 1000.0, longest_frame_seconds))
    last_frame = now
    graphics.resize_to_display(canvas)
    lens = Lens { width: F64(canvas.client_width), height: F64(canvas.client_height) }
    scene.draw(canvas, session.game, lens, session.spare_ticks)
  }
}

view Page() {
  <main>
    <canvas
      role="img"
      aria-label="A slate mountain above a harbor, with wagons on its inclines"
      on.mount={@screen = element}
    ></canvas>
    if @has_gpu == false {
      <p role="alert">"This page needs a browser that has WebGPU."</p>
    }
  </main>
}
