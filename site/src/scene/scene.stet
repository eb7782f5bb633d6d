// Draws the game. Nothing here changes it.
import browser
import gpu
import graphics as g
import shading { Camera2d, Rgb, Vec2, black, transparent }
import ../game/game { Game }
import ../game/planning
import ./lens { Lens, place_of }
import ./mountain
import ./sea
import ./shape { Sketch }
import ./sky { Sky }
import ./track { Track }
import ./works

// The ground is slow to draw and never changes, so its picture is kept until the camera moves.
data Ground { picture: g.Texture, camera: Camera2d }

pub type Scene { ground: Ground? = none }

pub fn Scene.new() -> Scene { Scene {} }

fn Scene.ground_picture(edit self, frame: g.Frame, camera: Camera2d, sky: Sky) -> g.Texture {
  fits = @ground?.picture.width == frame.width and @ground?.picture.height == frame.height
  if not fits { @ground = none }
  picture = @ground?.picture else g.create_writable_texture(frame.width, frame.height)
  if @ground?.camera == camera { return picture }

  picture.redraw(transparent, (edit pass) => {
    pass.camera = camera
    pass.fill_with_alpha(:replace, pixel => mountain.ground(pixel.position_2d(), sky))
  })

  @ground = Ground { picture, camera }
  picture
}

// `time` is the game's, in seconds, and may fall between two of its steps.
pub fn Scene.draw(edit self, canvas: HTMLCanvasElement, game: Game, lens: Lens, time: F32) {
  var frame = g.Frame.new(canvas)
  camera = lens.camera()
  sky = Sky(time, camera.size.y / F32(frame.height))
  ground = @ground_picture(frame, camera, sky)
  sketch = sketch_of(game)
  land = frame.render_to_texture(frame.width, frame.height, transparent, (edit pass) => {
    pass.camera = camera
    pass.fill(pixel => {
      at = pixel.position_2d()
      if at.y > 4 { black } else { mountain.landscape(at, ground.sample(pixel.uv), sky) }
    })

    draw_shapes(edit pass, sketch, sky)
  })

  frame.render_to_screen(black, (edit pass) => {
    pass.camera = camera
    pass.fill(pixel => with_sea(land, camera, pixel.position_2d(), sky))
  })
}

fn with_sea(land: g.Texture, camera: Camera2d, at: Vec2, sky: Sky) -> Rgb {
  seen = if at.y < 0 { at } else { sea.mirrored(at, sky) }
  color = land.sample((seen - camera.top_left) / camera.size).rgb()
  if at.y < 0 { color } else { sea.color_at(at, sky, color) }
}

fn sketch_of(game: Game) -> Sketch {
  var sketch = Sketch {}
  for spot in planning.ledges(game.railway) { works.draw_ledge(edit sketch, place_of(spot)) }
  for line in game.railway.lines { works.draw_embankment(edit sketch, Track.of(line.route)) }
  for line in game.railway.lines {
    if line.route.gear is :rope(_) {
      works.draw_drum_house(edit sketch, Track.of(line.route), 0, false)
    }
  }

  sketch
}

fn draw_shapes(edit pass: g.RenderPass, sketch: Sketch, sky: Sky) {
  pass.draw_quads(
    gpu.Buffer.of(sketch.shapes),
    :alpha,
    shape => shape.quad(sky),
    (pixel, shape) => shape.color_at(pixel.position_2d(), sky),
  )
}
