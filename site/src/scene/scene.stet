// Draws the game. Nothing here changes it.
import browser
import graphics as g
import shading { Camera2d, Rgb, Vec2, black, transparent }
import ./lens { Lens }
import ./mountain
import ./sea
import ./sky { Sky }

// The ground is slow to draw and never changes, so its picture is kept until the camera moves.
data Ground { picture: g.Texture, camera: Camera2d }

pub type Scene { ground: Ground? = none }

pub fn Scene.new() -> Scene { Scene {} }

fn Scene.ground_picture(edit self, frame: g.Frame, camera: Camera2d, sky: Sky) -> g.Texture {
  fits = @ground?.picture.width == frame.width and @ground?.picture.height == frame.height
  if not fits { @ground = none }
  picture = @ground?.picture else g.create_writable_texture(frame.width, frame.height)
  if @ground?.camera == camera { return picture }

  picture.redraw(transparent, (edit pass) => {
    pass.camera = camera
    pass.fill_with_alpha(:replace, pixel => mountain.ground(pixel.position_2d(), sky))
  })

  @ground = Ground { picture, camera }
  picture
}

// `time` is the game's, in seconds, and may fall between two of its steps.
pub fn Scene.draw(edit self, canvas: HTMLCanvasElement, lens: Lens, time: F32) {
  var frame = g.Frame.new(canvas)
  camera = lens.camera()
  sky = Sky(time, camera.size.y / F32(frame.height))
  ground = @ground_picture(frame, camera, sky)
  land = frame.render_to_texture(frame.width, frame.height, transparent, (edit pass) => {
    pass.camera = camera
    pass.fill(pixel => {
      at = pixel.position_2d()
      if at.y > 4 { black } else { mountain.landscape(at, ground.sample(pixel.uv), sky) }
    })
  })

  frame.render_to_screen(black, (edit pass) => {
    pass.camera = camera
    pass.fill(pixel => with_sea(land, camera, pixel.position_2d(), sky))
  })
}

fn with_sea(land: g.Texture, camera: Camera2d, at: Vec2, sky: Sky) -> Rgb {
  seen = if at.y < 0 { at } else { sea.mirrored(at, sky) }
  color = land.sample((seen - camera.top_left) / camera.size).rgb()
  if at.y < 0 { color } else { sea.color_at(at, sky, color) }
}
