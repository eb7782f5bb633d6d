// Draws the game. Nothing here changes it.
import browser
import gpu
import graphics as g
import shading { Camera2d, Rgb, Vec2, black, transparent }
import ../game/game { Game, ticks_per_second }
import ../game/places
import ../game/planning
import ../game/village { most_stacked }
import ./countryside
import ./harbor
import ./lens { Lens, place_of }
import ./mountain
import ./quarries
import ./sea
import ./shape { Sketch }
import ./sky { Sky }
import ./tarn { Tarn }
import ./track { Track }
import ./wagon_picture { WagonPicture }
import ./villages
import ./works

// The ground is slow to draw and never changes, so its picture is kept until the camera moves.
data Ground { picture: g.Texture, camera: Camera2d }

// `time` is the game's, in seconds, when it was last drawn.
pub type Scene {
  ground: Ground? = none,
  woods: Sketch = countryside.woods(),
  wagons: WagonPicture = WagonPicture(),
  time: F64 = 0.0,
}

pub fn Scene.new() -> Scene { Scene {} }

// Call this when one game takes another's place, or the wagons would roll from the old to the new.
pub fn Scene.forget_wagons(edit self) { @wagons = WagonPicture() }

fn Scene.ground_picture(edit self, frame: g.Frame, camera: Camera2d, sky: Sky) -> g.Texture {
  fits = @ground?.picture.width == frame.width and @ground?.picture.height == frame.height
  if not fits { @ground = none }
  picture = @ground?.picture else g.create_writable_texture(frame.width, frame.height)
  if @ground?.camera == camera { return picture }

  picture.redraw(transparent, (edit pass) => {
    pass.camera = camera
    pass.fill_with_alpha(:replace, pixel => mountain.ground(pixel.position_2d(), sky))

    // The daylight is added later, to the whole picture.
    draw_shapes(edit pass, @woods, Sky { ..sky, light: shading.white })
  })

  @ground = Ground { picture, camera }
  picture
}

// `spare` is the part of a tick that has passed since the game's last step. `marks` are drawn over
// everything else.
pub fn Scene.draw(
  edit self,
  canvas: HTMLCanvasElement,
  game: Game,
  lens: Lens,
  spare: F64,
  marks: Sketch,
) {
  time = (F64(game.tick) + spare) / F64(ticks_per_second)
  @wagons.follow(game.railway, F32(spare), F32(time - @time))
  @time = time

  var frame = g.Frame.new(canvas)
  camera = lens.camera()
  sky = Sky(F32(time), camera.size.y / F32(frame.height))
  ground = @ground_picture(frame, camera, sky)
  sketch = @sketch(game, sky, F32(spare))
  land = frame.render_to_texture(frame.width, frame.height, transparent, (edit pass) => {
    pass.camera = camera
    pass.fill(pixel => {
      at = pixel.position_2d()
      if at.y > 4 { black } else { mountain.landscape(at, ground.sample(pixel.uv), sky) }
    })

    draw_tarn(edit pass, Tarn.holding(game.railway.tarn), sky)
    draw_shapes(edit pass, sketch, sky)
    draw_lamps(edit pass, sketch, sky)
  })

  frame.render_to_screen(black, (edit pass) => {
    pass.camera = camera
    pass.fill(pixel => {
      at = pixel.position_2d()
      sky.with_rain(with_sea(land, camera, at, sky), at)
    })

    draw_shapes(edit pass, marks, sky)
  })
}

fn with_sea(land: g.Texture, camera: Camera2d, at: Vec2, sky: Sky) -> Rgb {
  seen = if at.y < 0 { at } else { sea.mirrored(at, sky) }
  color = land.sample((seen - camera.top_left) / camera.size).rgb()
  if at.y < 0 { color } else { sea.color_at(at, sky, color) }
}

fn Scene.sketch(self, game: Game, sky: Sky, spare: F32) -> Sketch {
  var sketch = Sketch {}
  countryside.draw_sheep(edit sketch, sky.time)
  for quarry in game.quarries { quarries.draw_tips(edit sketch, quarry) }
  draw_places(edit sketch, game, sky)
  harbor.draw_ship(edit sketch, game.ship, spare, sky.time)
  harbor.draw_crane(edit sketch, game.ship, sky.time)
  for spot in planning.ledges(game.railway) {
    if spot != places.harbor { works.draw_ledge(edit sketch, place_of(spot)) }
  }

  for line in game.railway.lines { works.draw_embankment(edit sketch, Track.of(line.route)) }
  @wagons.draw(edit sketch, game.railway.lines, spare)
  countryside.draw_gulls(edit sketch, sky.time, sky.night)
  sketch
}

fn draw_places(edit sketch: Sketch, game: Game, sky: Sky) {
  tarn.draw_dam(edit sketch)
  harbor.draw_quay(edit sketch, game.railway.loads_at(places.harbor), sky)
  for quarry in game.quarries {
    stacked = game.railway.stock(quarry.gallery.spot, :slate)
    quarries.draw(edit sketch, quarry, stacked, stacked < most_stacked, sky.time)
  }

  for village in game.villages {
    villages.draw(edit sketch, village, game.railway.loads_at(village.hamlet.spot), sky)
  }
}

// A lamp brings out the colors of what's near it, so it makes up for the blue of the night.
const warmth = shading.rgb(5, 2.6, 0.3)

fn draw_lamps(edit pass: g.RenderPass, sketch: Sketch, sky: Sky) {
  if sky.night == 0 { return }
  pass.draw_quads(
    gpu.Buffer.of(sketch.lamps),
    :multiply,
    lamp => shading.Quad.square(lamp.at, lamp.reach),
    (pixel, lamp) => {
      nearness = shading.saturate(1 - (pixel.position_2d() - lamp.at).length() / lamp.reach)
      (shading.white + warmth * (nearness.powi(3) * sky.night)).opaque()
    },
  )
}

fn draw_tarn(edit pass: g.RenderPass, lake: Tarn, sky: Sky) {
  pass.draw_quads(
    gpu.Buffer.of([lake]),
    :alpha,
    it => it.quad(),
    (pixel, it) => it.color_at(pixel.position_2d(), sky),
  )
}

fn draw_shapes(edit pass: g.RenderPass, sketch: Sketch, sky: Sky) {
  pass.draw_quads(
    gpu.Buffer.of(sketch.shapes),
    :alpha,
    shape => shape.quad(sky),
    (pixel, shape) => shape.color_at(pixel.position_2d(), sky),
  )
}
