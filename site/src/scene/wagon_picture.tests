import ../game/game { Game }
import ../game/planning

test "every wagon is drawn once, on a track or a ledge, and never jumps" {
  var game = Game(), picture = WagonPicture()
  picture.follow(game.railway, 0, 0)
  for _ in 0..1200 {
    before = copy picture.shown
    game.step()
    picture.follow(game.railway, 0, 0.1)
    expect picture.berths.map(berth => berth.wagon.id).sorted() == List.filled_by(16, id => Int(id))
    for berth in picture.berths {
      expect (berth.pose.at - before[berth.wagon.id]).length() < 20
      expect is_on_rails(game.railway, berth.pose.at)
    }
  }
}

fn is_on_rails(railway: Railway, at: Vec2) -> Bool {
  railway.lines.any(line => {
    track = Track.of(line.route)
    track.distance_to(at) < 16
      or [track.head, track.foot].any(
        end => (at.y - end.y).abs() < 14 and (at.x - end.x).abs() < 175
      )
  })
}

test "dismantling an incline while the game is paused leaves no wagon hanging over the hill" {
  var game = Game(), picture = WagonPicture()
  for _ in 0..40 { game.step() }
  picture.follow(game.railway, 0, 0)
  route = game.railway.lines[0].route
  game.dismantle(route)
  picture.follow(game.railway, 0, 0)

  halfway = Track.of(route).point(Track.of(route).length() / 2)
  expect picture.berths.count(berth => (berth.pose.at - halfway).length() < 50) == 0
}

fn is_on_ledge(railway: Railway, at: Vec2) -> Bool {
  planning.ledges(railway).any(spot => {
    middle = place_of(spot)
    (at.y - middle.y).abs() < 14 and (at.x - middle.x).abs() < 175
  })
}

// A change dismantles one of the first four lines, or builds it again.
type Frame = play(u8) | change(u8)
type Frames = List<Frame> where it.size <= 16

test "however the lines are changed, every wagon is drawn on rails or on a ledge" (frames: Frames) {
  set_time_limit(120s)
  var game = Game(), picture = WagonPicture()
  routes = game.railway.lines.map(line => line.route)
  for frame in frames {
    match frame {
      :play(ticks) => for _ in 0..ticks {
        game.step()
        picture.follow(game.railway, 0, 0.1)
      }
      :change(k) => {
        route = routes[k % 4]
        if game.line_number(route) is none {
          game.build(route.head, route.foot)
        } else {
          game.dismantle(route)
        }
      }
    }

    // This is drawn as if the game were paused, so no wagon has had time to roll anywhere.
    picture.follow(game.railway, 0, 0)
    for berth in picture.berths {
      expect is_on_rails(game.railway, berth.pose.at) or is_on_ledge(game.railway, berth.pose.at)
    }
  }
}

test "as one end of the rope goes down, the other comes up by as much" {
  track = Track { head: vec2(300, -400), foot: vec2(0, 0) }
  early = Crossing { track, is_roped: true, progress: 0.3, is_down_far: false }
  late = Crossing { ..early, progress: 0.7 }
  fall = late.going_down(0, 2) - early.going_down(0, 2)
  expect fall > 100 and (early.going_up(0, 3) - late.going_up(0, 3) - fall).abs() < 0.1
}
