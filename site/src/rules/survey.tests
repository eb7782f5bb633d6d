import ../testing/spots { at }

test "spots on one level get a tramway" {
  route = survey(at(21, 2), at(31, 2))
  expect route.gear == :pony and route.cost == 20
}

test "spots on different levels get an incline, whichever is named first" {
  route = survey(at(13, 0), at(21, 2))
  expect route.head == at(21, 2)
  expect route.gear == :rope(Rig { friction: 4, rope_limit: 96 })
  expect survey(at(21, 2), at(13, 0)) == route
}

test "a long, gentle incline has more friction and a weaker rope" {
  expect survey(at(20, 0), at(40, 1)).gear == :rope(Rig { friction: 17, rope_limit: 70 })
}

test "a run takes longer, and a line costs more, the longer it is" {
  figures = [
    (at(21, 2), at(31, 2)), (at(21, 2), at(41, 2)), (at(13, 0), at(21, 2)), (at(20, 0), at(40, 1)),
  ]
    .map(((a, b)) => survey(a, b))
    .map(route => (Int(route.ticks), Int(route.cost)))
  expect figures == [(87, 20), (150, 41), (84, 39), (136, 65)]
}

// This one is 308 feet long, and its rollers add 2.
expect survey(at(20, 0), at(32, 1)).gear == :rope(Rig { friction: 11, rope_limit: 90 })

test "the mountain narrows toward its top" {
  spots = all_spots()
  for (level, first, last) in [(0, 12, 60), (5, 27, 60), (6, 30, 56), (8, 36, 48)] {
    columns = spots.filter(spot => spot.level == level).map(spot => Int(spot.column))
    expect columns == List.filled_by(last - first + 1, k => first + k)
  }
}

expect survey(at(30, 1), at(33, 3)) fails Unbuildable.too_steep
expect survey(at(30, 1), at(30, 1)) fails Unbuildable.too_short
expect survey(at(20, 1), at(41, 1)) fails Unbuildable.too_long
expect survey(at(20, 1), at(20, 3)) fails Unbuildable.off_the_mountain

test "a line may be 520 feet long, but not 521" {
  expect survey(at(20, 0), at(40, 2)).cost == 67
  expect survey(at(20, 0), at(39, 3)) fails Unbuildable.too_long
}

test "any two spots give a route between them or a reason, and never a panic" {
  spots = all_spots()
  for a in spots {
    for b in spots {
      route = survey(a, b) catch _ { continue }
      expect route.other_end(a) == b and route.other_end(b) == a
    }
  }
}
