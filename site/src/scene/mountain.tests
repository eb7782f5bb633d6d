import ../rules/survey { Spot }
import ./lens

test "every spot that can be built on is well below the skyline, with its ledge" {
  spots = List.filled_by(61 * 9, k => Spot { column: k % 61, level: k / 61 })
  for spot in spots.filter(spot => spot.is_on_mountain()) {
    at = lens.place_of(spot)
    expect skyline(at.x) < at.y - 45 and skyline(at.x - 60) < at.y
  }
}
