import ../rules/survey
import ./lens

test "every spot that can be built on is well below the skyline, with its ledge" {
  for spot in survey.all_spots() {
    at = lens.place_of(spot)
    expect skyline(at.x) < at.y - 45 and skyline(at.x - 60) < at.y
  }
}
