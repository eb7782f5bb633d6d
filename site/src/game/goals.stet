// What the directors would like done next. The goals teach the game, and can be met in any order.
import ./game { Game }
import ./places { Gallery, Hamlet }

// `reward` is in pounds.
pub table Goal    | title: Str                           | reward: Size | hint: Str {
  open_california | "Open California"                    | 20           | "Drag from Matilda's ledge up to California's, to lay an incline."
  first_lift      | "Lift a wagon to California"         | 30           | "Empties are on their way. With nothing at the top to outweigh them, they'll stall until you send water."
  feed_fachwen    | "Get bread to Fachwen"               | 50           | "California's men live there, and work faster when they're fed. A village is cheapest to supply if slate comes down through it."
  all_quarries    | "Open all five quarries"             | 80           | "Let go on open ground to make a landing. More quarries need more wagons."
  all_fed         | "Have all four villages fed at once" | 100          | "No slate comes from above Bryn Oer, so its bread has to be lifted by water. Keep some in the tarn."
  ship_slate      | "Ship 400 loads of slate"            | 100          | "If queues grow at one incline, give some of the quarries a quicker way down."
  all_grown       | "Grow every village to six houses"   | 200          | "Two loads of timber build a house. A steep, short incline loses least to friction."
}

pub fn Goal.is_met_in(self, game: Game) -> Bool {
  match self {
    :open_california => game.is_joined_up(Gallery.california.spot)
    :first_lift => game.railway.stations.get(Gallery.california.spot)?.yard.is_empty() == false
    :feed_fachwen => game.village(Hamlet.fachwen).is_fed()
    :all_quarries => Gallery.all.all(gallery => game.is_joined_up(gallery.spot))
    :all_fed => game.villages.all(village => village.is_fed())
    :ship_slate => game.shipped() >= 400
    :all_grown => game.villages.all(village => village.houses >= 6)
  }
}
