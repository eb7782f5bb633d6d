// What the brakemen and the agents have to say about their lines and places.
import ../game/game { Game }
import ../game/places { Gallery, Hamlet, harbor, name_of }
import ../game/ship { hold_loads }
import ../game/village { most_stacked }
import ../rules/brakeman { first_weight }
import ../rules/line { Line, set_size }
import ../rules/railway { dregs }
import ../rules/survey { Route, Spot }
import ../rules/wagon { Wagon, weight_of }

pub fn title_of(route: Route) -> Text { "{name_of(route.head)} to {name_of(route.foot)}" }

// The weights on the two ends of a rope, in hundredweight.
pub data Balance { wagons: Int, water: Int, rising: Int }

// On an idle incline, it's all that's at the head against the wagon that has waited longest.
pub fn balance_of(line: Line) -> Balance {
  if line.run is some(run) {
    return Balance { wagons: weight_of(run.down), water: run.water, rising: run.rising() }
  }

  Balance { wagons: weight_of(line.head), water: line.tank, rising: first_weight(line.foot) }
}

pub fn about_line(line: Line, tarn: Int) -> Text {
  if line.route.gear is :pony {
    return if line.run is none { "The ponies are resting." } else { "The ponies are at work." }
  }

  if line.run is some(run) {
    lifted = if run.up.is_empty() { "with nothing to lift" } else { "lifting {listed(run.up, 0)}" }
    return "Lowering {listed(run.down, run.water)}, {lifted}."
  }

  if not line.foot.is_empty() {
    waited = line.waited(line.foot) / game.ticks_per_second
    state = if line.is_blocked() { "This incline is blocked. " } else { "" }
    return "{state}The first wagon has waited {waited} s, and needs {line.shortfall()} cwt more at the head.{remedy(line, tarn)}"
  }

  if line.head.is_empty() { return "No wagons are waiting." }
  too_light = "What's at the head is {line.shortfall()} cwt too light to roll.{remedy(line, tarn)}"
  if line.is_making_up_set() {
    progress = "Making up a set: {line.head.size} of {set_size} wagons."
    return if line.shortfall() == 0 { progress } else { "{progress} {too_light}" }
  }

  if line.shortfall() == 0 { "Saving the weight for something to lift." } else { too_light }
}

fn remedy(line: Line, tarn: Int) -> Str {
  if not line.is_stalled() { return "" }
  if not line.is_sluice_open { return " Water would do it." }
  if tarn <= dregs { " The tarn is dry." } else { " The tank is filling." }
}

// For example, "2 slate, 1 empty and water".
fn listed(wagons: [Wagon], water: Int) -> Text {
  var counts = Map<Text, Int>()
  for wagon in wagons { counts.get_or_insert(wagon.cargo?.name else "empty", 0) += 1 }
  var parts = counts.map((kind, count) => "{count} {kind}")
  if water > 0 { parts.push("water") }
  last = parts.pop() else return "nothing"
  if parts.is_empty() { last } else { "{parts.join(", ")} and {last}" }
}

pub fn about_place(game: Game, spot: Spot) -> Text {
  if spot == harbor { return about_harbor(game) }
  if places.hamlet_at(spot) is some(hamlet) { return about_village(game, hamlet) }
  if places.gallery_at(spot) is some(gallery) { return about_quarry(game, gallery) }
  "Wagons change lines here."
}

fn about_harbor(game: Game) -> Text {
  ship = if game.ship.leg is :moored {
    "The ship has {game.ship.slate} of her {hold_loads} loads aboard"
  } else {
    "The ship is at sea"
  }

  "{ship}. Slate on the quay: {game.railway.stock(harbor, :slate)}."
}

fn about_village(game: Game, hamlet: Hamlet) -> Text {
  village = game.village(hamlet)
  workplaces = Gallery.all
    .filter(gallery => gallery.home == hamlet)
    .map(gallery => gallery.title)
    .join(" and ")
  mood = if village.is_fed() {
    "They have bread, and build with any timber that comes"
  } else {
    "They have no bread, so they work slowly"
  }

  "{village.houses} houses, whose men work at {workplaces}. {mood}."
}

fn about_quarry(game: Game, gallery: Gallery) -> Text {
  (home, stacked) = (game.village(gallery.home), game.railway.stock(gallery.spot, :slate))
  men = "{if home.is_fed() { "Men" } else { "Hungry men" }} from {gallery.home.title}"
  if stacked >= most_stacked {
    return "{men} are waiting for wagons, with {stacked} loads stacked."
  }

  "{men} cut a load every {home.seconds_per_load()} s. Stacked: {stacked}."
}
