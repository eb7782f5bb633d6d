// What the player has said about where the empties should go.
import json { Json }
import ./places { Gallery }

// `label` gives the order, and `state` describes a quarry that has it.
pub table Order | label: Str | state: Str {
  favor         | "Favor"    | "Favored"
  usual         | "Usual"    | "Usual"
  rest          | "Rest"     | "Resting"
}

pub type StandingOrders { pub readonly favored: Gallery? = none, resting: Set<Gallery> = Set() }
  claim if @favored is some(gallery) { not @resting.has(gallery) }

pub StandingOrders is Json

pub fn StandingOrders.new() -> StandingOrders {
  claim every gallery: Gallery { result.of(gallery) is :usual }

  StandingOrders {}
}

pub fn StandingOrders.of(self, gallery: Gallery) -> Order {
  if @favored == gallery { :favor } else if @resting.has(gallery) { :rest } else { :usual }
}

// Whether a quarry has been given an order. No other's changes, unless it's no longer the favorite.
pub spec fn has_given(
  was: StandingOrders,
  now: StandingOrders,
  gallery: Gallery,
  order: Order,
) -> Bool {
  now.of(gallery) == order and every other: Gallery {
    other == gallery
      or now.of(other)
        == if order is :favor and was.of(other) is :favor { :usual } else { was.of(other) }
  }
}

pub fn StandingOrders.give(edit self, gallery: Gallery, order: Order) {
  claim has_given(old self, self, gallery, order)

  if order is :favor { @favored = gallery } else if @favored == gallery { @favored = none }
  if order is :rest { @resting.add(gallery) } else { _ = @resting.swap_remove(gallery) }
}
