// The places on the mountain that have names. The quarries' are borrowed from Dinorwig's galleries.
import ../rules/survey { Spot }

pub const harbor = Spot { column: 13, level: 0 }

pub table Hamlet | title: Str  | spot: Spot {
  pentre         | "Pentre"    | Spot { column: 32, level: 2 }
  nant_isaf      | "Nant Isaf" | Spot { column: 48, level: 1 }
  fachwen        | "Fachwen"   | Spot { column: 46, level: 5 }
  bryn_oer       | "Bryn Oer"  | Spot { column: 40, level: 8 }
}

// `home` is where a gallery's rockmen live.
pub table Gallery | title: Str   | spot: Spot                    | home: Hamlet {
  matilda         | "Matilda"    | Spot { column: 28, level: 4 } | :pentre
  wellington      | "Wellington" | Spot { column: 41, level: 3 } | :pentre
  california      | "California" | Spot { column: 35, level: 6 } | :fachwen
  abyssinia       | "Abyssinia"  | Spot { column: 56, level: 4 } | :nant_isaf
  australia       | "Australia"  | Spot { column: 51, level: 7 } | :bryn_oer
}

pub fn hamlet_at(spot: Spot) -> Hamlet? { Hamlet.all.first_where(hamlet => hamlet.spot == spot) }

pub fn gallery_at(spot: Spot) -> Gallery? {
  Gallery.all.first_where(gallery => gallery.spot == spot)
}

pub const named: List<Spot> =
  [harbor] + Hamlet.all.map(hamlet => hamlet.spot) + Gallery.all.map(gallery => gallery.spot)

// A landing that the player has made is called by its level and how far along that it is.
pub fn name_of(spot: Spot) -> Text {
  if spot == harbor { return "Harbor" }
  if hamlet_at(spot) is some(hamlet) { return hamlet.title }
  if gallery_at(spot) is some(gallery) { return gallery.title }
  "Landing {spot.level}/{spot.column}"
}
