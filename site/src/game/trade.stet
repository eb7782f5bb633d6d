// Where loads may come onto the mountain and leave it, for the claims. None of this is ever run.
import ../rules/railway { Railway }
import ../rules/survey { Level, Spot }
import ../rules/wagon { Good, own_weight }
import ../rules/whereabouts { Area, found, lifted_past }
import ./places { Gallery, Hamlet, harbor }

pub spec fn is_source(spot: Spot, good: Good) -> Bool {
  if good is :slate {
    any gallery: Gallery { gallery.spot == spot }
  } else {
    spot == harbor
  }
}

pub spec fn is_destination(spot: Spot, good: Good) -> Bool {
  if good is :slate {
    spot == harbor
  } else {
    any hamlet: Hamlet { hamlet.spot == spot }
  }
}

// Whether a ledge may gain this many loads, or lose them, without their coming or going by rail.
pub spec fn may_gain(spot: Spot, good: Good, gain: Int) -> Bool {
  (gain <= 0 or is_source(spot, good)) and (gain >= 0 or is_destination(spot, good))
}

// The weight of the slate that has been cut in the meantime.
pub spec fn quarried(was: Railway, now: Railway) -> Int {
  (now.books.supplied.slate - was.books.supplied.slate) * own_weight(:load(:slate))
}

// Whether no wagon has moved, and loads have only come and gone where they may.
pub spec fn has_only_traded(was: Railway, now: Railway) -> Bool {
  (every area: Area {
    every id: Int { found(now, area, :wagon(id)) == found(was, area, :wagon(id)) }
  })
    and (every level: Level { lifted_past(was, now, level) <= quarried(was, now) })
    and (every spot: Spot {
      every good: Good {
        may_gain(
          spot,
          good,
          found(now, :at(spot), :load(good)) - found(was, :at(spot), :load(good)),
        )
      }
    })
}
