// The brig, which brings timber and bread, and takes the slate away.
import ../rules/railway { Railway }
import ../rules/station { Loads }
import ../rules/wagon { Good }
import ./places { harbor }
import ./trade { has_only_traded }

pub const hold_loads = 24
pub const sailing_ticks = 90
const most_moored_ticks = 360
const ticks_per_lift = 6

// The ship tops the quay's timber and bread up to this many loads each.
const quay_supplies = 6

pub type Leg = arriving | moored | leaving

// `ticks` counts from the start of the leg.
pub data Ship { leg: Leg = :moored, ticks: Int = 0, slate: Int = 0 }

// Returns how many loads of slate went aboard.
pub fn Ship.step(edit self, edit railway: Railway) -> Size {
  claim has_only_traded(old railway, railway)

  // What's booked as shipped has come off the quay and gone into the hold of a ship that's moored.
  claim railway.books.used == Loads { ..old railway.books.used, slate: railway.books.used.slate }
  claim railway.books.used.slate == old railway.books.used.slate + result
  claim railway.stock(harbor, :slate) == old railway.stock(harbor, :slate) - result
  claim if result > 0 { old @leg is :moored and @slate == old @slate + result }
  claim railway.books.supplied.slate == old railway.books.supplied.slate

  @ticks += 1
  match @leg {
    :arriving => if @ticks == sailing_ticks { @begin(:moored) }
    :leaving => if @ticks == sailing_ticks { self = Ship { leg: :arriving } }
    :moored => {
      if @slate == hold_loads or @ticks == most_moored_ticks {
        @begin(:leaving)
      } else if @ticks % ticks_per_lift == 0 {
        return @trade(edit railway)
      }
    }
  }

  0
}

fn Ship.begin(edit self, leg: Leg) { (@leg, @ticks) = (leg, 0) }

fn Ship.trade(edit self, edit railway: Railway) -> Size {
  claim has_only_traded(old railway, railway)

  for good in [Good.timber, Good.bread] {
    if railway.stock(harbor, good) < quay_supplies { railway.supply(harbor, good) }
  }

  if not railway.use(harbor, :slate) { return 0 }
  @slate += 1
  1
}

// Whether a ship that has been read from a save could have come about.
pub fn Ship.is_possible(self) -> Bool {
  0 <= @slate <= hold_loads
    and 0 <= @ticks < if @leg is :moored { most_moored_ticks } else { sailing_ticks }
}
