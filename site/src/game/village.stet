// A village eats bread, builds with timber, and sends its men to cut slate.
import ../rules/railway { Railway }
import ../rules/wagon { Good }
import ./places { Gallery, Hamlet }
import ./trade { has_only_traded }

pub const most_houses = 8
const timber_per_house = 2

// A load of bread feeds one house for this many ticks, and one of timber takes this long to use.
const bread_ticks = 2000
const timber_ticks = 250

pub type Houses = Int where 2 <= it <= most_houses

// `larder` is what's left of the last load of bread, and `beams` counts timber in the next house.
pub data Village {
  hamlet: Hamlet,
  houses: Houses = 2,
  larder: Size = 0,
  beams: Int = 0,
  sawing: Size = 0,
}

pub fn Village.is_fed(self) -> Bool { @larder > 0 }

// How many loads it likes to have in stock or on the way.
pub fn Village.wants(self, good: Good) -> Int {
  match good {
    :bread => 1 + @houses / 4
    :timber => if @is_fed() { 1 } else { 0 }
    :slate => 0
  }
}

pub fn Village.step(edit self, edit railway: Railway) {
  claim has_only_traded(old railway, railway)

  // A load of bread is only taken to fill an empty larder, and one of timber to be sawn up.
  spec was = old railway.books.used
  claim railway.books.used.slate == was.slate
  claim railway.books.used.bread == was.bread + if @larder > old @larder { 1 } else { 0 }
  claim railway.books.used.timber == was.timber + if @sawing > old @sawing { 1 } else { 0 }
  claim railway.books.supplied == old railway.books.supplied

  // It takes neither until the last load is used up.
  claim @larder <= old @larder or old @larder <= old @houses
  claim @sawing <= old @sawing or old @sawing <= 1

  @larder = max(@larder - @houses, 0)
  if not @is_fed() and railway.use(@hamlet.spot, :bread) { @larder = bread_ticks }
  if not @is_fed() { return }

  @sawing = max(@sawing - 1, 0)
  if @sawing == 0 and railway.use(@hamlet.spot, :timber) { @use_timber() }
}

// Once there's no room for more houses, timber only goes on repairs, and lasts longer.
fn Village.use_timber(edit self) {
  if @houses == most_houses {
    @sawing = 3 * timber_ticks
    return
  }

  @sawing = timber_ticks
  @beams += 1
  if @beams == timber_per_house { (@houses, @beams) = (@houses + 1, 0) }
}

pub const most_stacked = 6
const work_per_load = 600

// `won` counts the loads that have been cut here.
pub data Quarry { gallery: Gallery, work: Int = 0, won: Int = 0 }

// The work that a village's men do in a tick. Hungry ones do little.
pub fn Village.effort(self) -> Int {
  if @is_fed() { 3 + @houses } else { 2 }
}

pub fn Village.seconds_per_load(self) -> Int { work_per_load.ceil_div(@effort() * 10) }

// Returns true if a load was cut.
pub fn Quarry.step(edit self, edit railway: Railway, home: Village) -> Bool {
  claim has_only_traded(old railway, railway)

  // It counts each load that it stacks.
  claim @gallery == old @gallery and @won == old @won + if result { 1 } else { 0 }
  claim railway.stock(@gallery.spot, :slate) - old railway.stock(@gallery.spot, :slate)
    == @won - old @won

  if railway.stock(@gallery.spot, :slate) >= most_stacked { return false }
  @work += home.effort()
  if @work < work_per_load { return false }
  @work -= work_per_load
  @won += 1
  railway.supply(@gallery.spot, :slate)
  true
}

// ## Whether one that has been read from a save could have come about

pub fn Village.is_possible(self) -> Bool {
  @larder <= bread_ticks
    and @sawing <= 3 * timber_ticks
    and 0 <= @beams < if @houses == most_houses { 1 } else { timber_per_house }
}

pub fn Quarry.is_possible(self, railway: Railway) -> Bool {
  0 <= @work < work_per_load
    and 0 <= @won <= railway.books.supplied.slate
    and railway.stock(@gallery.spot, :slate) <= most_stacked
}
