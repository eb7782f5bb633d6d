// One incline or tramway, with a queue at each end and perhaps a run under way.
import json { Json }
import ./brakeman { Choice, Split, first_weight, is_split_of, will_run }
import ./survey { Route, Spot }
import ./wagon { Item, Wagon, is_in_order, tally, weight_of }

// The most that a pony draws along a tramway.
const pony_load = 96

// With nothing to lift, a brakeman saves his weight for this many ticks in case something comes.
const patience = 220

// Told to make up sets, he waits for this many wagons, until the first has waited this many ticks.
pub const set_size = 3
const set_patience = 600

// Slate may be on its way, so he lets a wagon wait this long at the foot before he draws water.
const foot_ballast_delay = 120

// One that's too light to roll from the head keeps nothing waiting below, and another may yet join
// it. So when his patience has run out, he waits as long again before he draws water for it.
const head_ballast_delay = 2 * patience

// Once a wagon has waited this long at the foot with the sluice shut, others are sent round.
const blocking_delay = 600

// Once one has been too light to roll for this long with the sluice shut, another may be sent.
const jamming_delay = 600

// The wagons that are crossing. `down` set out from the head, and `up` from the foot.
pub data Run { down: List<Wagon>, up: List<Wagon>, water: Size, elapsed: Size = 0 }

pub fn Run.descending(self) -> Int { weight_of(@down) + @water }

pub fn Run.rising(self) -> Int { weight_of(@up) }

// `tank` is the ballast water that stands ready at the head, and `runs` counts the runs begun.
pub type Line {
  pub readonly route: Route,
  pub readonly head: List<Wagon> = [],
  pub readonly foot: List<Wagon> = [],
  pub readonly run: Run? = none,
  pub readonly tank: Size = 0,
  pub readonly is_sluice_open: Bool = false,
  pub readonly makes_up_sets: Bool = false,
  pub readonly clock: Int = 0,
  pub readonly runs: Int = 0,
}
  // Whatever is moving on an incline beats the rising weight and friction, within the rope's limit.
  claim if @route.gear is :rope(rig) and @run is some(run) {
    will_run(rig, weight_of(run.down) + run.water, weight_of(run.up))
  }
  // The claims in this file have README.md's figures written out, so that they don't follow a
  // constant that's changed. A pony draws no more than 96 cwt, and never any ballast.
  claim if @route.gear is :pony and @run is some(run) {
    weight_of(run.down) <= 96 and weight_of(run.up) <= 96 and run.water == 0
  }
  // A tramway has no brakeman to make up sets.
  claim if @route.gear is :pony { not @makes_up_sets }
  // The wagon at the front of a queue is the one that has waited longest.
  // allow(slow-guard): there are never more than 60 wagons.
  claim is_in_order(@head) and is_in_order(@foot)
  claim every wagon in @head { wagon.since <= @clock }
  claim every wagon in @foot { wagon.since <= @clock }
  // Those times can be trusted, since only the methods that are named here touch the queues, the
  // clock or the run, and each of them says what it does.
  claim every method { @route == old @route }
  claim every method except [join, start] { @head == old @head and @foot == old @foot }
  claim every method except [advance] { @clock == old @clock }
  claim every method except [start, advance] { @run == old @run }
  claim every method except [start, draw_water] { @tank == old @tank }
  claim every method except [set_sluice] { @is_sluice_open == old @is_sluice_open }
  claim every method except [switch_sets] { @makes_up_sets == old @makes_up_sets }

// The reader refuses a line that breaks any of the claims above.
pub Line is Json

pub fn Line.new(route: Route) -> Line {
  claim every item: Item { on_line(result, item) == 0 }
  claim not result.is_sluice_open and not result.makes_up_sets

  Line { route }
}

// Those that are queueing, and those that are on the run.
pub fn Line.wagons(self) -> List<Wagon> {
  claim every item: Item {
    tally(result, item) + water_share(@ballast(), item) == on_line(self, item)
  }

  run = @run else return @head + @foot
  @head + @foot + run.down + run.up
}

pub fn Line.ballast(self) -> Int { @tank + (@run?.water else 0) }

// ## Running

// Puts a wagon at the back of the queue at one end.
pub fn Line.join(edit self, end: Spot, joining: Wagon) {
  claim every item: Item {
    on_line(self, item) == on_line(old self, item) + wagon.share(joining, item)
  }

  spec newcomer = Wagon { ..joining, since: old @clock }
  claim if end == @route.head {
    @head == old @head + [newcomer] and @foot == old @foot
  } else {
    @foot == old @foot + [newcomer] and @head == old @head
  }

  stamped = Wagon { ..joining, since: @clock }
  if end == @route.head { @head.push(stamped) } else { @foot.push(stamped) }
}

// How many ticks the first wagon in one of this line's queues has waited.
pub fn Line.waited(self, queue: [Wagon]) -> Int { @clock - (queue.first()?.since else @clock) }

// Lets a tick pass, and hands over the run if that brings it to its end.
pub fn Line.advance(edit self) -> Run? {
  claim every item: Item {
    on_line(self, item) + in_run(result, item) == on_line(old self, item)
  }

  claim @clock == old @clock + 1
  claim if old @run is some(was) {
    spec run = Run { ..was, elapsed: was.elapsed + 1 }
    if run.elapsed < @route.ticks {
      @run == run and result is none
    } else {
      @run is none and result == run
    }
  } else {
    @run is none and result is none
  }

  @clock += 1
  edit run = @run else return none
  run.elapsed += 1
  if run.elapsed < @route.ticks { return none }
  @run.take()
}

// Begins a run, if the line is free and there's one to make.
pub fn Line.start(edit self) {
  claim every item: Item { on_line(self, item) == on_line(old self, item) }
  claim not neglects_a_wagon(self) and not holds_back_wagons(self)
  claim identical(self, old self) or has_set_off(old self, self)

  // If any wagon was waiting to rise, one that has waited longest is on the rope.
  claim if @route.gear is :rope(_)
      and old @run is none
      and old @foot.size > 0
      and @run is some(run) {
    run.up.size > 0
      and (old @foot).has(run.up[0])
      and (every other in old @foot { run.up[0].since <= other.since })
  }

  // With nothing to lift, a brakeman holds his wagons for 22 seconds, and then lets them roll,
  // unless he's waiting for a set.
  claim if @route.gear is :rope(rig) and old @run is none and old @foot.size == 0 {
    (@run is not none)
      == (has_waited(old @head, @clock, 220)
        and not waits_for_a_set(old self)
        and weight_of(old @head) + old @tank > rig.friction)
  }

  // He takes only the water that there could be no run without, and lifts every wagon that fits.
  claim if @route.gear is :rope(rig) and old @run is none and @run is some(run) {
    spec descending = weight_of(run.down) + run.water
    (run.water == 0
        or weight_of(old @head) + run.water == first_weight(old @foot) + rig.friction + 1)
      and every wagon in @foot {
        not will_run(rig, descending, weight_of(run.up) + wagon.weight())
      }
  }

  // Ponies set off as soon as there's a wagon, and leave behind none that they could draw.
  claim if @route.gear is :pony and old @run is none {
    (every wagon in @head {
      @run is some(run) and weight_of(run.down) + wagon.weight() > 96
    })
      and (every wagon in @foot {
        @run is some(run) and weight_of(run.up) + wagon.weight() > 96
      })
  }

  if @run is not none or @is_making_up_set() { return }
  choice = @next_choice() else return
  @run = Run { down: choice.down.going, up: choice.up.going, water: choice.water }
  @head = choice.down.staying
  @foot = choice.up.staying
  @tank -= choice.water
  @runs += 1
}

fn Line.next_choice(self) -> Choice? {
  if @head.is_empty() and @foot.is_empty() { return none }
  match @route.gear {
    :pony => Choice {
      down: brakeman.pick(@head, pony_load),
      up: brakeman.pick(@foot, pony_load),
      water: 0,
    }
    :rope(rig) => {
      if @foot.is_empty() and @waited(@head) < patience { return none }
      brakeman.choose(@head, @foot, @tank, rig)
    }
  }
}

// ## Water

pub fn Line.set_sluice(edit self, is_open: Bool) {
  claim every item: Item { on_line(self, item) == on_line(old self, item) }
  claim @is_sluice_open == is_open

  @is_sluice_open = is_open
}

// How much more weight an idle incline needs at its head, to move the wagon that's next to go.
pub fn Line.shortfall(self) -> Int {
  :rope(rig) = @route.gear else return 0
  if @run is not none or (@head.is_empty() and @foot.is_empty()) { return 0 }
  max(first_weight(@foot) + rig.friction + 1 - weight_of(@head) - @tank, 0)
}

// On a gentle incline, a light wagon can be stuck at the head too, with only friction against it.
pub fn Line.is_stalled(self) -> Bool {
  claim result == needs_water(self)

  is_overdue = if @foot.is_empty() {
    @waited(@head) >= head_ballast_delay
  } else {
    @waited(@foot) >= foot_ballast_delay
  }

  is_overdue and @shortfall() > 0
}

// How long the wagon that's next to go has waited, if water is wanted for it.
pub fn Line.thirst(self) -> Int? {
  claim result == if asks_for_water(self) { some(next_wait(self)) } else { none }

  if not @is_sluice_open or not @is_stalled() { return none }
  if @foot.is_empty() { @waited(@head) } else { @waited(@foot) }
}

// Takes a hundredweight from the tarn if the incline is stalled and its sluice is open.
pub fn Line.draw_water(edit self, edit tarn: Size) {
  claim every item: Item {
    on_line(self, item) + water_share(tarn, item)
      == on_line(old self, item) + water_share(old tarn, item)
  }

  claim @tank
    == old @tank + if old tarn > 0 and @is_sluice_open and needs_water(old self) { 1 } else { 0 }

  if tarn == 0 or not @is_sluice_open or not @is_stalled() { return }
  tarn -= 1
  @tank += 1
}

// ## Sets of three

pub fn Line.switch_sets(edit self, is_on: Bool) {
  claim is_switched(old self, self, is_on)

  if @route.gear is :rope(_) { @makes_up_sets = is_on }
}

// A wagon at the foot is lifted whenever the weight allows, so it never has to wait for a set.
pub fn Line.is_making_up_set(self) -> Bool {
  claim result == waits_for_a_set(self)

  @makes_up_sets
    and @run is none
    and @foot.is_empty()
    and 0 < @head.size < set_size
    and @waited(@head) < set_patience
}

// All that the switch ever does is to hold wagons for a set. Otherwise the very same run begins.
pub proof fn sets_only_hold_wagons(line: Line) {
  claim if waits_for_a_set(line) {
    identical(started(line), line)
  } else {
    identical(switched_off(started(line)), started(switched_off(line)))
  }
}

// ## Blocks and jams

pub fn Line.is_blocked(self) -> Bool {
  claim result == blocks_the_way(self)

  not @is_sluice_open and @waited(@foot) >= blocking_delay and @is_stalled()
}

pub fn Line.is_jammed(self) -> Bool {
  claim result == has_a_jam(self)

  // A jam never turns wagons away, and is never called on those that could roll.
  claim if result { not blocks_the_way(self) and started(self).run is none }

  not @is_sluice_open and @foot.is_empty() and @waited(@head) >= jamming_delay and @is_stalled()
}

// ## The claims' terms
// Nothing from here on is run in play. The spec functions repeat the rules and their figures on
// purpose, so that one slip can't change both the code and the claims about it.

// ### Counting what a line holds

pub spec fn water_share(amount: Int, item: Item) -> Int {
  if item is :water { amount } else { 0 }
}

pub spec fn in_run(run: Run?, item: Item) -> Int {
  moving = run else return 0
  tally(moving.down, item) + tally(moving.up, item) + water_share(moving.water, item)
}

pub spec fn on_line(line: Line, item: Item) -> Int {
  tally(line.head, item)
    + tally(line.foot, item)
    + in_run(line.run, item)
    + water_share(line.tank, item)
}

// ### Running

pub spec fn has_waited(queue: [Wagon], clock: Int, ticks: Int) -> Bool {
  queue.size > 0 and clock - queue[0].since >= ticks
}

// Whether an incline stands idle, though what's at its head outweighs a longest-waiting wagon.
pub spec fn neglects_a_wagon(line: Line) -> Bool {
  :rope(rig) = line.route.gear else return false
  line.run is none
    and line.foot.size > 0
    and weight_of(line.head) + line.tank > line.foot[0].weight() + rig.friction
}

// Whether a line stands idle with wagons that need nothing to balance them. That's any wagon on a
// tramway, and those that have been held for 22 seconds at an incline's head and would roll, unless
// they're waiting for a set.
pub spec fn holds_back_wagons(line: Line) -> Bool {
  line.run is none and match line.route.gear {
    :pony => line.head.size + line.foot.size > 0
    :rope(rig) => line.foot.size == 0
      and has_waited(line.head, line.clock, 220)
      and not waits_for_a_set(line)
      and weight_of(line.head) + line.tank > rig.friction
  }
}

// Whether any wagon has stood for a minute at the head of an idle incline that has the weight to
// run.
pub spec fn holds_too_long(line: Line) -> Bool {
  :rope(rig) = line.route.gear else return false
  line.run is none
    and weight_of(line.head) + line.tank > first_weight(line.foot) + rig.friction
    and any wagon in line.head { line.clock - wagon.since >= 600 }
}

// ### Taking turns

// Whether the wagons that were in a queue are still at its front, and any others have just come.
pub spec fn has_only_grown(was: [Wagon], now: [Wagon], clock: Int) -> Bool {
  was.size <= now.size and every at in 0..now.size {
    if at < was.size { now[at] == was[at] } else { now[at].since == clock }
  }
}

// Whether nothing has happened to a line's wagons, except that some may have joined its queues.
pub spec fn keeps_turns(was: Line, now: Line) -> Bool {
  now.route == was.route
    and now.clock == was.clock
    and now.run == was.run
    and has_only_grown(was.head, now.head, now.clock)
    and has_only_grown(was.foot, now.foot, now.clock)
}

// Whether a run has just set off from these queues, and left the rest with their times unchanged.
// Whichever wagon was first at the foot leads the way up.
pub spec fn has_set_off(was: Line, now: Line) -> Bool {
  run = now.run else return false
  was.run is none
    and run.elapsed == 0
    and is_split_of(Split { going: run.down, staying: now.head }, was.head)
    and is_split_of(Split { going: run.up, staying: now.foot }, was.foot)
    and run.up.first() == was.foot.first()
}

// Whether a tick has passed, in which no wagon has joined or left a queue.
pub spec fn has_ticked(was: Line, now: Line) -> Bool {
  now.route == was.route
    and now.clock == was.clock + 1
    and now.head == was.head
    and now.foot == was.foot
    and now.run?.elapsed != 0
}

// Whether the wagons at the foot were treated fairly in a whole step of the game.
pub spec fn has_served_in_turn(was: Line, now: Line) -> Bool {
  now.route == was.route
    and now.clock == was.clock + 1
    // None has left the queue except on the rope, and no time of waiting has been rewritten.
    and (every wagon in was.foot { now.foot.has(wagon) or now.run?.up.has(wagon) == true })
    and (every wagon in now.foot { was.foot.has(wagon) or wagon.since == now.clock })
    // If a run has just begun, the wagon that had waited longest leads it.
    and if now.run is some(run) and run.elapsed == 0 and was.foot.size > 0 {
      run.up.first() == was.foot[0]
    }
}

// ### Water

// Whether an idle incline lacks the weight to move a wagon that has waited 12 seconds at its foot,
// or 44 at its head with nothing to lift.
pub spec fn needs_water(line: Line) -> Bool {
  :rope(rig) = line.route.gear else return false
  line.run is none
    and (has_waited(line.foot, line.clock, 120)
      or (line.foot.size == 0 and has_waited(line.head, line.clock, 440)))
    and weight_of(line.head) + line.tank <= first_weight(line.foot) + rig.friction
}

pub spec fn asks_for_water(line: Line) -> Bool { line.is_sluice_open and needs_water(line) }

// How long the wagon that's next to go has waited.
pub spec fn next_wait(line: Line) -> Int {
  if line.foot.size > 0 { return line.clock - line.foot[0].since }
  if line.head.size > 0 { line.clock - line.head[0].since } else { 0 }
}

// Whether an incline is asking for water, and none that's asking has a wagon that has waited
// longer.
pub spec fn is_first_for_water(line: Line, lines: [Line]) -> Bool {
  asks_for_water(line) and every other in lines {
    not asks_for_water(other) or next_wait(other) <= next_wait(line)
  }
}

// ### Sets of three

// Whether an idle brakeman who's to make up sets has one or two wagons, of which the first hasn't
// yet waited a minute, and nothing to lift.
pub spec fn waits_for_a_set(line: Line) -> Bool {
  line.makes_up_sets
    and line.run is none
    and line.foot.size == 0
    and 1 <= line.head.size <= 2
    and not has_waited(line.head, line.clock, 600)
}

// Whether a line's switch has been set, unless it's a tramway, and nothing else has changed.
pub spec fn is_switched(was: Line, now: Line, is_on: Bool) -> Bool {
  identical(now, Line { ..was, makes_up_sets: is_on and was.route.gear is :rope(_) })
}

// A claim can't change a line, so it uses these.
fn started(take line: Line) -> Line {
  line.start()
  line
}

fn switched_off(take line: Line) -> Line {
  line.switch_sets(false)
  line
}

// ### Blocks and jams

// Whether an incline is stalled with its sluice shut, and the first wagon at its foot has waited a
// minute.
pub spec fn blocks_the_way(line: Line) -> Bool {
  needs_water(line) and not line.is_sluice_open and has_waited(line.foot, line.clock, 600)
}

// Whether an incline is stalled with its sluice shut and nothing at its foot, and the first wagon
// at its head has waited a minute.
spec fn has_a_jam(line: Line) -> Bool {
  needs_water(line)
    and not line.is_sluice_open
    and line.foot.size == 0
    and has_waited(line.head, line.clock, 600)
}
