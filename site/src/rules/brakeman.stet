// How a brakeman chooses the wagons for one run of his incline.
import ./wagon { Item, Wagon, heaviest, is_in_order, tally, weight_of }

pub const most_friction = 20

pub type Friction = Int where 1 <= it <= most_friction

// The weakest rope has room for one more wagon after the heaviest has been outweighed. That is why
// the brakeman can take wagons as they come, and never has to search for a set that fits.
pub type RopeLimit = Int where 2 * heaviest + most_friction <= it <= 120

pub data Rig { friction: Friction, rope_limit: RopeLimit }

// The law of the incline. The rope is strained most on its heavier side, which is the descending
// one.
pub spec fn will_run(rig: Rig, descending: Int, rising: Int) -> Bool {
  descending > rising + rig.friction and descending <= rig.rope_limit
}

// A queue, parted into the wagons that go and those that stay.
pub data Split { going: List<Wagon>, staying: List<Wagon> }

// Whether a Split has just the queue's wagons and cargo, and leaves the rest of the queue in order.
pub spec fn is_split_of(split: Split, queue: [Wagon]) -> Bool {
  (every item: Item {
    tally(split.going, item) + tally(split.staying, item) == tally(queue, item)
  })
    and (every wagon in split.staying { queue.has(wagon) })
    and (every wagon in queue { split.going.has(wagon) or split.staying.has(wagon) })
    and (not is_in_order(queue) or is_in_order(split.staying))
}

// Walks down a queue from the front, and takes each wagon that still fits in the allowance.
pub fn pick(queue: [Wagon], allowance: Size) -> Split {
  claim is_split_of(result, queue)
  claim 0 <= weight_of(result.going) <= min(allowance, weight_of(queue))
  claim weight_of(result.going) == weight_of(queue)
    or weight_of(result.going) > allowance - heaviest
  claim every wagon in result.staying { weight_of(result.going) + wagon.weight() > allowance }
  claim if queue.size > 0 and queue[0].weight() <= allowance { result.going.first() == queue[0] }

  var going = List<Wagon>(), staying = List<Wagon>(), room = allowance
  for wagon in queue {
    invariant weight_of(going) + room == allowance

    if wagon.weight() <= room {
      room -= wagon.weight()
      going.push(wagon)
    } else {
      staying.push(wagon)
    }
  }

  Split { going, staying }
}

// `water` is the ballast that goes down with the wagons.
pub data Choice { down: Split, up: Split, water: Size }

// Chooses from the wagons at the head and the foot, or returns none if he has to wait. He never
// spends weight on a light wagon while the one at the front of the queue is stuck.
pub fn choose(head: [Wagon], foot: [Wagon], tank: Size, rig: Rig) -> Choice? {
  claim if result is some(choice) {
    will_run(rig, weight_of(choice.down.going) + choice.water, weight_of(choice.up.going))
      and is_split_of(choice.down, head)
      and is_split_of(choice.up, foot)
      and choice.water <= tank
  }

  // He lifts the first wagon exactly when all that's at the head, taken together, outweighs it.
  claim if foot.size > 0 {
    (result is not none) == (weight_of(head) + tank > foot[0].weight() + rig.friction)
  }

  claim if foot.size > 0 and result is some(choice) { choice.up.going.first() == foot[0] }

  // He leaves behind no wagon that the same weight would have lifted as well.
  claim if result is some(choice) {
    every wagon in choice.up.staying {
      not will_run(
        rig,
        weight_of(choice.down.going) + choice.water,
        weight_of(choice.up.going) + wagon.weight(),
      )
    }
  }

  // With nothing to lift, he lowers whatever will roll, and never sends water down by itself.
  claim if foot.size == 0 {
    (result is not none) == (head.size > 0 and weight_of(head) + tank > rig.friction)
  }

  // He takes only the water that there could be no run without.
  claim if result is some(choice) and choice.water > 0 {
    weight_of(head) + choice.water == first_weight(foot) + rig.friction + 1
  }

  if head.is_empty() and foot.is_empty() { return none }
  down = pick(head, rig.rope_limit)
  pull = weight_of(down.going) - rig.friction - 1
  water = max(first_weight(foot) - pull, 0)
  if water > tank { return none }
  Choice { down, up: pick(foot, pull + water), water }
}

pub fn first_weight(queue: [Wagon]) -> Int {
  claim result == if queue.size == 0 { 0 } else { queue[0].weight() }

  first = queue.first() else return 0
  first.weight()
}
