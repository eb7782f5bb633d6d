import ./wagon { Good }

const usual = Rig { friction: 5, rope_limit: 72 }

fn queue_of(cargoes: [Good?]) -> List<Wagon> {
  List.filled_by(cargoes.size, id => Wagon { id, cargo: cargoes[id], since: id })
}

fn ids(wagons: [Wagon]) -> List<Int> { wagons.map(wagon => wagon.id) }

test "empty, slate, timber and bread wagons weigh 8, 24, 18 and 12" {
  wagons = queue_of([none, :slate, :timber, :bread])
  expect wagons.map(wagon => Int(wagon.weight())) == [8, 24, 18, 12]
}

test "one slate wagon lifts two empties, but not three" {
  choice = choose(queue_of([:slate]), queue_of([none, none, none]), 0, usual) else panic("stalled")
  expect ids(choice.up.going) == [0, 1] and ids(choice.up.staying) == [2]
}

test "a tie with friction isn't enough" {
  (head, foot) = (queue_of([:slate]), queue_of([:timber]))
  expect choose(head, foot, 0, Rig { ..usual, friction: 5 }) is not none
  expect choose(head, foot, 0, Rig { ..usual, friction: 6 }) is none
}

test "the rope's limit leaves the fourth slate wagon behind" {
  choice = choose(queue_of([:slate, :slate, :slate, :slate]), [], 0, usual) else panic("stalled")
  expect ids(choice.down.going) == [0, 1, 2]
}

test "a lighter wagon fills the room that a heavy one can't use" {
  (head, foot) = (queue_of([:slate, none]), queue_of([:bread, :timber, none]))
  choice = choose(head, foot, 0, usual) else panic("stalled")
  expect ids(choice.up.going) == [0, 2]
}

test "a light wagon doesn't go ahead of a first one that's stuck" {
  expect choose(queue_of([none, none]), queue_of([:timber, none]), 0, usual) is none
}

test "water makes up just the missing weight" {
  (head, foot) = (queue_of([none]), queue_of([:timber]))
  expect choose(head, foot, 15, usual) is none
  expect choose(head, foot, 40, usual)?.water == 16
}

// Tries every set of the wagons at the head, with every amount of water.
fn some_set_lifts(head: [Wagon], first: Wagon, tank: Int, rig: Rig) -> Bool {
  var totals = List.filled_by(tank + 1, water => Int(water))
  for wagon in head {
    heavier = totals.map(total => total + wagon.weight())
    totals = Set.of(totals + heavier).keys()
  }

  totals.any(total => first.weight() + rig.friction < total <= rig.rope_limit)
}

type Tank = Int where 0 <= it <= 45

test "he lifts the first wagon whenever any set would" (
  head: List<Good?>,
  foot: List<Good?>,
  tank: Tank,
  rig: Rig,
) {
  (above, below) = (queue_of(head), queue_of(foot))
  first = below.first() else return
  lifted = choose(above, below, tank, rig)?.up.going.has(first) else false
  expect lifted == some_set_lifts(above, first, tank, rig)
}
