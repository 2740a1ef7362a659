import ./tree { Rack }

fn herd_of(wishes: [(Rack, Rack, Trunk, demand.Demand)]) -> List<Elephant> {
  List.filled_by(wishes.size, id => {
    (from, to, trunk, wanted) = wishes[id]
    Elephant { id, route: Route { from, to, trunk }, demand: wanted }
  })
}

fn chosen(herd: [Elephant], cables: Cables = Cables()) -> (Int, Trunk)? {
  choose(herd, cables).map(move => (move.elephant.id, move.to))
}

expect chosen([]) is none

test "of two that collide, the younger is moved" {
  expect chosen(herd_of([(0, 7, 0, 12), (1, 4, 0, 12)])) == some((1, 1))
}

test "two that fill a cable exactly are left alone, and one more packet parts them" {
  expect chosen(herd_of([(0, 7, 0, 6), (1, 4, 0, 6)])) is none
  expect chosen(herd_of([(0, 7, 0, 7), (1, 4, 0, 6)])) == some((1, 1))
}

test "the emptiest trunk is chosen over the first that has room" {
  expect chosen(herd_of([(0, 7, 0, 12), (0, 2, 1, 4), (1, 4, 0, 6)])) == some((2, 2))
}

test "an elephant stays where it is if no trunk has room for all of its demand" {
  expect chosen(herd_of([(0, 2, 0, 8), (0, 4, 2, 8), (0, 6, 0, 8)])) is none
}

test "an elephant is moved off a snipped cable, unless it's cut off altogether" {
  var cables = Cables()
  cables.snip(tree.twig(0, 0))
  expect chosen(herd_of([(0, 7, 1, 12)]), cables) == some((0, 2))
  cables.snip(tree.twig(0, 2))
  expect chosen(herd_of([(0, 7, 1, 0)]), cables) is none
}

test "moves come to an end, and none is made twice" (routes: Map<Int, Route>) {
  var herd = demand.estimate(routes, Cables()), moved = Set<Int>()
  while choose(herd, Cables()) is some(move) {
    expect not moved.has(move.elephant.id)
    moved.add(move.elephant.id)
    for edit one in herd {
      if one.id == move.elephant.id { one.route = move.new_route() }
    }
  }
}

fn signs_of_first(herd: [Elephant], cables: Cables = Cables()) -> List<Sign> {
  List.filled_by(trunk_count, trunk => sign(herd[0], trunk, herd, cables))
}

test "between two racks of one pod, two trunks give the path that an elephant has" {
  expect signs_of_first(herd_of([(0, 1, 0, 12)])) == [:here_now, :here_now, :has_room, :has_room]
}

test "a sign names the first snip from the sender, unless the elephant is there now" {
  var cables = Cables()
  for cable in [tree.twig(0, 0), tree.bough(7, 1), tree.bough(0, 2)] { cables.snip(cable) }

  // Violet has no room either, but the snip comes first.
  expect signs_of_first(herd_of([(7, 0, 0, 12), (6, 2, 2, 12)]), cables)
    == [:here_now, :snipped(tree.bough(7, 1)), :snipped(tree.bough(0, 2)), :has_room]
}

test "a sign blames the cable that the others want most of, and on a tie the first from the sender" {
  (near, far, expected) = each(
    (4, 4, Sign.has_room),
    (5, 5, Sign.no_room(tree.bough(7, 1))),
    (5, 6, Sign.no_room(tree.bough(0, 1))),
  )
  expect signs_of_first(herd_of([(7, 0, 0, 8), (1, 2, 1, far), (6, 4, 1, near)]))[1] == expected
}
