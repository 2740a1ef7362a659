import ./tree { Rack }

fn herd_of(wishes: [(Rack, Rack, Trunk, demand.Demand)]) -> List<Elephant> {
  List.filled_by(wishes.size, id => {
    (from, to, trunk, wanted) = wishes[id]
    Elephant { id, route: Route { from, to, trunk }, demand: wanted }
  })
}

fn chosen(herd: [Elephant], cables: Cables = Cables()) -> (Int, Trunk)? {
  choose(herd, cables).map(move => (move.elephant.id, move.to))
}

expect chosen([]) is none

test "of two that collide, the younger is moved" {
  expect chosen(herd_of([(0, 7, 0, 12), (1, 4, 0, 12)])) == some((1, 1))
}

test "two that fill a cable exactly are left alone, and one more packet parts them" {
  expect chosen(herd_of([(0, 7, 0, 6), (1, 4, 0, 6)])) is none
  expect chosen(herd_of([(0, 7, 0, 7), (1, 4, 0, 6)])) == some((1, 1))
}

test "the emptiest trunk is chosen over the first that has room" {
  expect chosen(herd_of([(0, 7, 0, 12), (0, 2, 1, 4), (1, 4, 0, 6)])) == some((2, 2))
}

test "an elephant stays where it is if no trunk has room for all of its demand" {
  expect chosen(herd_of([(0, 2, 0, 8), (0, 4, 2, 8), (0, 6, 0, 8)])) is none
}

test "an elephant is moved off a snipped cable, unless it's cut off altogether" {
  var cables = Cables()
  cables.snip(tree.twig(0, 0))
  expect chosen(herd_of([(0, 7, 1, 12)]), cables) == some((0, 2))
  cables.snip(tree.twig(0, 2))
  expect chosen(herd_of([(0, 7, 1, 0)]), cables) is none
}

test "moves come to an end, and none is made twice" (routes: Map<Int, Route>) {
  var herd = demand.estimate(routes, Cables()), moved = Set<Int>()
  while choose(herd, Cables()) is some(move) {
    expect not moved.has(move.elephant.id)
    moved.add(move.elephant.id)
    for edit one in herd {
      if one.id == move.elephant.id { one.route = move.new_route() }
    }
  }
}
