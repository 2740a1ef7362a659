fn demands(pairs: [(Rack, Rack)], cables: Cables = Cables()) -> List<Int> {
  var routes = Map<Int, Route>()
  for id, (from, to) in pairs { routes[id] = Route { from, to, trunk: 0 } }
  estimate(routes, cables).map(one => one.demand)
}

expect demands([]) == []

test "two elephants can each have a whole cable, even from one rack" {
  expect demands([(0, 2), (0, 4)]) == [12, 12]
}

test "a busy rack is shared evenly, whichever way its elephants go" {
  expect demands([(0, 2), (4, 0), (0, 6)]) == [8, 8, 8]
}

test "what one elephant can't use at a rack is left for the others" {
  // Rack 0 holds its four to 6 each, which leaves 18 at rack 2 for the last two.
  expect demands([(0, 2), (0, 3), (0, 4), (0, 5), (6, 2), (7, 2)]) == [6, 6, 6, 6, 9, 9]
}

test "a snipped twig halves a rack's supply, and two leave it none" {
  var cables = Cables()
  cables.snip(tree.twig(0, 0))
  expect demands([(0, 2), (0, 4), (1, 6)], cables) == [6, 6, 12]
  cables.snip(tree.twig(0, 3))
  expect demands([(0, 2), (0, 4), (1, 6)], cables) == [0, 0, 12]
}

// This is what's called max-min fairness, to within the one packet that can't be split.
test "an elephant is held back only by a full rack where none has much more" (
  routes: Map<Int, Route>,
  snipped: List<tree.Cable>,
) {
  var cables = Cables()
  for cable in snipped { cables.snip(cable) }
  herd = estimate(routes, cables)
  for one in herd {
    expect one.demand == capacity or [one.route.from, one.route.to].any(rack => {
      rivals = herd.filter(other => other.route.from == rack or other.route.to == rack)
      rivals.sum(rival => rival.demand) == supply(cables, rack)
        and rivals.all(rival => rival.demand <= one.demand + 1)
    })
  }
}
