// Estimates what each elephant could use if only its two racks held it back. What it's getting now
// would be a poor guide, since a collision is just what keeps that low.
import ./cables { Cables, capacity }
import ./tree { Rack, Route, rack_count }

// In packets per beat. A transfer follows one route, so it can't use more than a cable carries.
pub type Demand = Int where 0 <= it <= capacity

pub data Elephant { id: Int, route: Route, demand: Demand = 0 }

// What a rack can send and receive in a beat, over those of its two twigs that are whole.
pub fn supply(cables: Cables, rack: Rack) -> Int {
  cables.limit(tree.twig(rack, 0)) + cables.limit(tree.twig(rack, tree.trunk_count - 1))
}

spec fn asked_of(herd: [Elephant], rack: Rack) -> Int {
  herd.sum(one => if one.route.from == rack or one.route.to == rack { one.demand } else { 0 })
}

spec fn is_accounted_for(spare: [Int], herd: [Elephant], cables: Cables) -> Bool {
  every rack in 0..rack_count {
    spare[rack] >= 0 and spare[rack] + asked_of(herd, rack) == supply(cables, rack)
  }
}

// Shares out each rack's supply fairly, by dealing one packet at a time to each elephant whose
// racks both have one to spare.
pub fn estimate(routes: Map<Int, Route>, cables: Cables) -> List<Elephant> {
  claim result.map(one => one.id) == routes.keys()
  claim every one in result { routes.get(one.id) == one.route }
  claim every rack in 0..rack_count { asked_of(result, rack) <= supply(cables, rack) }

  var herd = routes.map((id, route) => Elephant { id, route })
  var spare = List.filled_by(rack_count, rack => supply(cables, rack))
  for _ in 0..capacity {
    invariant is_accounted_for(spare, herd, cables)

    for at in 0..herd.size {
      (from, to) = (herd[at].route.from, herd[at].route.to)
      if spare[from] == 0 or spare[to] == 0 { continue }
      herd[at].demand += 1
      spare[from] -= 1
      spare[to] -= 1
    }
  }

  herd
}
