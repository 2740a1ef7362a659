// Estimates what each elephant could use if only its two racks held it back. What it's getting now
// would be a poor guide, since a collision is just what keeps that low.
import ./cables { Cables, capacity }
import ./tree { Rack, Route, Switch, cable_count, rack_count }

// In packets per beat. A transfer follows one route, so it can't use more than a cable carries.
// It's 0 for one that's cut off, but also at a rack that has more elephants than packets to share.
pub type Demand = Int where 0 <= it <= capacity

pub data Elephant { id: Int, route: Route, demand: Demand = 0 }

// What a rack can send and receive in a beat, over those of its two twigs that are whole.
pub fn supply(cables: Cables, rack: Rack) -> Int {
  claim result == allowed_at(cables, rack)

  cables.limit(tree.twig(rack, 0)) + cables.limit(tree.twig(rack, tree.trunk_count - 1))
}

// One of its racks has no cable left.
pub fn Elephant.is_cut_off(self, cables: Cables) -> Bool {
  claim result == (allowed_at(cables, @route.from) == 0 or allowed_at(cables, @route.to) == 0)

  supply(cables, @route.from) == 0 or supply(cables, @route.to) == 0
}

// The rule finds a rack's cables for itself, so that a slip in `supply` can't change it too.
spec fn allowed_at(cables: Cables, rack: Rack) -> Int {
  range_list(0, cable_count)
    .sum(cable => if tree.ends(cable).1 == Switch.rack(rack) { cables.allowance(cable) } else { 0 })
}

spec fn Elephant.uses(self, rack: Rack) -> Bool { @route.from == rack or @route.to == rack }

spec fn asked_of(herd: [Elephant], rack: Rack) -> Int {
  herd.sum(one => if one.uses(rack) { one.demand } else { 0 })
}

// No rack is asked for more than its cables can carry. An elephant gets less than a whole cable
// only if one of its racks is full, and none there has more than one packet over it. That's called
// max-min fairness.
pub spec fn is_fair(herd: [Elephant], cables: Cables) -> Bool {
  (every rack in 0..rack_count { asked_of(herd, rack) <= allowed_at(cables, rack) })
    and every one in herd { one.demand == capacity or is_held_back(one, herd, cables) }
}

spec fn is_held_back(one: Elephant, herd: [Elephant], cables: Cables) -> Bool {
  is_bottleneck(one.route.from, one, herd, cables) or is_bottleneck(one.route.to, one, herd, cables)
}

spec fn is_bottleneck(rack: Rack, one: Elephant, herd: [Elephant], cables: Cables) -> Bool {
  asked_of(herd, rack) == allowed_at(cables, rack)
    and every rival in herd { not rival.uses(rack) or rival.demand <= one.demand + 1 }
}

// The elephants that a rack sends or receives.
pub fn sharing(herd: [Elephant], rack: Rack) -> List<Elephant> {
  herd.filter(one => one.route.from == rack or one.route.to == rack)
}

// The rack that keeps it from wanting a whole cable, which is the sender if both do.
pub fn Elephant.held_back_by(self, herd: [Elephant], cables: Cables) -> Rack? {
  claim (result is none) == (@demand == capacity)
  claim if result is some(rack) and herd.has(self) and is_fair(herd, cables) {
    is_bottleneck(rack, self, herd, cables)
      and rack
        == (if is_bottleneck(@route.from, self, herd, cables) { @route.from } else { @route.to })
  }

  if @demand == capacity { return none }
  rivals = sharing(herd, @route.from)
  is_full = rivals.sum(rival => rival.demand) == supply(cables, @route.from)
  if is_full and rivals.all(rival => rival.demand <= @demand + 1) { @route.from } else { @route.to }
}

spec fn is_accounted_for(spare: [Int], herd: [Elephant], cables: Cables) -> Bool {
  every rack in 0..rack_count {
    spare[rack] >= 0 and spare[rack] + asked_of(herd, rack) == allowed_at(cables, rack)
  }
}

// Shares out each rack's supply fairly, by dealing one packet at a time to each elephant whose
// racks both have one to spare.
pub fn estimate(routes: Map<Int, Route>, cables: Cables) -> List<Elephant> {
  claim result.map(one => one.id) == routes.keys()
  claim every one in result { routes.get(one.id) == one.route }
  claim is_fair(result, cables)
  claim never panics
  claim terminates

  var herd = routes.map((id, route) => Elephant { id, route })
  var spare = List.filled_by(rack_count, rack => supply(cables, rack))
  for round in 0..capacity {
    // No elephant has had more than a packet a round.
    invariant every one in herd { one.demand <= round }

    // Each has had one in every round so far, or else it's held back for good.
    invariant every one in herd { one.demand == round or is_held_back(one, herd, cables) }

    for at in 0..herd.size {
      invariant is_accounted_for(spare, herd, cables)
      invariant every k, one in herd { one.demand <= round + Int(k < at) }
      invariant every k, one in herd {
        one.demand == round + Int(k < at) or is_held_back(one, herd, cables)
      }

      (from, to) = (herd[at].route.from, herd[at].route.to)
      if spare[from] == 0 or spare[to] == 0 { continue }
      herd[at].demand += 1
      spare[from] -= 1
      spare[to] -= 1
    }
  }

  herd
}
