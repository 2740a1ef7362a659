// The shape of the data center, which is a fat tree. Racks stand in pairs, called pods. Each pod
// has two forks, and a twig joins each of its racks to each of them. A bough joins every trunk to
// one fork of every pod, so there are four equal ways from one pod to another.

pub const rack_count = 8
pub const fork_count = 8
pub const trunk_count = 4
pub const twig_count = 16
pub const cable_count = 32

pub type Rack = Int where 0 <= it < rack_count
pub type Fork = Int where 0 <= it < fork_count
pub type Trunk = Int where 0 <= it < trunk_count

// The twigs are numbered first, and then the boughs.
pub type Cable = Int where 0 <= it < cable_count

pub type Switch = rack(Rack) | fork(Fork) | trunk(Trunk)

// The first two trunks lead to each pod's left fork, and the others to its right one.
pub fn twig(rack: Rack, trunk: Trunk) -> Cable { rack * 2 + trunk / 2 }

pub fn bough(rack: Rack, trunk: Trunk) -> Cable { twig_count + rack / 2 * trunk_count + trunk }

// The switches that a cable joins, with the one that's nearer the ground first.
pub fn ends(cable: Cable) -> (Switch, Switch) {
  if cable < twig_count { return (:fork(cable / 4 * 2 + cable % 2), :rack(cable / 2)) }
  (pod, trunk) = ((cable - twig_count) / trunk_count, cable % trunk_count)
  (:trunk(trunk), :fork(pod * 2 + trunk / 2))
}

pub data Route { from: Rack, to: Rack, trunk: Trunk } where from != to

// Two racks of one pod meet at a fork, and don't go all the way down to the trunk.
pub fn Route.length(self) -> Int {
  if @from / 2 == @to / 2 { 2 } else { 4 }
}

// The cable that's crossed after `hop` others.
pub fn Route.cable(self, hop: Int) -> Cable {
  require 0 <= hop < @length()

  if hop == 0 { return twig(@from, @trunk) }
  if hop == @length() - 1 { return twig(@to, @trunk) }
  bough(if hop == 1 { @from } else { @to }, @trunk)
}

// A route goes down the tree for its first half, and up for its second.
pub fn Route.is_climbing(self, hop: Int) -> Bool { hop >= @length() / 2 }

pub fn Route.crosses(self, cable: Cable) -> Bool {
  claim result == any hop in 0..@length() { @cable(hop) == cable }

  proof if @length() == 4 {
    hop_is_crossed(self, 1)
    hop_is_crossed(self, 2)
  }

  is_twig = cable == twig(@from, @trunk) or cable == twig(@to, @trunk)
  is_bough = cable == bough(@from, @trunk) or cable == bough(@to, @trunk)
  is_twig or (is_bough and @length() == 4)
}

// This shows the prover which hops to try for the `any` above.
proof fn hop_is_crossed(route: Route, hop: Int) {
  require 0 <= hop < route.length()

  claim any other in 0..route.length() { route.cable(other) == route.cable(hop) }
}

pub fn Route.by_way_of(self, trunk: Trunk) -> Route {
  claim result.from == @from and result.to == @to and result.trunk == trunk

  Route { ..self, trunk }
}

// The switch that a route leaves on this hop, and the one that it comes to.
pub fn Route.stops(self, hop: Int) -> (Switch, Switch) {
  require 0 <= hop < @length()

  (lower, upper) = ends(@cable(hop))
  if @is_climbing(hop) { (lower, upper) } else { (upper, lower) }
}

// Every route is an unbroken chain of cables from its first rack to its last.
pub proof fn routes_join_their_racks(route: Route) {
  claim route.stops(0).0 == Switch.rack(route.from)
  claim route.stops(route.length() - 1).1 == Switch.rack(route.to)
  claim every hop in 1..route.length() { route.stops(hop - 1).1 == route.stops(hop).0 }

  // One between pods goes through its own trunk, and none crosses a cable twice.
  claim route.from / 2 == route.to / 2 or route.stops(1).1 == Switch.trunk(route.trunk)
  claim every hop in 0..route.length() {
    every earlier in 0..hop { route.cable(earlier) != route.cable(hop) }
  }
}
