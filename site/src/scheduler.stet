// Chooses an elephant to move, and where to. It only plans for elephants, and leaves the mice to
// squeeze in where they can.
import ./cables { Cables, capacity }
import ./demand { Elephant }
import ./tree { Cable, Route, Trunk, trunk_count }

pub data Move { elephant: Elephant, to: Trunk }

pub fn Move.new_route(self) -> Route {
  claim result == Route { from: @elephant.route.from, to: @elephant.route.to, trunk: @to }

  @elephant.route.by_way_of(@to)
}

// What all of the other elephants want of a cable.
fn booked(herd: [Elephant], except: Int, cable: Cable) -> Int {
  herd.sum(other => if other.id != except and other.route.crosses(cable) {
    other.demand
  } else {
    0
  })
}

// Whether the elephants on a cable want more than it could carry.
pub fn is_overbooked(herd: [Elephant], cable: Cable) -> Bool {
  herd.filter(one => one.route.crosses(cable)).sum(one => one.demand) > capacity
}

// On this route, each cable is whole, and could carry the elephant's demand on top of all the
// others'.
pub spec fn fits(one: Elephant, route: Route, herd: [Elephant], cables: Cables) -> Bool {
  every hop in 0..route.length() {
    cable = route.cable(hop)
    cables.regrowth[cable] == 0
      and one.demand + wanted_by_others(one, herd, cable) <= cables.allowance(cable)
  }
}

// The rule has its own sum, so that a slip in `booked` can't change it too.
spec fn wanted_by_others(one: Elephant, herd: [Elephant], cable: Cable) -> Int {
  herd.sum(other => if other.id == one.id or not other.route.crosses(cable) {
    0
  } else {
    other.demand
  })
}

// What's left for this elephant on the tightest cable of a route. It's negative if that's snipped,
// or overbooked already.
fn room(one: Elephant, route: Route, herd: [Elephant], cables: Cables) -> Int {
  claim (result >= one.demand) == fits(one, route, herd, cables)

  if not cables.is_open(route) { return -1 }
  var least = capacity
  for hop in 0..route.length() {
    least = min(least, capacity - booked(herd, one.id, route.cable(hop)))
  }

  least
}

// One that's on a snipped cable, or cut off altogether, lacks room too.
pub fn lacks_room(one: Elephant, herd: [Elephant], cables: Cables) -> Bool {
  claim result == not fits(one, one.route, herd, cables)

  room(one, one.route, herd, cables) < one.demand
}

// What a trunk says to an elephant that's being carried. A refusal has the cable that's to blame.
pub type Sign = here_now | snipped(Cable) | has_room | no_room(Cable)

// Between two racks of one pod, two trunks give the same cables.
pub spec fn is_same_path(a: Route, b: Route) -> Bool {
  a.length() == b.length() and every hop in 0..a.length() { a.cable(hop) == b.cable(hop) }
}

// This shows the prover which hop to try for the `every` above.
proof fn hop_is_shared(a: Route, b: Route, hop: Int) {
  require 0 <= hop < a.length()

  claim if is_same_path(a, b) { a.cable(hop) == b.cable(hop) }
}

pub fn sign(one: Elephant, trunk: Trunk, herd: [Elephant], cables: Cables) -> Sign {
  spec path = one.route.by_way_of(trunk)
  claim (result == :here_now) == is_same_path(path, one.route)
  claim (result == :has_room)
    == (not is_same_path(path, one.route) and fits(one, path, herd, cables))
  claim if result is :snipped(cable) { cables.is_first_cut(cable, path) }
  claim if result is :no_room(cable) {
    cables.is_open(path) and is_most_wanted(cable, one, path, herd)
  }

  // The cable that's blamed is never one that could have carried them all.
  claim if result is :no_room(cable) { one.demand + wanted_by_others(one, herd, cable) > capacity }

  route = one.route.by_way_of(trunk)

  // The second cable is as far down the tree as a route goes, so it settles all the others.
  proof hop_is_shared(route, one.route, 1)
  if route.cable(1) == one.route.cable(1) { return :here_now }
  if cables.first_cut(route) is some(cable) { return :snipped(cable) }
  if room(one, route, herd, cables) >= one.demand { return :has_room }
  :no_room(most_wanted(one, route, herd))
}

// The others want no more of any cable on the route, and less of each that's nearer the sender.
spec fn is_most_wanted(cable: Cable, one: Elephant, route: Route, herd: [Elephant]) -> Bool {
  most = wanted_by_others(one, herd, cable)
  any at in 0..route.length() {
    route.cable(at) == cable and every hop in 0..route.length() {
      wanted = wanted_by_others(one, herd, route.cable(hop))
      if hop < at { wanted < most } else { wanted <= most }
    }
  }
}

fn most_wanted(one: Elephant, route: Route, herd: [Elephant]) -> Cable {
  claim is_most_wanted(result, one, route, herd)

  var at = 0
  for hop in 1..route.length() {
    invariant 0 <= at < hop and every seen in 0..hop {
      wanted_by_others(one, herd, route.cable(seen)) + Int(seen < at)
        <= wanted_by_others(one, herd, route.cable(at))
    }

    if booked(herd, one.id, route.cable(hop)) > booked(herd, one.id, route.cable(at)) { at = hop }
  }

  route.cable(at)
}

// The emptiest of the trunks that have room for this elephant.
pub fn best_trunk(one: Elephant, herd: [Elephant], cables: Cables) -> Trunk? {
  claim if result is some(trunk) {
    fits(one, one.route.by_way_of(trunk), herd, cables)
  } else {
    every trunk in 0..trunk_count { not fits(one, one.route.by_way_of(trunk), herd, cables) }
  }

  var best: Trunk? = none, most_room = one.demand - 1
  for trunk in 0..trunk_count {
    found = room(one, one.route.by_way_of(trunk), herd, cables)
    if found > most_room { (best, most_room) = (trunk, found) }
  }

  best
}

// It's short of room, and would have enough on some other trunk.
pub spec fn could_be_helped(one: Elephant, herd: [Elephant], cables: Cables) -> Bool {
  not fits(one, one.route, herd, cables)
    and any trunk in 0..trunk_count { fits(one, one.route.by_way_of(trunk), herd, cables) }
}

// Finds an elephant that's short of room and could have enough on another trunk. The one whose id
// is `preferred` comes first. After that it's the youngest, so that the newcomer gives way. The one
// that's `carried` is left alone, but its demand counts.
pub fn choose(
  herd: [Elephant],
  cables: Cables,
  preferred: Int? = none,
  carried: Int? = none,
) -> Move? {
  claim if result is some(move) { move.elephant.id != carried }
  claim if result is some(move) {
    herd.has(move.elephant) and fits(move.elephant, move.new_route(), herd, cables)
  }

  // It never disturbs one that has room already, or sends one to a snipped cable.
  claim if result is some(move) {
    not fits(move.elephant, move.elephant.route, herd, cables) and cables.is_open(move.new_route())
  }

  // It does nothing only if no single move would help.
  claim if result is none {
    every one in herd { one.id == carried or not could_be_helped(one, herd, cables) }
  }

  claim every one in herd {
    if one.id == preferred and one.id != carried and could_be_helped(one, herd, cables) {
      result?.elephant.id == one.id
    }
  }

  claim never panics
  claim terminates

  for one in herd {
    if one.id == preferred and one.id != carried and help(one, herd, cables) is some(move) {
      return move
    }
  }

  for one in reverse herd {
    if one.id != carried and help(one, herd, cables) is some(move) { return move }
  }

  none
}

pub fn help(one: Elephant, herd: [Elephant], cables: Cables) -> Move? {
  if not lacks_room(one, herd, cables) { return none }
  Move { elephant: one, to: try best_trunk(one, herd, cables) }
}

// The harm that a move could do is to cause the next collision. So once it's made, the elephant
// has room, and so has every other that had room before. That goes for any move that fits, which
// the owl's and the student's both do.
pub proof fn a_move_cramps_nobody(herd: [Elephant], cables: Cables, at: Int, move: Move) {
  require herd.all_distinct(one => one.id)
  require fits(move.elephant, move.new_route(), herd, cables)
    and 0 <= at < herd.size
    and herd[at] == move.elephant

  spec after = herd.with_item_at(at, Elephant { ..move.elephant, route: move.new_route() })
  claim every k, one in after {
    if k == at or fits(one, one.route, herd, cables) { fits(one, one.route, after, cables) }
  }

  // What the others want of a cable is its total, less the elephant's own part.
  others_want_the_rest(herd)
  others_want_the_rest(after)

  // The totals rise only on the new route, where there was room.
  prove every cable in 0..tree.cable_count {
    wanted_of(after, cable)
      == wanted_of(herd, cable) - wants(herd[at], cable) + wants(after[at], cable)
  }

  prove every cable in 0..tree.cable_count {
    if move.new_route().crosses(cable) { wanted_of(after, cable) <= cables.allowance(cable) }
  }
}

spec fn wants(one: Elephant, cable: Cable) -> Int {
  if one.route.crosses(cable) { one.demand } else { 0 }
}

spec fn wanted_of(herd: [Elephant], cable: Cable) -> Int { herd.sum(one => wants(one, cable)) }

proof fn others_want_the_rest(herd: [Elephant]) {
  require herd.all_distinct(one => one.id)

  claim every at in 0..herd.size {
    every cable in 0..tree.cable_count {
      wanted_by_others(herd[at], herd, cable) == wanted_of(herd, cable) - wants(herd[at], cable)
    }
  } by {
    // The two sums differ only in the elephant's own part.
    sum_differs_at(
      herd,
      at,
      one => wants(one, cable),
      other => if other.id == herd[at].id or not other.route.crosses(cable) {
        0
      } else {
        other.demand
      },
    )
  }
}
