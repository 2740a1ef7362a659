// Packets on their way through the tree. In a beat, each one crosses a cable or waits at a switch.
import ./cables { Cables }
import ./tree { Cable, Route, cable_count }

// `number` is the packet's place in its transfer. It keeps the route that it set out on, even if
// its transfer is moved. `hops` counts the cables that it has crossed, and `is_moving` says whether
// it crossed one in the latest beat.
pub data Packet { transfer: Int, number: Int, route: Route, hops: Int = 0, is_moving: Bool = false }
  where (if is_moving { 1 } else { 0 }) <= hops <= route.length()

pub fn Packet.has_arrived(self) -> Bool { @hops == @route.length() }

pub fn Packet.next_cable(self) -> Cable? {
  if @has_arrived() { none } else { @route.cable(@hops) }
}

pub fn Packet.is_crossing(self, cable: Cable) -> Bool {
  @is_moving and @route.cable(@hops - 1) == cable
}

// How many packets crossed this cable in the latest beat.
pub fn load(packets: [Packet], cable: Cable) -> Int {
  packets.count(packet => packet.is_crossing(cable))
}

// How many packets found this cable full in the latest beat.
pub fn queue(packets: [Packet], cable: Cable) -> Int {
  packets.count(packet => not packet.is_moving and packet.next_cable() == cable)
}

// A packet gets ahead only by a crossing that `load` counts, and nothing else about it changes.
pub spec fn is_next_step(before: Packet, after: Packet) -> Bool {
  after.transfer == before.transfer
    and after.number == before.number
    and after.route == before.route
    and after.hops == before.hops + (if after.is_moving { 1 } else { 0 })
}

// It hasn't arrived, and its next cable is whole.
pub spec fn Packet.can_go_on(self, cables: Cables) -> Bool {
  @hops < @route.length() and cables.regrowth[@route.cable(@hops)] == 0
}

// What one beat may do to the packets on the tree. Those that can go on keep their order, and new
// ones follow them. Each crosses one cable at most, no cable carries more than it's allowed, and a
// packet waits only for one that's full.
pub spec fn is_a_beat_on(before: [Packet], after: [Packet], cables: Cables) -> Bool {
  stayed = before.filter(packet => packet.can_go_on(cables))
  takes_single_steps(stayed, after)
    and (every cable in 0..cable_count {
      traffic(stayed, after, cable) == load(after, cable) <= cables.allowance(cable)
    })
    and every packet in after {
      packet.is_moving
        or (packet.hops < packet.route.length()
          and load(after, packet.route.cable(packet.hops))
            == cables.allowance(packet.route.cable(packet.hops)))
    }
}

pub spec fn takes_single_steps(before: [Packet], after: [Packet]) -> Bool {
  before.size <= after.size and every at, packet in after {
    if at < before.size {
      is_next_step(before[at], packet)
    } else {
      packet.hops == Int(packet.is_moving)
    }
  }
}

// How many packets got across this cable. This goes by where they were and where they are, and not
// by their marks. The extra ones at the end of `after` set out from their racks.
spec fn traffic(before: [Packet], after: [Packet], cable: Cable) -> Int {
  range_list(0, after.size).count(at => {
    start = if at < before.size { before[at].hops } else { 0 }
    any hop in start..after[at].hops { after[at].route.cable(hop) == cable }
  })
}

// So the load that the page shows is the real traffic.
pub proof fn loads_are_traffic(before: [Packet], after: [Packet]) {
  require takes_single_steps(before, after)

  claim every cable in 0..cable_count { traffic(before, after, cable) == load(after, cable) }
}

// At most this many steps are left for these packets. Each has up to four cables to cross, and then
// has to be received.
pub spec fn steps_left(packets: [Packet]) -> Int {
  claim result >= 0

  packets.sum(packet => 5 - packet.hops)
}

// Moves the packets on by one beat. Earlier ones go first, so with the oldest at the front of the
// list, none is overtaken for ever.
pub fn forward(packets: [Packet], cables: Cables) -> List<Packet> {
  claim result.size == packets.size
  claim every at in 0..packets.size { is_next_step(packets[at], result[at]) }
  claim every cable in 0..cable_count { load(result, cable) <= cables.limit(cable) }
  claim steps_left(result) == steps_left(packets) - result.count(packet => packet.is_moving)

  // The oldest packet always gets on, if its cable is whole.
  claim if packets.first() is some(oldest) and oldest.can_go_on(cables) { result[0].is_moving }

  // No packet waits for a cable that has room.
  claim every packet in result {
    if not packet.is_moving and packet.next_cable() is some(cable) {
      load(result, cable) == cables.limit(cable)
    }
  }

  var loads = List.filled(cable_count, 0), moved = List<Packet>()
  for at, packet in packets {
    invariant moved.size == at and every done in 0..at { is_next_step(packets[done], moved[done]) }
    invariant every cable in 0..cable_count {
      load(moved, cable) == loads[cable] <= cables.limit(cable)
    }

    invariant every done in moved {
      if not done.is_moving and done.next_cable() is some(full) {
        loads[full] == cables.limit(full)
      }
    }

    if packet.next_cable() is some(cable) and loads[cable] < cables.limit(cable) {
      loads[cable] += 1
      moved.push(Packet { ..packet, hops: packet.hops + 1, is_moving: true })
    } else {
      moved.push(Packet { ..packet, is_moving: false })
    }
  }

  moved
}
