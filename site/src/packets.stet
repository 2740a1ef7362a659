// Packets on their way through the tree. In a beat, each one crosses a cable or waits at a switch.
import ./cables { Cables }
import ./tree { Cable, Route, cable_count }

// `number` is the packet's place in its transfer. It keeps the route that it set out on, even if
// its transfer is moved. `hops` counts the cables that it has crossed, and `is_moving` says whether
// it crossed one in the latest beat.
pub data Packet { transfer: Int, number: Int, route: Route, hops: Int = 0, is_moving: Bool = false }
  where (if is_moving { 1 } else { 0 }) <= hops <= route.length()

pub fn Packet.has_arrived(self) -> Bool { @hops == @route.length() }

pub fn Packet.next_cable(self) -> Cable? {
  if @has_arrived() { none } else { @route.cable(@hops) }
}

pub fn Packet.is_crossing(self, cable: Cable) -> Bool {
  @is_moving and @route.cable(@hops - 1) == cable
}

// How many packets crossed this cable in the latest beat.
pub fn load(packets: [Packet], cable: Cable) -> Int {
  packets.count(packet => packet.is_crossing(cable))
}

// How many packets found this cable full in the latest beat.
pub fn queue(packets: [Packet], cable: Cable) -> Int {
  packets.count(packet => not packet.is_moving and packet.next_cable() == cable)
}

// A packet gets ahead only by a crossing that `load` counts, and nothing else about it changes.
pub spec fn is_next_step(before: Packet, after: Packet) -> Bool {
  after.transfer == before.transfer
    and after.number == before.number
    and after.route == before.route
    and after.hops == before.hops + (if after.is_moving { 1 } else { 0 })
}

// Moves the packets on by one beat. Earlier ones go first, so with the oldest at the front of the
// list, none is overtaken for ever.
pub fn forward(packets: [Packet], cables: Cables) -> List<Packet> {
  claim result.size == packets.size
  claim every at in 0..packets.size { is_next_step(packets[at], result[at]) }
  claim every cable in 0..cable_count { load(result, cable) <= cables.limit(cable) }

  // No packet waits for a cable that has room.
  claim every packet in result {
    if not packet.is_moving and packet.next_cable() is some(cable) {
      load(result, cable) == cables.limit(cable)
    }
  }

  var loads = List.filled(cable_count, 0), moved = List<Packet>()
  for at, packet in packets {
    invariant moved.size == at and every done in 0..at { is_next_step(packets[done], moved[done]) }
    invariant every cable in 0..cable_count {
      load(moved, cable) == loads[cable] <= cables.limit(cable)
    }

    invariant every done in moved {
      if not done.is_moving and done.next_cable() is some(full) {
        loads[full] == cables.limit(full)
      }
    }

    if packet.next_cable() is some(cable) and loads[cable] < cables.limit(cable) {
      loads[cable] += 1
      moved.push(Packet { ..packet, hops: packet.hops + 1, is_moving: true })
    } else {
      moved.push(Packet { ..packet, is_moving: false })
    }
  }

  moved
}
