// The transfers, their packets and the cables. Other modules can only change a Network through
// these methods, so its rules hold whatever they do.
import ./cables { Cables, capacity }
import ./demand { Elephant }
import ./packets { Packet }
import ./scheduler { Move, Sign }
import ./transfers { Transfer, threshold }
import ./tree { Cable, Route, Trunk, cable_count }

// A sender keeps no more packets than this on their way, which is just enough to fill a route. So
// it slows down when its packets have to queue.
const window = 4 * capacity

pub type Network {
  pub readonly transfers: Map<Int, Transfer> = Map(),
  pub readonly packets: List<Packet> = [],
  pub readonly cables: Cables = Cables(),
  pub readonly next_id: Int = 0,
}
  // Each packet that a transfer began with is in exactly one place, and it has no others.
  claim every id, transfer in @transfers {
    every number: Int {
      transfer.copies(number) + on_the_way(@packets, id, number) == transfer.began_with(number)
    }
  }
  // Each packet is on its way between its own transfer's racks.
  claim every packet in @packets {
    @transfers.get(packet.transfer) is some(transfer)
      and transfer.route.from == packet.route.from
      and transfer.route.to == packet.route.to
  }
  claim every id, _ in @transfers { id < @next_id }
  // These hold of any method that's added later, too.
  claim every pub method except [snip, mend, beat] { identical(@cables, old @cables) }
  claim every pub method except [beat] { @packets == old @packets }
  claim every pub method except [reroute, move, beat] {
    every id, was in old @transfers { @transfers.get(id) == was }
  }
  claim every method except [start] { @is_no_fuller_than(old self) }
  claim every pub method except [start] {
    @next_id == old @next_id and every id, _ in @transfers { (old @transfers).has(id) }
  }

spec fn on_the_way(all: [Packet], id: Int, number: Int) -> Int {
  all.count(packet => packet.transfer == id and packet.number == number)
}

// Each transfer that's in `before` is in `after` too, with the same size and on the same route.
spec fn keeps_all(before: Map<Int, Transfer>, after: Map<Int, Transfer>) -> Bool {
  every id, was in before { is_kept(was, after.get(id)) }
}

spec fn is_kept(was: Transfer, now: Transfer?) -> Bool {
  now is some(transfer) and transfer.size == was.size and transfer.route == was.route
}

// The numbers of this transfer's packets that have crossed the whole of their routes.
pub spec fn arrivals(all: [Packet], id: Int) -> [Int] {
  all
    .filter(packet => packet.transfer == id and packet.hops == packet.route.length())
    .map(packet => packet.number)
}

// At most this many steps are left until every packet has been received. One that's still with its
// sender takes a step to be sent, and then up to five more.
pub spec fn Network.work_left(self) -> Int {
  claim result >= 0

  @transfers.values().sum(transfer => 6 * transfer.waiting.size) + packets.steps_left(@packets)
}

pub spec fn Network.count_over(self, size: Int) -> Int {
  @transfers.values().count(transfer => transfer.size > size)
}

pub spec fn Network.count_up_to(self, size: Int) -> Int {
  @transfers.values().count(transfer => transfer.size <= size)
}

// It has no more transfers than it had, on either side of any size.
spec fn Network.is_no_fuller_than(self, before: Network) -> Bool {
  every size: Int {
    @count_over(size) <= before.count_over(size) and @count_up_to(size) <= before.count_up_to(size)
  }
}

// What a beat did. `dropped` has the packets that met a snipped cable, and will be sent again.
pub data Report { delivered: Int, dropped: List<Packet>, finished: Map<Int, Transfer> }

pub fn Network.new() -> Network { Network {} }

// Returns the new transfer's id.
pub fn Network.start(edit self, route: Route, size: Size) -> Int {
  // Whoever starts a transfer has to show that every cable on its path is whole.
  proved require every hop in 0..route.length() { @cables.regrowth[route.cable(hop)] == 0 }

  claim result == old @next_id and @next_id == result + 1
  claim @transfers.get(result) is some(new)
    and new.route == route
    and new.size == size
    and new.received.is_empty()
  claim every id, _ in @transfers { id == result or (old @transfers).has(id) }
  claim every line: Int {
    @count_over(line) == (old self).count_over(line) + Int(size > line)
      and @count_up_to(line) == (old self).count_up_to(line) + Int(size <= line)
  }

  @transfers[@next_id] = Transfer(route, size)
  @next_id += 1
  @next_id - 1
}

pub fn Network.snip(edit self, cable: Cable) {
  claim identical(self, Network { ..old self, cables: @cables })
  claim cables.changes_only(old @cables, @cables, cable, cables.regrowth_beats)

  @cables.snip(cable)
}

pub fn Network.mend(edit self, cable: Cable) {
  claim identical(self, Network { ..old self, cables: @cables })
  claim cables.changes_only(old @cables, @cables, cable, 0)

  @cables.mend(cable)
}

// The herd has each transfer that has passed the threshold once, on its real route, and no others.
// Their demands are fair shares of the cables as they are now.
pub spec fn Network.has_herd(self, herd: [Elephant]) -> Bool {
  has_only_elephants = every one in herd {
    @transfers.get(one.id) is some(transfer)
      and transfer.received.size > threshold
      and transfer.route == one.route
  }

  has_every_elephant = every id, transfer in @transfers {
    transfer.received.size <= threshold or any one in herd { one.id == id }
  }

  has_only_elephants
    and has_every_elephant
    and herd.all_distinct(one => one.id)
    and demand.is_fair(herd, @cables)
}

// The transfers that have passed the threshold, oldest first, with their estimated demands.
pub fn Network.herd(self) -> List<Elephant> {
  claim @has_herd(result)
  claim never panics
  claim terminates

  var routes = Map<Int, Route>()
  for id, transfer in @transfers {
    invariant every seen, route in routes {
      @transfers.get(seen) is some(known) and known.is_elephant() and known.route == route
    }

    invariant every seen, known in @transfers {
      _rest.has(seen) or not known.is_elephant() or routes.has(seen)
    }

    if transfer.is_elephant() { routes[id] = transfer.route }
  }

  demand.estimate(routes, @cables)
}

// A transfer has no signs until it has passed the threshold, or once it has finished.
pub fn Network.sign(self, id: Int, trunk: Trunk) -> Sign? {
  claim (result is not none) == @is_elephant(id)
  claim every one in @herd() {
    if one.id == id { result == scheduler.sign(one, trunk, @herd(), @cables) }
  }

  herd = @herd()
  scheduler.sign(try herd.first_where(one => one.id == id), trunk, herd, @cables)
}

pub fn Network.is_elephant(self, id: Int) -> Bool {
  claim result == (@transfers.get(id) is some(transfer) and transfer.received.size > threshold)

  @transfers.get(id)?.is_elephant() == true
}

// Moves a transfer to the trunk that someone has chosen, exactly if its sign says that it has room.
pub fn Network.move(edit self, id: Int, to: Trunk) -> Move? {
  spec herd = old @herd()
  claim (result is not none) == ((old self).sign(id, to) == :has_room)
  claim if result is some(move) {
    move.elephant.id == id
      and move.to == to
      and herd.has(move.elephant)
      and scheduler.fits(move.elephant, move.new_route(), herd, @cables)
  }

  claim every other, was in old @transfers {
    if result is not none and other == id {
      was.received.size > threshold
        and @transfers.get(other) == Transfer { ..was, route: was.route.by_way_of(to) }
    } else {
      @transfers.get(other) == was
    }
  }

  claim @work_left() == (old self).work_left()
  claim never panics

  if @sign(id, to) != :has_room { return none }
  move = Move { elephant: try @herd().first_where(one => one.id == id), to }
  @reroute(move)
  move
}

// Only this changes a route, for the owl and the student alike.
pub fn Network.reroute(edit self, move: Move) {
  // Whoever moves a transfer has to show that it's an elephant, and that its new path has room.
  proved require @herd().has(move.elephant)
  proved require scheduler.fits(move.elephant, move.new_route(), @herd(), @cables)

  claim @work_left() == (old self).work_left()
  claim never panics
  claim every id, was in old @transfers {
    if id == move.elephant.id {
      was.received.size > threshold
        and @transfers.get(id) == Transfer { ..was, route: was.route.by_way_of(move.to) }
    } else {
      @transfers.get(id) == was
    }
  }

  edit transfer = @transfers.get(move.elephant.id) else panic("an elephant has no transfer")
  transfer.route = move.new_route()
}

pub fn Network.beat(edit self) -> Report {
  claim cables.is_a_beat_older(old @cables, @cables)
  claim packets.is_a_beat_on(old @packets, @packets, @cables)
  claim every id, transfer in result.finished {
    transfer.is_whole() and (old @transfers).has(id) and not @transfers.has(id)
  }

  // A new packet takes the route that its transfer has now, so a move takes effect at once.
  claim every at, packet in @packets {
    at < (old @packets).filter(was => was.can_go_on(@cables)).size
      or packet.route == @transfers.get(packet.transfer)?.route
  }

  // A packet is received only by getting to the end of its route.
  claim every id, was in old @transfers {
    (@transfers.get(id)?.received else result.finished.get(id)?.received else [])
      == was.received + arrivals(old @packets, id)
  }

  // A beat moves no transfer, and the only ones that leave are those that have finished.
  claim every id, was in old @transfers {
    is_kept(was, @transfers.get(id)) or is_kept(was, result.finished.get(id))
  }

  // While no cable is snipped, each beat uses up some of the work, until every transfer has
  // finished.
  claim if @cables.are_whole() and not @transfers.is_empty() {
    @work_left() < (old self).work_left()
  }

  claim never panics
  claim terminates

  @cables.grow()
  delivered = @packets.count(packet => packet.has_arrived())
  dropped = @packets.filter(packet => is_blocked(packet, @cables))
  @take_off_the_tree()
  finished = @retire()
  @send_all()

  // Any transfer that's left now has a packet to deliver, so the oldest on the tree is about to
  // move.
  prove if @cables.are_whole() and not @transfers.is_empty() {
    @packets.size > 0 and @packets[0].can_go_on(@cables)
  }

  @forward()
  spec stayed = (old @packets).filter(packet => packet.can_go_on(@cables))
  proof packets.loads_are_traffic(stayed, @packets)
  Report { delivered, dropped, finished }
}

fn is_blocked(packet: Packet, cables: Cables) -> Bool {
  packet.next_cable() is some(cable) and cables.is_cut(cable)
}

// A packet that has arrived is received, and one that can't go on is returned to its sender.
fn Network.take_off_the_tree(edit self) {
  claim if @cables.are_whole() { @work_left() <= (old self).work_left() }
  claim @packets == (old @packets).filter(packet => packet.can_go_on(@cables))
  claim keeps_all(old @transfers, @transfers)
  claim every id, was in old @transfers {
    @transfers.get(id)?.received == was.received + arrivals(old @packets, id)
  }

  // `done` counts the packets that have been looked at, and `at` those of them that are still here.
  var at = 0
  spec var done = 0
  while at < @packets.size {
    invariant if @cables.are_whole() { @work_left() <= (old self).work_left() }
    invariant 0 <= at <= @packets.size and 0 <= done <= old @packets.size
    invariant @packets[..at] == (old @packets)[..done].filter(packet => packet.can_go_on(@cables))
    invariant @packets[at..] == (old @packets)[done..]
    invariant every id, was in old @transfers {
      @transfers.get(id)?.received == was.received + arrivals((old @packets)[..done], id)
    }

    invariant keeps_all(old @transfers, @transfers)

    if @packets[at].has_arrived() or is_blocked(@packets[at], @cables) {
      @take_off(at)
    } else {
      at += 1
    }

    spec done += 1
  }
}

fn Network.take_off(edit self, at: Int) {
  require 0 <= at < @packets.size

  // Only a packet that has crossed the whole of its route counts as received.
  claim (old @packets)[at].hops == (old @packets)[at].route.length()
    or every id, was in old @transfers { @transfers.get(id)?.received == was.received }

  packet = @packets.remove(at)
  edit transfer = @transfers.get(packet.transfer) else panic("a packet has outlived its transfer")
  if packet.has_arrived() {
    transfer.received.push(packet.number)
  } else {
    transfer.waiting.push(packet.number)
  }
}

// Removes the transfers that have nothing left to send and nothing on the way.
fn Network.retire(edit self) -> Map<Int, Transfer> {
  claim every _, transfer in result { transfer.is_whole() }
  claim @work_left() <= (old self).work_left()
  claim every id, transfer in @transfers {
    not transfer.waiting.is_empty() or any packet in @packets { packet.transfer == id }
  }

  finished =
    @transfers.filter((id, transfer) => transfer.waiting.is_empty() and not @is_sending(id))
  @transfers.retain((id, _) => not finished.has(id))
  finished
}

fn Network.is_sending(self, id: Int) -> Bool { @packets.any(packet => packet.transfer == id) }

fn Network.in_flight(self, id: Int) -> Int { @packets.count(packet => packet.transfer == id) }

// A sender whose route is snipped waits until it's mended, or until the transfer is moved.
fn Network.send_all(edit self) {
  claim @work_left() == (old self).work_left() - (@packets.size - old @packets.size)
  claim if @cables.are_whole() and @packets.is_empty() {
    every _, transfer in @transfers { transfer.waiting.is_empty() }
  }

  claim @has_only_sent_since(old @packets)
  claim every id, was in old @transfers { @transfers.get(id)?.received == was.received }
  claim keeps_all(old @transfers, @transfers)

  senders = @transfers.filter((_, transfer) => @cables.is_open(transfer.route)).keys()
  for done, id in senders {
    invariant @has_only_sent_since(old @packets)
    invariant keeps_all(old @transfers, @transfers)

    for sent in 0..min(capacity, window - @in_flight(id)) {
      invariant sent == 0 or not @packets.is_empty() or @transfers.get(id)?.waiting.size == 0
      invariant if @packets.is_empty() {
        every sender in senders[..done] { @transfers.get(sender)?.waiting.size == 0 }
      }

      @send_one(id)
    }
  }
}

spec fn Network.has_only_sent_since(self, before: [Packet]) -> Bool {
  before.size <= @packets.size and every at, packet in @packets {
    if at < before.size {
      packet == before[at]
    } else {
      packet.hops == 0 and packet.route == @transfers.get(packet.transfer)?.route
    }
  }
}

fn Network.send_one(edit self, id: Int) {
  claim @work_left() == (old self).work_left() - (@packets.size - old @packets.size)
  claim every packet in @packets[old @packets.size..] {
    packet.hops == 0 and packet.route == @transfers.get(id)?.route
  }

  edit transfer = @transfers.get(id) else return
  number = transfer.waiting.pop() else return
  @packets.push(Packet { transfer: id, number, route: transfer.route })
}

fn Network.forward(edit self) {
  claim @packets == packets.forward(old @packets, @cables)
  claim if (old @packets).first() is some(oldest) and oldest.can_go_on(@cables) {
    @work_left() < (old self).work_left()
  }

  @packets = packets.forward(@packets, @cables)
}
