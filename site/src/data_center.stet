// Runs the network from beat to beat. It starts the transfers that jobs order, finds work of its
// own when things are quiet, and lets the scheduler and the student move elephants.
import random { Rng }
import ./cables { Cables }
import ./jobs { Job, Order, largest_mouse }
import ./network { Network, Report }
import ./packets
import ./scheduler { Move, Sign }
import ./transfers { Transfer, threshold }
import ./tree { Cable, Rack, Route, Trunk, rack_count, trunk_count }

// The scheduler watches an elephant for this many beats before it moves it.
pub const patience = 5

// Past these numbers the picture is a blur, so further jobs are refused. A transfer is huge by its
// size from the start, and only becomes an elephant once it has passed the threshold.
pub const most_huge_transfers = 16
const most_mice = 400

// The data center finds itself a job when fewer huge transfers than this are running.
const enough_huge_transfers = 4

// The elephant that the owl has chosen to move, and for how many beats running it has chosen it.
pub data Watch { id: Int, beats: Int }

// The student's latest move. It's overruled once the owl has moved the same elephant.
pub data LastMove { id: Int, from: Trunk, is_overruled: Bool = false }

// What came of asking to undo it. `refused` has the sign of the trunk that the elephant came from.
pub type Undo =
  | hands_full
  | no_move
  | finished
  | overruled
  | refused(LastMove, Sign)
  | moved_back(LastMove)

// `agenda` has the orders that haven't started. One that's due stays there until it has a whole
// path. `carried` is the id of the elephant that the student has picked up.
pub type DataCenter {
  pub readonly network: Network = Network(),
  pub readonly watch: Watch? = none,
  pub readonly carried: Int? = none,
  pub readonly last_move: LastMove? = none,
  pub is_scheduling: Bool = true,
  pub finds_work: Bool = true,
  pub readonly agenda: List<Order> = [],
  rng: Rng,
}
  claim if @watch is some(seen) { 1 <= seen.beats < patience }
  // What's carried is on the tree and past the threshold, and the owl isn't watching it.
  claim if @carried is some(id) { @network.is_elephant(id) and @watch?.id != id }
  // A remembered id is never given to another transfer.
  claim if @last_move is some(made) {
    made.id < @network.next_id
      and (@network.is_elephant(made.id) or not @network.transfers.has(made.id))
  }
  // The limits always hold, whoever the work comes from.
  claim is_within_limits(@network, @agenda)
  // Only a beat starts an order or touches a packet, and only that, a drop or an undo touches a
  // transfer, whatever methods are added later.
  claim every pub method except [beat] {
    @network.packets == old @network.packets and @network.next_id == old @network.next_id
  }
  claim every pub method except [beat, drop_on, undo] {
    identical(@network.transfers, old @network.transfers)
  }
  claim every pub method except [beat, pick_up, undo] { @watch == old @watch }
  claim every pub method except [beat, drop_on, undo] { @last_move == old @last_move }
  claim every pub method except [beat, pick_up, put_back, drop_on] { @carried == old @carried }
  claim every pub method except [beat, accept, run_job] { @agenda == old @agenda }
  claim every pub method except [beat, snip, mend] {
    identical(@network.cables, old @network.cables)
  }

spec fn is_within_limits(network: Network, agenda: [Order]) -> Bool {
  network.count_over(largest_mouse) + huge_in(agenda) <= most_huge_transfers
    and network.count_up_to(largest_mouse) + mice_in(agenda) <= most_mice
}

spec fn huge_in(orders: [Order]) -> Int { orders.count(order => order.size > largest_mouse) }

spec fn mice_in(orders: [Order]) -> Int { orders.count(order => order.size <= largest_mouse) }

// It's due, and some trunk gives it a whole path.
spec fn can_start(order: Order, cables: Cables) -> Bool {
  order.delay <= 0 and any trunk in 0..trunk_count {
    cables.is_open(Route { from: order.from, to: order.to, trunk })
  }
}

spec fn starting_now(agenda: [Order], cables: Cables) -> [Order] {
  agenda.filter(order => can_start(order, cables))
}

spec fn starting_later(agenda: [Order], cables: Cables) -> [Order] {
  agenda
    .filter(order => not can_start(order, cables))
    .map(order => Order { ..order, delay: order.delay - Int(order.delay > 0) })
}

spec fn fills(found: Transfer?, order: Order) -> Bool {
  found is some(transfer)
    and transfer.size == order.size
    and transfer.route.from == order.from
    and transfer.route.to == order.to
}

// The transfer has received what arrived, and is otherwise as it was, unless it's the one that was
// moved. Then it has passed the threshold, and only its trunk has changed.
spec fn carries_on(id: Int, was: Transfer, found: Transfer?, arrived: [Int], moved: Move?) -> Bool {
  found is some(now)
    and now.size == was.size
    and now.received == was.received + arrived
    and if moved is some(move) and move.elephant.id == id {
      now.received.size > threshold and now.route == was.route.by_way_of(move.to)
    } else {
      now.route == was.route
    }
}

// What happened in a beat. `found_job` is one that the data center started by itself.
pub data News { report: Report, move: Move?, found_job: (Job, Rack)? }

pub fn DataCenter.new(seed: u32) -> DataCenter { DataCenter { rng: random.new(seed) } }

// These two return false if the tree is too crowded to take the work.
pub fn DataCenter.run_job(edit self, job: Job, rack: Rack) -> Bool {
  claim last Job.orders(job, rack) returned orders
    and @agenda == old @agenda + (if result { orders } else { [] })

  @accept(job.orders(rack, edit @rng))
}

pub fn DataCenter.accept(edit self, orders: [Order]) -> Bool {
  claim @agenda == old @agenda + (if result { orders } else { [] })

  // Work is refused only if it would go over one of the limits.
  claim result == is_within_limits(old @network, old @agenda + orders)

  huge = @huge_count() + orders.count(order => order.is_huge())
  mice = @network.transfers.size + @agenda.size + orders.size - huge
  if huge > most_huge_transfers or (mice > most_mice and not orders.all(order => order.is_huge())) {
    return false
  }

  @agenda.extend(orders)
  true
}

pub fn DataCenter.snip(edit self, cable: Cable) {
  claim cables.changes_only(old @network.cables, @network.cables, cable, cables.regrowth_beats)

  @network.snip(cable)
}

pub fn DataCenter.mend(edit self, cable: Cable) {
  claim cables.changes_only(old @network.cables, @network.cables, cable, 0)

  @network.mend(cable)
}

// Returns false unless it's an elephant, and no other is being carried.
pub fn DataCenter.pick_up(edit self, id: Int) -> Bool {
  claim result == (old @carried is none and @network.is_elephant(id))
  claim if result { @carried == id } else { identical(self, old self) }
  claim if result and (old @watch)?.id == id { @watch is none } else { @watch == old @watch }

  if @carried is not none or not @network.is_elephant(id) { return false }
  @carried = id
  if @watch?.id == id { @watch = none }
  true
}

pub fn DataCenter.put_back(edit self) {
  claim @carried is none

  @carried = none
}

// The elephant that the owl is shown to have its eye on, which is that of its watch while a move
// would help. Only a beat reviews the watch itself, so a snip that's mended before the next one
// doesn't lose the owl its count.
pub fn DataCenter.eyed_elephant(self) -> Int? {
  spec herd = @network.herd()
  claim result is none or result == @watch?.id
  claim (result is not none)
    == (@is_scheduling and any one in herd {
      one.id == @watch?.id and scheduler.could_be_helped(one, herd, @network.cables)
    })

  if not @is_scheduling { return none }
  (id, herd) = (try @watch?.id, @network.herd())
  one = try herd.first_where(one => one.id == id)
  scheduler.help(one, herd, @network.cables)?.elephant.id
}

// There are signs just while an elephant is carried.
pub fn DataCenter.sign(self, trunk: Trunk) -> Sign? {
  claim (result is none) == (@carried is none)
  claim if @carried is some(id) { result == @network.sign(id, trunk) }

  @network.sign(try @carried, trunk)
}

pub fn DataCenter.drop_on(edit self, trunk: Trunk) -> Move? {
  claim @carried is none
  claim (result is not none) == ((old self).sign(trunk) == :has_room)
  claim obeys_the_sign(old self, self, trunk)
  claim if result is not none and old @carried is some(id) {
    @last_move == LastMove { id, from: (old @network.transfers)[id].route.trunk }
  } else {
    @last_move == old @last_move
  }

  move = try @network.move(try @carried.take(), trunk)
  @last_move = LastMove { id: move.elephant.id, from: move.elephant.route.trunk }
  move
}

// If the trunk's sign said that it had room, the carried elephant now goes by it. Nothing else
// about any transfer has changed.
pub spec fn obeys_the_sign(before: DataCenter, after: DataCenter, trunk: Trunk) -> Bool {
  (every id, _ in after.network.transfers { before.network.transfers.has(id) })
    and every id, was in before.network.transfers {
      is_moved = id == before.carried and before.sign(trunk) == :has_room
      route = if is_moved { was.route.by_way_of(trunk) } else { was.route }
      after.network.transfers.get(id) == Transfer { ..was, route }
    }
}

// Going back is a move like any other, so it needs a whole path with room.
pub fn DataCenter.undo(edit self) -> Undo {
  claim takes_back_the_move(old self, self)
  claim if result is :moved_back(made) | :refused(made, _) { made == old @last_move }
  claim (result is :moved_back(_)) == (old self).can_undo()

  // The reason that's given is true.
  claim (result == :hands_full) == (old @carried is not none)
  claim (result == :no_move) == (old @carried is none and old @last_move is none)
  claim if old @carried is none and old @last_move is some(made) {
    (result == :finished) == not (old @network.transfers).has(made.id)
      and (result == :overruled) == (result != :finished and made.is_overruled)
      and if result is :refused(_, sign) { sign == (old @network).sign(made.id, made.from) }
  }

  // Going back never causes a collision, or strands an elephant on a snipped cable.
  spec herd = old @network.herd()
  claim every one in herd {
    route = @network.transfers[one.id].route
    route == one.route or scheduler.fits(one, route, herd, @network.cables)
  }

  if @carried is not none { return :hands_full }
  made = copy @last_move else return :no_move
  sign = @network.sign(made.id, made.from) else return :finished
  if made.is_overruled { return :overruled }
  if @network.move(made.id, made.from) is none { return :refused(made, sign) }
  @last_move = none
  if @watch?.id == made.id { @watch = none }
  :moved_back(made)
}

spec fn DataCenter.can_undo(self) -> Bool {
  @carried is none
    and @last_move is some(made)
    and not made.is_overruled
    and @network.sign(made.id, made.from) == :has_room
}

// If the move could be undone, it's forgotten, and its elephant is unwatched and on the trunk that
// it came from. Nothing else about any transfer has changed.
pub spec fn takes_back_the_move(before: DataCenter, after: DataCenter) -> Bool {
  if before.can_undo() and before.last_move is some(made) {
    after.last_move is none
      and (if before.watch?.id == made.id {
        after.watch is none
      } else {
        after.watch == before.watch
      })
      and (every id, _ in after.network.transfers { before.network.transfers.has(id) })
      and every id, was in before.network.transfers {
        route = if id == made.id { was.route.by_way_of(made.from) } else { was.route }
        after.network.transfers.get(id) == Transfer { ..was, route }
      }
  } else {
    after.last_move == before.last_move
      and after.watch == before.watch
      and after.network.transfers == before.network.transfers
  }
}

pub fn DataCenter.beat(edit self) -> News {
  claim cables.is_a_beat_older(old @network.cables, @network.cables)

  // Each order that's due and has a whole path becomes one transfer, of its size and between its
  // racks. The rest are kept, and are a beat nearer to being due. There's nothing else, unless the
  // data center found work of its own.
  spec due = starting_now(old @agenda, old @network.cables)
  spec later = starting_later(old @agenda, old @network.cables)
  claim every k, order in due {
    id = old @network.next_id + k
    fills(@network.transfers.get(id), order) or fills(result.report.finished.get(id), order)
  }

  claim later.size <= @agenda.size and @agenda[..later.size] == later
  claim @finds_work or (@agenda == later and @network.next_id == old @network.next_id + due.size)
  claim never uses Network.start except [DataCenter.start_due_orders]

  // Once the snipping has stopped, no order that's due is left waiting.
  claim if (old @network.cables).are_whole() {
    due == (old @agenda).filter(order => order.delay <= 0)
  }

  // The network's rules hold of the whole beat, so it's run just once and none of it is lost.
  claim packets.is_a_beat_on(old @network.packets, @network.packets, @network.cables)
  claim every _, transfer in result.report.finished { transfer.is_whole() }
  claim every id, was in old @network.transfers {
    arrived = network.arrivals(old @network.packets, id)
    carries_on(id, was, @network.transfers.get(id), arrived, result.move)
      or carries_on(id, was, result.report.finished.get(id), arrived, none)
  }

  // The owl has one turn in each beat, and any move is one that was shown to have room.
  claim DataCenter.schedule.calls.size == 1
  claim result.move is none
    or (@is_scheduling and last Network.reroute(move: made) returned _ and made == result.move)

  // It never moves a carried elephant, which stays carried until it finishes.
  claim if result.move is some(move) { move.elephant.id != old @carried }
  claim if old @carried is some(id) and @network.transfers.has(id) {
    @carried == id
  } else {
    @carried is none
  }

  // The student's move stays remembered, and only the owl's moving that elephant overrules it.
  claim if old @last_move is some(made) {
    is_overruled = made.is_overruled or result.move?.elephant.id == made.id
    @last_move == LastMove { ..made, is_overruled }
  } else {
    @last_move is none
  }

  // Nothing else in a beat touches the owl's watch.
  claim before DataCenter.schedule(center) { center.watch == old @watch }
  claim if @is_scheduling and result.move is none {
    @watch?.id
      == scheduler.choose(@network.herd(), @network.cables, (old @watch)?.id, @carried)?.elephant.id
  }

  // Once the snipping and the new work have stopped, it gets nearer to finishing with each beat.
  claim if not @finds_work and due.is_empty() and @network.cables.are_whole() {
    @network.transfers.is_empty() or @network.work_left() < (old @network).work_left()
  }

  claim terminates

  found_job = if @finds_work { @find_work() } else { none }
  @start_due_orders()
  report = @network.beat()
  if @carried is some(id) and not @network.transfers.has(id) { @carried = none }
  move = @schedule()
  if edit @last_move is some(made) and move?.elephant.id == made.id { made.is_overruled = true }
  News { report, move, found_job }
}

// How many transfers are due to leave this rack, and have no whole path.
pub fn DataCenter.waiting_at(self, rack: Rack) -> Int {
  claim result == @agenda.count(
    order => order.from == rack and order.delay <= 0 and not can_start(order, @network.cables)
  )

  @agenda.count(
    order => order.from == rack and order.delay <= 0 and not is_ready(order, @network.cables)
  )
}

fn DataCenter.huge_count(self) -> Int {
  @agenda.count(order => order.is_huge())
    + @network.transfers.count((_, transfer) => transfer.size > largest_mouse)
}

fn DataCenter.find_work(edit self) -> (Job, Rack)? {
  claim identical(self, DataCenter { ..old self, agenda: @agenda, rng: @rng })
  claim old @agenda.size <= @agenda.size and @agenda[..old @agenda.size] == old @agenda

  for _ in 0..@rng.between(1, 3) { _ = @accept([jobs.stray_mouse(edit @rng)]) }

  job = try @pick_job()
  rack = @rng.below(rack_count)
  if @run_job(job, rack) { (job, rack) } else { none }
}

fn DataCenter.pick_job(edit self) -> Job? {
  if @rng.chance(0.02) { return :search }
  if @huge_count() >= enough_huge_transfers or not @rng.chance(0.3) { return none }
  @rng.choice([Job.backup, Job.backup, Job.backup, Job.shuffle, Job.training])
}

fn DataCenter.start_due_orders(edit self) {
  spec starting = starting_now(old @agenda, old @network.cables)
  claim @agenda == starting_later(old @agenda, old @network.cables)
  claim if starting.is_empty() { identical(@network, old @network) }
  claim every id, was in old @network.transfers { @network.transfers.get(id) == was }
  claim @network.next_id == old @network.next_id + starting.size
  claim every k, order in starting {
    fills(@network.transfers.get(old @network.next_id + k), order)
  }

  claim every id, transfer in @network.transfers {
    (old @network.transfers).has(id) or @network.cables.is_open(transfer.route)
  }

  due = @agenda.filter(order => is_ready(order, @network.cables))
  @agenda.retain(order => not is_ready(order, @network.cables))
  for edit order in @agenda {
    if order.delay > 0 { order.delay -= 1 }
  }

  for done, order in due {
    invariant @network.count_over(largest_mouse) + huge_in(@agenda) + huge_in(due[done..])
      <= most_huge_transfers
    invariant @network.count_up_to(largest_mouse) + mice_in(@agenda) + mice_in(due[done..])
      <= most_mice
    invariant @network.next_id == old @network.next_id + done
    invariant every k in 0..done {
      fills(@network.transfers.get(old @network.next_id + k), due[k])
    }

    _ = @network.start(@arbitrary_route(order), order.size)
  }
}

pub fn is_ready(order: Order, cables: Cables) -> Bool {
  claim result == can_start(order, cables)

  order.delay <= 0 and not whole_routes(order, cables).is_empty()
}

fn whole_routes(order: Order, cables: Cables) -> List<Route> {
  routes = List.filled_by(trunk_count, trunk => Route { from: order.from, to: order.to, trunk })
  routes.filter(route => cables.is_open(route))
}

// Like a switch that hashes a packet's header, this pays no heed to size or to load. It only steers
// clear of snipped cables.
fn DataCenter.arbitrary_route(edit self, order: Order) -> Route {
  proved require can_start(order, @network.cables)

  claim result.from == order.from and result.to == order.to
  claim @network.cables.is_open(result)

  @rng.choice(whole_routes(order, @network.cables)) else panic("an order has no whole path")
}

// The owl's turn. It goes on with its watch or begins another, and moves the elephant at the end.
fn DataCenter.schedule(edit self) -> Move? {
  claim every id, was in old @network.transfers {
    carries_on(id, was, @network.transfers.get(id), [], result)
  }

  // An owl that's awake never ignores a move. It makes it on the last beat of its watch.
  spec herd = old @network.herd()
  claim if @is_scheduling
      and scheduler.choose(herd, @network.cables, (old @watch)?.id, @carried) is some(move) {
    beats_so_far = if old @watch is some(seen) and seen.id == move.elephant.id {
      seen.beats
    } else {
      0
    }

    if beats_so_far + 1 == patience {
      result == move and @watch is none
    } else {
      result is none and @watch == Watch { id: move.elephant.id, beats: beats_so_far + 1 }
    }
  } else {
    result is none and @watch is none
  }

  // It never drops an elephant that it could still help, whatever the others need.
  claim if @is_scheduling and old @watch is some(seen) {
    every one in herd {
      if one.id == seen.id and scheduler.could_be_helped(one, herd, @network.cables) {
        result?.elephant.id == one.id or @watch == Watch { id: one.id, beats: seen.beats + 1 }
      }
    }
  }

  watch = @watch.take()
  if not @is_scheduling { return none }
  move = try scheduler.choose(@network.herd(), @network.cables, watch?.id, @carried)
  beats = if watch is some(seen) and seen.id == move.elephant.id { seen.beats + 1 } else { 1 }
  if beats < patience {
    @watch = Watch { id: move.elephant.id, beats }
    return none
  }

  @network.reroute(move)
  move
}
