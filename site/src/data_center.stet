// Runs the network from beat to beat. It starts the transfers that jobs order, finds work of its
// own when things are quiet, and lets the scheduler act.
import random { Rng }
import ./cables
import ./jobs { Job, Order }
import ./network { Network, Report }
import ./scheduler { Move }
import ./tree { Cable, Rack, Route, rack_count, trunk_count }

// The scheduler watches an elephant for this many beats before it moves it.
pub const patience = 5

// Past these numbers the picture is a blur, so further jobs are refused.
pub const most_elephants = 16
const most_mice = 400

// The data center finds itself a job when fewer huge transfers than this are running.
const quiet_herd = 4

pub data Watch { id: Int, beats: Int = 1 }

pub type DataCenter {
  pub readonly network: Network = Network(),
  pub readonly watch: Watch? = none,
  pub is_scheduling: Bool = true,
  pub finds_work: Bool = true,
  agenda: List<Order> = [],
  rng: Rng,
}

// What happened in a beat. `found_job` is one that the data center started by itself.
pub data News { report: Report, move: Move?, found_job: (Job, Rack)? }

pub fn DataCenter.new(seed: u32) -> DataCenter { DataCenter { rng: random.new(seed) } }

// These two return false if the tree is too crowded to take the work.
pub fn DataCenter.run_job(edit self, job: Job, rack: Rack) -> Bool {
  @accept(job.orders(rack, edit @rng))
}

pub fn DataCenter.accept(edit self, orders: [Order]) -> Bool {
  huge = @huge_count() + orders.count(order => order.is_huge())
  mice = @network.transfers.size + @agenda.size + orders.size - huge
  if huge > most_elephants or (mice > most_mice and not orders.all(order => order.is_huge())) {
    return false
  }

  @agenda.extend(orders)
  true
}

pub fn DataCenter.snip(edit self, cable: Cable) {
  claim cables.changes_only(old @network.cables, @network.cables, cable, cables.regrowth_beats)

  @network.snip(cable)
}

pub fn DataCenter.mend(edit self, cable: Cable) {
  claim cables.changes_only(old @network.cables, @network.cables, cable, 0)

  @network.mend(cable)
}

pub fn DataCenter.beat(edit self) -> News {
  claim cables.is_a_beat_older(old @network.cables, @network.cables)

  found_job = if @finds_work { @find_work() } else { none }
  @start_due_orders()
  report = @network.beat()
  News { report, move: @schedule(), found_job }
}

fn DataCenter.huge_count(self) -> Int {
  @agenda.count(order => order.is_huge())
    + @network.transfers.count((_, transfer) => transfer.size > jobs.largest_mouse)
}

fn DataCenter.find_work(edit self) -> (Job, Rack)? {
  for _ in 0..@rng.between(1, 3) { _ = @accept([jobs.stray_mouse(edit @rng)]) }

  job = try @pick_job()
  rack = @rng.below(rack_count)
  if @run_job(job, rack) { (job, rack) } else { none }
}

fn DataCenter.pick_job(edit self) -> Job? {
  if @rng.chance(0.02) { return :search }
  if @huge_count() >= quiet_herd or not @rng.chance(0.3) { return none }
  @rng.choice([Job.backup, Job.backup, Job.backup, Job.shuffle, Job.training])
}

fn DataCenter.start_due_orders(edit self) {
  due = @agenda.filter(order => order.delay <= 0)
  @agenda.retain(order => order.delay > 0)
  for edit order in @agenda { order.delay -= 1 }
  for order in due { _ = @network.start(@arbitrary_route(order), order.size) }
}

// Like a switch that hashes a packet's header, this pays no heed to size or to load. It only steers
// clear of snipped cables, and not even those if every route has one.
fn DataCenter.arbitrary_route(edit self, order: Order) -> Route {
  routes = List.filled_by(trunk_count, trunk => Route { from: order.from, to: order.to, trunk })
  open = routes.filter(route => @network.cables.is_open(route))
  @rng.choice(open) else routes[@rng.below(trunk_count)]
}

fn DataCenter.schedule(edit self) -> Move? {
  plan = if @is_scheduling { scheduler.choose(@network.herd(), @network.cables) } else { none }
  @watch = plan.map(move => keep_watching(@watch, move.elephant.id))
  if @watch?.beats != patience { return none }
  @watch = none
  @network.reschedule()
}

fn keep_watching(watch: Watch?, id: Int) -> Watch {
  if watch is some(seen) and seen.id == id {
    Watch { id, beats: seen.beats + 1 }
  } else {
    Watch { id }
  }
}
