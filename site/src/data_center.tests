fn idle(seed: u32) -> DataCenter { DataCenter { ..DataCenter(seed), finds_work: false } }

fn DataCenter.beats_to_finish(edit self) -> Int {
  var beats = 0
  while not @agenda.is_empty() or not @network.transfers.is_empty() {
    _ = @beat()
    beats += 1
  }

  beats
}

fn trunks_given(edit center: DataCenter, count: Size) -> List<Int> {
  expect center.accept(List.filled(count, Order { from: 0, to: 7, size: 1 }))
  _ = center.beat()
  routes = center.network.transfers.map((_, transfer) => transfer.route)
  List.filled_by(trunk_count, trunk => routes.count(route => route.trunk == trunk))
}

test "new transfers are spread over all of the trunks" {
  var center = idle(1)
  expect trunks_given(edit center, 400).all(count => 70 < count < 130)
}

test "a new transfer avoids a snipped cable if it can" {
  var center = idle(1)
  center.snip(tree.bough(7, 2))
  expect trunks_given(edit center, 100).map(count => count > 0) == [true, true, false, true]
}

test "the scheduler watches a collision for five beats, and then moves one elephant" {
  var center = idle(1)
  for from in 0..2 {
    _ = center.network.start(Route { from, to: 4 + from, trunk: 0 }, 900)
  }

  while center.watch is none { expect center.beat().move is none }
  moves = List.filled_by(20, _ => center.beat().move)
  expect moves.find_where(move => move is not none) == 3
  expect moves.count(move => move is not none) == 1
}

test "the same jobs finish sooner with the scheduler than without it" {
  var with_it = 0, without_it = 0
  for seed in 0..12 {
    var center = idle(u32(seed))
    for rack in [0, 2, 5, 7] { expect center.run_job(:backup, rack) }
    var unscheduled = DataCenter { ..center, is_scheduling: false }
    with_it += center.beats_to_finish()
    without_it += unscheduled.beats_to_finish()
  }

  expect with_it * 5 < without_it * 4
}

test "a crowded tree refuses more elephants, but still takes mice" {
  var center = idle(1)
  expect List.filled_by(5, rack => center.run_job(:training, rack))
    == [true, true, true, true, false]
  expect not center.run_job(:backup, 0)
  expect List.filled_by(6, rack => center.run_job(:search, rack)).count(is_taken => is_taken) == 5
}

test "left alone for ten minutes, it stays busy and never piles up" {
  var center = DataCenter(1), moves = 0
  for beat in 0..1000 {
    if center.beat().move is not none { moves += 1 }
    expect beat < 10 or 3 <= center.network.transfers.size < 200
  }

  expect moves > 20
}

test "a backup delivers all 800 of its packets, from the rack that it was run on" {
  var center = idle(1), finished = List<Transfer>()
  expect center.run_job(:backup, 3)
  for _ in 0..75 { finished.extend(center.beat().report.finished.values()) }
  expect finished.map(transfer => (transfer.route.from, transfer.received.size)) == [(3, 800)]
}

test "the sixteenth huge transfer is taken and the next isn't, and so for the 400th mouse" {
  (size, limit) = each((4, 16), (3, 400))
  order = Order { from: 0, to: 7, size }
  var center = idle(1)
  expect center.accept(List.filled(limit - 2, order))
  _ = center.beat()
  expect not center.accept([order, order, order])
  expect center.accept([order, order]) and not center.accept([order])
}

type Deed = run(Job, Rack) | snip(Cable) | mend(Cable) | toggle_owl | wait
type Deeds = List<Deed> where it.size <= 24

// The proof that transfers finish needs the new work to stop, and on the page it seldom does.
test "no transfer is starved while new work keeps coming" (seed: u32, deeds: Deeds) {
  set_time_limit(4m)
  var center = DataCenter(seed)
  for deed in deeds {
    match deed {
      :run(job, rack) => _ = center.run_job(job, rack)
      :snip(cable) => center.snip(cable)
      :mend(cable) => center.mend(cable)
      :toggle_owl => center.is_scheduling = not center.is_scheduling
      :wait => for _ in 0..8 { _ = center.beat() }
    }
  }

  // This is long enough even if sixteen backups have to share one cable.
  first_latecomer = center.network.next_id + center.agenda.size
  var beats = 0
  while center.network.next_id < first_latecomer
      or center.network.transfers.any((id, _) => id < first_latecomer) {
    expect beats < 1300
    _ = center.beat()
    beats += 1
  }
}

test "a mouse gets through sixteen elephants on its own route, behind just their queue" {
  var center = DataCenter { ..idle(1), is_scheduling: false }
  route = Route { from: 0, to: 7, trunk: 0 }
  for _ in 0..16 { _ = center.network.start(route, 800) }
  for _ in 0..20 { _ = center.beat() }

  // Each elephant has 48 packets on the way, which makes 64 beats' worth, and the route takes four.
  mouse = center.network.start(route, 1)
  expect List.filled_by(69, _ => center.beat().report.finished.has(mouse)).has(true)
}

fn DataCenter.cut_off(edit self, rack: Rack) {
  for trunk in [0, 2] { @snip(tree.twig(rack, trunk)) }
}

test "an elephant that's sent from a rack that's cut off takes the twig that's mended" {
  var center = idle(u32(each(0..40)))
  center.cut_off(0)
  expect center.accept([jobs.elephant_between(0, 5)])
  for _ in 0..2 { _ = center.beat() }
  center.mend(tree.twig(0, 0))
  _ = center.beat()
  expect center.network.packets.size == 12
  expect center.network.packets.all(packet => packet.route.trunk is 0 | 1)

  news = List.filled_by(60, _ => center.beat())
  expect news.all(one => one.move is none)
  expect news.flat_map(one => one.report.finished.map((_, done) => done.received.size)) == [600]
}
