import ./demand { Elephant }

// ## Helpers that several subjects share

fn idle(seed: u32) -> DataCenter { DataCenter { ..DataCenter(seed), finds_work: false } }

fn DataCenter.routes(self) -> List<Route> {
  @network.transfers.map((_, transfer) => transfer.route)
}

fn DataCenter.cut_off(edit self, rack: Rack) {
  for trunk in [0, 2] { @snip(tree.twig(rack, trunk)) }
}

type Deed =
  | run(Job, Rack)
  | snip(Cable)
  | mend(Cable)
  | toggle_owl
  | pick_up(u8)
  | put_back
  | drop_on(Trunk)
  | undo
  | wait

type Deeds = List<Deed> where it.size <= 24

fn DataCenter.do(edit self, deed: Deed) {
  match deed {
    :run(job, rack) => _ = @run_job(job, rack)
    :snip(cable) => @snip(cable)
    :mend(cable) => @mend(cable)
    :toggle_owl => @is_scheduling = not @is_scheduling
    :pick_up(which) => {
      herd = @network.herd()
      if not herd.is_empty() { _ = @pick_up(herd[Int(which) % herd.size].id) }
    }
    :put_back => @put_back()
    :drop_on(trunk) => _ = @drop_on(trunk)
    :undo => _ = @undo()
    :wait => for _ in 0..8 { _ = @beat() }
  }
}

// What's left for an elephant on the tightest cable of a trunk's path, if it has room there.
fn room_on(trunk: Trunk, one: Elephant, herd: [Elephant], cables: Cables) -> Int? {
  var least = 12
  for cable in 0..tree.cable_count {
    if not one.route.by_way_of(trunk).crosses(cable) { continue }
    if cables.is_cut(cable) { return none }
    others = herd.filter(other => other.id != one.id and other.route.crosses(cable))
    least = min(least, 12 - others.sum(other => other.demand))
  }

  if least >= one.demand { least } else { none }
}

// ## Starting transfers

fn trunks_given(edit center: DataCenter, count: Size) -> List<Int> {
  expect center.accept(List.filled(count, Order { from: 0, to: 7, size: 1 }))
  _ = center.beat()
  routes = center.network.transfers.map((_, transfer) => transfer.route)
  List.filled_by(trunk_count, trunk => routes.count(route => route.trunk == trunk))
}

// Only racks A to D are used, so that the snips often leave an order with no path.
type NearRack = Int where 0 <= it < 4
type Turn = order(NearRack, NearRack) | cut_off(NearRack) | snip(Cable) | mend(Cable) | beat
type Turns = List<Turn> where it.size <= 40

test "new transfers are spread over all of the trunks" {
  var center = idle(1)
  expect trunks_given(edit center, 400).all(count => 70 < count < 130)
}

test "a new transfer avoids a snipped cable if it can" {
  var center = idle(1)
  center.snip(tree.bough(7, 2))
  expect trunks_given(edit center, 100).map(count => count > 0) == [true, true, false, true]
}

test "an elephant that's sent from a rack that's cut off takes the twig that's mended" {
  var center = idle(u32(each(0..40)))
  center.cut_off(0)
  expect center.accept([jobs.elephant_between(0, 5)])
  for _ in 0..2 { _ = center.beat() }
  center.mend(tree.twig(0, 0))
  _ = center.beat()
  expect center.network.packets.size == 12
  expect center.network.packets.all(packet => packet.route.trunk is 0 | 1)

  news = List.filled_by(60, _ => center.beat())
  expect news.all(one => one.move is none)
  expect news.flat_map(one => one.report.finished.map((_, done) => done.received.size)) == [600]
}

test "a transfer with no path holds up no other, and starts at the beat after a mend" {
  var center = idle(u32(each(0..10)))
  center.snip(tree.twig(0, 0))
  center.snip(tree.twig(5, 2))
  expect center.accept([jobs.elephant_between(0, 5)])
    and center.accept([jobs.elephant_between(2, 7)])
  _ = center.beat()
  expect center.routes().map(route => route.from) == [2] and center.waiting_at(0) == 1

  center.mend(tree.twig(5, 2))
  expect center.beat().move is none and center.waiting_at(0) == 0
  expect center.routes() is [_, Route { from: 0, to: 5, trunk: 2 | 3 }]
}

test "transfers that have waited are spread over the trunks that are whole" {
  var center = idle(1)
  center.cut_off(0)
  expect trunks_given(edit center, 400) == [0, 0, 0, 0]
  center.mend(tree.twig(0, 2))
  counts = trunks_given(edit center, 0)
  expect counts[..2] == [0, 0] and counts[2..].all(count => 160 < count < 240)
}

test "whatever is snipped, each order sets out on a whole path, and finishes just once" (
  seed: u32,
  turns: Turns,
) {
  var center = idle(seed), ordered = List<(Int, Int, Int)>(), finished = List<(Int, Int, Int)>()
  for at, turn in turns + List.filled(120, Turn.beat) {
    match turn {
      :order(from, to) => if from != to
          and center.accept([Order { from, to, size: at + 1, delay: at % 3 }]) {
        ordered.push((from, to, at + 1))
      }
      :cut_off(rack) => center.cut_off(rack)
      :snip(cable) => center.snip(cable)
      :mend(cable) => center.mend(cable)
      :beat => {
        first_new = center.network.next_id
        for _, done in center.beat().report.finished {
          finished.push((done.route.from, done.route.to, done.received.size))
        }

        for id in first_new..center.network.next_id {
          expect center.network.packets.any(packet => packet.transfer == id)
        }
      }
    }
  }

  expect finished.sorted() == ordered.sorted()
}

// ## The limits

test "a crowded tree refuses more huge transfers, but still takes mice" {
  var center = idle(1)
  expect List.filled_by(5, rack => center.run_job(:training, rack))
    == [true, true, true, true, false]
  expect not center.run_job(:backup, 0)
  expect List.filled_by(6, rack => center.run_job(:search, rack)).count(is_taken => is_taken) == 5
}

test "the sixteenth huge transfer is taken and the next isn't, and so for the 400th mouse" {
  (size, limit) = each((4, 16), (3, 400))
  order = Order { from: 0, to: 7, size }
  var center = idle(1)
  expect center.accept(List.filled(limit - 2, order))
  _ = center.beat()
  expect not center.accept([order, order, order])
  expect center.accept([order, order]) and not center.accept([order])
}

test "waiting transfers fill the tree, and all start within a beat of the twigs' growing back" {
  (size, limit) = each((600, 16), (3, 400))
  var center = idle(1), finished = List<Int>()
  center.cut_off(0)
  for k in 0..limit {
    expect center.accept([Order { from: 0, to: 1 + k % 7, size }])
  }

  for _ in 0..40 {
    expect center.waiting_at(0) == limit and not center.accept([Order { from: 2, to: 7, size }])
    _ = center.beat()
  }

  _ = center.beat()
  expect center.network.transfers.size == limit and center.agenda.is_empty()
  for _ in 0..820 {
    finished.extend(center.beat().report.finished.map((_, done) => done.received.size))
  }

  expect finished == List.filled(limit, size)
}

test "left alone for ten minutes, it stays busy and never piles up" {
  var center = DataCenter(1), moves = 0
  for beat in 0..1000 {
    if center.beat().move is not none { moves += 1 }
    expect beat < 10 or 3 <= center.network.transfers.size < 200
  }

  expect moves > 20
}

// ## Finishing

test "a backup delivers all 800 of its packets, from the rack that it was run on" {
  var center = idle(1), finished = List<Transfer>()
  expect center.run_job(:backup, 3)
  for _ in 0..75 { finished.extend(center.beat().report.finished.values()) }
  expect finished.map(transfer => (transfer.route.from, transfer.received.size)) == [(3, 800)]
}

// The proof that transfers finish needs the new work to stop, and on the page it seldom does.
test "no transfer is starved while new work keeps coming" (seed: u32, deeds: Deeds) {
  set_time_limit(4m)
  var center = DataCenter(seed)
  for deed in deeds { center.do(deed) }

  // By then every cable has grown back, so all that was ordered has started.
  var beats = cables.regrowth_beats + 1
  for _ in 0..beats { _ = center.beat() }

  // This is long enough even if sixteen backups have to share one cable.
  first_latecomer = center.network.next_id
  while center.network.transfers.any((id, _) => id < first_latecomer) {
    expect beats < 1300
    _ = center.beat()
    beats += 1
  }
}

test "a mouse gets through sixteen elephants on its own route, behind just their queue" {
  var center = DataCenter { ..idle(1), is_scheduling: false }
  route = Route { from: 0, to: 7, trunk: 0 }
  for _ in 0..16 { _ = center.network.start(route, 800) }
  for _ in 0..20 { _ = center.beat() }

  // Each elephant has 48 packets on the way, which makes 64 beats' worth, and the route takes four.
  mouse = center.network.start(route, 1)
  expect List.filled_by(69, _ => center.beat().report.finished.has(mouse)).has(true)
}

// ## The owl

fn DataCenter.beats_to_finish(edit self) -> Int {
  var beats = 0
  while not @agenda.is_empty() or not @network.transfers.is_empty() {
    _ = @beat()
    beats += 1
  }

  beats
}

// A → C and B → D start on violet in beat 1, and E → G and F → H on amber in beat 4, so their ids
// are 0 to 3. Returns the beat and the id of each watch that begins, and of each move.
fn two_collisions(snipped_after_13: [Cable]) -> (List<(Int, Int)>, List<(Int, Int)>) {
  var center = idle(1), watches = List<(Int, Int)>(), moves = List<(Int, Int)>()
  for beat in 1..=30 {
    for from in [0, 1, 4, 5] {
      (start, trunk) = if from < 4 { (1, 2) } else { (4, 3) }
      if beat == start {
        _ = center.network.start(Route { from, to: from + 2, trunk }, 600)
      }
    }

    if center.beat().move is some(move) { moves.push((beat, move.elephant.id)) }
    if center.watch is some(seen) and seen.beats == 1 { watches.push((beat, seen.id)) }
    if beat == 13 {
      for cable in snipped_after_13 { center.snip(cable) }
    }
  }

  (watches, moves)
}

// A plain owl, which shares no code with the scheduler. It's shown the herd as it was before the
// real owl's turn, and checks what that one did.
fn expect_owls_turn(center: DataCenter, watched: Watch?, move: Move?) {
  now = center.network.cables
  herd = center.network.herd()
    .map(one => if move is some(made) and made.elephant.id == one.id { made.elephant } else { one })

  needy = herd.filter(one => {
    one.id != center.carried
      and room_on(one.route.trunk, one, herd, now) is none
      and [0, 1, 2, 3].any(trunk => room_on(trunk, one, herd, now) is not none)
  })

  // The one that it's watching comes first, and then the youngest.
  chosen = needy.max_by(one => (one.id == watched?.id, one.id))
  if center.is_scheduling and chosen is some(one) {
    beats = if watched is some(seen) and seen.id == one.id { seen.beats + 1 } else { 1 }
    if beats < 5 {
      expect move is none and center.watch == Watch { id: one.id, beats }
    } else {
      made = move else panic("the owl let its fifth beat pass")
      rooms = [0, 1, 2, 3].filter_map(trunk => room_on(trunk, one, herd, now))
      expect made.elephant.id == one.id and room_on(made.to, one, herd, now) == rooms.max()
      expect center.watch is none
    }
  } else {
    expect move is none and center.watch is none
  }
}

test "the scheduler watches a collision for five beats, and then moves one elephant" {
  var center = idle(1)
  for from in 0..2 {
    _ = center.network.start(Route { from, to: 4 + from, trunk: 0 }, 900)
  }

  while center.watch is none { expect center.beat().move is none }
  moves = List.filled_by(20, _ => center.beat().move)
  expect moves.find_where(move => move is not none) == 3
  expect moves.count(move => move is not none) == 1
}

test "the owl moves the elephant that it's watching before it turns to a younger one" {
  (watches, moves) = two_collisions([])
  expect moves == [(16, 1), (21, 3)]
  expect watches == [(12, 1), (17, 3)]
}

test "the owl gives up on an elephant once no trunk has room for it" {
  (watches, moves) = two_collisions([tree.bough(0, 0), tree.bough(0, 1), tree.bough(0, 3)])
  expect moves == [(19, 3)]
  expect watches == [(12, 1), (15, 3)]
}

test "whatever is done, the owl takes each turn as a plain one would" (seed: u32, deeds: Deeds) {
  set_time_limit(4m)
  var center = DataCenter(seed)
  for rack in [0, 3] { expect center.run_job(:training, rack) }
  for deed in List.filled(4, Deed.wait) + deeds {
    if deed is not :wait { center.do(deed) }
    for _ in 0..3 {
      watched = copy center.watch
      move = center.beat().move
      expect_owls_turn(center, watched, move)
    }
  }
}

test "the same jobs finish sooner with the scheduler than without it" {
  var with_it = 0, without_it = 0
  for seed in 0..12 {
    var center = idle(u32(seed))
    for rack in [0, 2, 5, 7] { expect center.run_job(:backup, rack) }
    var unscheduled = DataCenter { ..center, is_scheduling: false }
    with_it += center.beats_to_finish()
    without_it += unscheduled.beats_to_finish()
  }

  expect with_it * 5 < without_it * 4
}

// ## Carrying and dropping

fn cables_of(route: Route) -> List<Cable> {
  List.filled_by(route.length(), hop => route.cable(hop))
}

// This shares no code with the scheduler either.
fn plain_sign(trunk: Trunk, one: Elephant, herd: [Elephant], cables: Cables) -> Sign {
  path = cables_of(Route { ..one.route, trunk })
  if path == cables_of(one.route) { return :here_now }
  if path.first_where(cable => cables.is_cut(cable)) is some(cut) { return :snipped(cut) }
  others = herd.filter(other => other.id != one.id)
  wanted =
    path.map(cable => others.sum(other => other.demand * Int(cables_of(other.route).has(cable))))
  if wanted.all(amount => amount + one.demand <= 12) { return :has_room }
  :no_room(path[wanted.find_where(amount => amount == wanted.max()) else panic("there's no path")])
}

fn DataCenter.ids_with_room(self) -> List<Int> {
  herd = @network.herd()
  herd
    .filter(one => room_on(one.route.trunk, one, herd, @network.cables) is not none)
    .map(one => one.id)
}

type Carries = List<(u8, Cable, Trunk)> where it.size <= 24

test "whatever is done, each sign is a plain one's, and a drop obeys it and takes nobody's room" (
  seed: u32,
  deeds: Deeds,
) {
  set_time_limit(4m)
  var center = idle(seed)
  expect center.run_job(:training, 0) and center.accept([jobs.elephant_between(2, 3)])
  for deed in List.filled(2, Deed.wait) + deeds + [Deed.put_back] { center.do(deed) }
  (herd, had_room) = (center.network.herd(), center.ids_with_room())
  for one in herd {
    for trunk in 0..trunk_count {
      var tried = copy center
      sign = plain_sign(trunk, one, herd, center.network.cables)
      expect tried.pick_up(one.id) and tried.sign(trunk) == sign
      _ = tried.drop_on(trunk)
      if sign == :has_room {
        has_room = tried.ids_with_room()
        expect tried.network.transfers[one.id].route.trunk == trunk
        expect has_room.has(one.id) and had_room.all(id => has_room.has(id))
      } else {
        expect tried.routes() == center.routes()
      }
    }
  }
}

test "however they're carried, dropped or refused, transfers finish with their own packets" (
  seed: u32,
  carries: Carries,
) {
  set_time_limit(4m)
  var center = idle(seed), finished = List<Transfer>()
  expect center.accept(List.filled_by(5, from => Order { from, to: 5, size: 200 }))
  center.do(:wait)
  for (which, cable, trunk) in carries {
    center.do(:pick_up(which))
    center.snip(cable)
    for _ in 0..2 { finished.extend(center.beat().report.finished.values()) }
    _ = center.drop_on(trunk)
    center.mend(cable)
  }

  for _ in 0..100 { finished.extend(center.beat().report.finished.values()) }
  whole = List.filled_by(200, number => number)
  expect finished.size == 5 and finished.all(transfer => transfer.received.sorted() == whole)
}

// ## Undo

// Moves are frequent here, so that most undos have one to take back.
type Play = move(u8, Trunk) | undo | snip(Cable) | mend(Cable) | wait(u8)
type Plays = List<Play> where it.size <= 40

fn DataCenter.trunks(self) -> Map<Int, Trunk> {
  Map.of(@network.transfers.keys(), id => (id, @network.transfers[id].route.trunk))
}

// Two elephants have jade to themselves, and the student has just moved the first to violet.
fn after_a_move() -> DataCenter {
  var center = idle(1)
  for from in [0, 4] {
    _ = center.network.start(Route { from, to: from + 2, trunk: 0 }, 900)
  }

  center.do(:wait)
  expect center.pick_up(0) and center.drop_on(2) is not none
  center
}

test "however they're moved and moved back, Undo does as a plain one would, and no packet is lost" (
  seed: u32,
  plays: Plays,
) {
  set_time_limit(4m)
  var center = idle(seed), finished = List<Transfer>()
  expect center.accept(List.filled_by(4, from => Order { from, to: 1 + from * 2, size: 300 }))
  center.do(:wait)

  // The plain one remembers the student's move, and each elephant that the owl has moved since.
  var latest: (Int, Trunk)? = none, moved_by_owl = List<Int>()
  for play in plays + [Play.undo] {
    var trunks = center.trunks()
    match play {
      :move(which, trunk) => {
        id = Int(which) % 4
        if center.pick_up(id) { _ = center.drop_on(trunk) }
        if center.trunks() != trunks { (latest, moved_by_owl) = ((id, trunks[id]), []) }
      }
      :undo => {
        (herd, packets) = (center.network.herd(), copy center.network.packets)
        if latest is some((id, from))
            and not moved_by_owl.has(id)
            and herd.first_where(one => one.id == id) is some(one)
            and room_on(from, one, herd, center.network.cables) is not none {
          trunks[id] = from
          latest = none
        }

        expect center.undo() is not :refused(_, :here_now | :has_room)
        expect center.trunks() == trunks and center.network.packets == packets
      }
      :snip(cable) => center.snip(cable)
      :mend(cable) => center.mend(cable)
      :wait(beats) => for _ in 0..Int(beats) % 8 {
        news = center.beat()
        finished.extend(news.report.finished.values())
        if news.move is some(move) { moved_by_owl.push(move.elephant.id) }
      }
    }
  }

  for _ in 0..150 { finished.extend(center.beat().report.finished.values()) }
  whole = List.filled_by(300, number => number)
  expect finished.size == 4 and finished.all(transfer => transfer.received.sorted() == whole)
}

test "a move that the owl has overruled stays so, even once it has brought the elephant back" {
  var center = after_a_move()
  center.snip(tree.bough(0, 0))
  for (snipped, ends_on) in [(2, 1), (1, 2)] {
    center.mend(tree.bough(0, ends_on))
    center.snip(tree.bough(0, snipped))
    center.do(:wait)
    expect center.trunks()[0] == ends_on
  }

  center.mend(tree.bough(0, 0))
  expect center.undo() == :overruled and center.trunks()[0] == 2
}

test "the owl's watch on another elephant, or its move, has nothing to do with an undo" {
  var center = after_a_move()
  center.snip(tree.bough(4, 0))
  (beats, watch, other_trunk) = each((3, some(Watch { id: 1, beats: 3 }), 0), (5, none, 1))
  for _ in 0..beats { _ = center.beat() }
  expect center.undo() is :moved_back(_) and center.watch == watch
  expect center.trunks().values() == [0, other_trunk]
}
