const across = Route { from: 0, to: 7, trunk: 0 }

// Runs this many beats, and returns how many packets were delivered in the last.
fn run_beats(edit network: Network, beats: Int) -> Int {
  var delivered = 0
  for _ in 0..beats { delivered = network.beat().delivered }
  delivered
}

// Makes the move that the owl would choose, without its five beats of watching.
pub fn reschedule(edit network: Network) -> Move? {
  move = try scheduler.choose(network.herd(), network.cables)
  network.reroute(move)
  move
}

test "a small transfer takes a beat for each cable, and finishes in the next" {
  var network = Network()
  id = network.start(across, 3)
  expect run_beats(edit network, 4) == 0
  expect network.beat().finished.get(id)?.received == [0, 1, 2]
  expect network.transfers.is_empty() and network.packets.is_empty()
}

test "a huge transfer that's alone fills its route" {
  var network = Network()
  _ = network.start(across, 500)
  expect run_beats(edit network, 10) == 12
  expect network.packets.all(packet => packet.is_moving)
}

test "two that collide get half each, and a queue builds up where they meet" {
  var network = Network()
  ids = [network.start(across, 900), network.start(Route { from: 1, to: 4, trunk: 0 }, 900)]
  expect run_beats(edit network, 44) == 12
  expect ids.map(id => network.transfers.get(id)?.running_total() else 0) == [240, 240]
  expect packets.queue(network.packets, tree.bough(0, 0)) == 48
}

test "packets that meet a snipped cable go back to their sender, which waits" {
  var network = Network()
  id = network.start(across, 500)
  _ = run_beats(edit network, 10)
  network.snip(tree.bough(7, 0))
  expect network.beat().dropped.size == 12
  expect run_beats(edit network, 5) == 0 and network.packets.is_empty()
  expect network.transfers.get(id)?.waiting.size == 500 - 96

  network.mend(tree.bough(7, 0))
  expect run_beats(edit network, 5) == 12
}

test "a snipped cable is whole again on the fortieth beat, and carries nothing until then" {
  var network = Network()
  _ = network.start(across, 500)
  network.snip(tree.twig(0, 0))
  for _ in 0..39 {
    _ = network.beat()
    expect network.packets.is_empty()
  }

  _ = network.beat()
  expect packets.load(network.packets, tree.twig(0, 0)) == 12
}

// The claims only promise progress once every cable is whole.
test "a transfer runs at full speed whatever is snipped off its route" (
  route: Route,
  snipped: List<Cable>,
) {
  var network = Network()
  for cable in snipped {
    if not route.crosses(cable) { network.snip(cable) }
  }

  _ = network.start(route, 500)
  expect run_beats(edit network, 10) == 12
}

type Step = start(Route, u8) | snip(Cable) | mend(Cable) | reschedule | move(u8, Trunk) | beat

test "once the snipping stops, every transfer finishes with its own packets" (steps: List<Step>) {
  var network = Network(), sizes = Map<Int, Int>(), finished = Map<Int, Transfer>()
  for step in steps {
    match step {
      :start(route, size) => {
        id = network.start(route, size)
        sizes[id] = size
      }
      :snip(cable) => network.snip(cable)
      :mend(cable) => network.mend(cable)
      :reschedule => _ = reschedule(edit network)
      :move(which, to) => _ = network.move(Int(which) % max(network.next_id, 1), to)
      :beat => for id, transfer in network.beat().finished { finished[id] = transfer }
    }
  }

  // This is long enough even if all of the packets have to share one cable.
  for _ in 0..cables.regrowth_beats + sizes.values().sum() / capacity + 5 * sizes.size {
    for id, transfer in network.beat().finished { finished[id] = transfer }
  }

  for id, size in sizes {
    expect finished.get(id)?.received.sorted() == List.filled_by(size, number => number)
  }
}

test "a transfer is moved at 41 packets, and not at 40" {
  size = each(40, 41)
  var network = Network()
  id = network.start(across, 900)
  for _ in 0..size { network.send_one(id) }
  for edit packet in network.packets { packet.hops = 4 }
  network.snip(tree.bough(0, 0))
  _ = network.beat()
  expect network.transfers.get(id)?.running_total() == size
  var by_hand = copy network
  expect (by_hand.move(id, 1) is not none) == (size == 41)
  expect (reschedule(edit network) is not none) == (size == 41)
}

test "moving two elephants apart doubles what they deliver" {
  var network = Network()
  _ = network.start(across, 900)
  _ = network.start(Route { from: 1, to: 4, trunk: 0 }, 900)
  expect run_beats(edit network, 20) == 12
  expect reschedule(edit network)?.to == 1
  expect run_beats(edit network, 20) == 24
  expect reschedule(edit network) is none
}

test "a snip at a rack lowers its elephants' estimates, and the move is judged by those" {
  var network = Network()
  _ = network.start(across, 900)
  _ = network.start(Route { from: 0, to: 4, trunk: 2 }, 900)
  _ = run_beats(edit network, 10)
  expect network.herd().map(one => one.demand) == [12, 12]

  // They have to share the one twig that's left, where there's room for half a cable each.
  network.snip(tree.twig(0, 0))
  expect network.herd().map(one => one.demand) == [6, 6]
  expect reschedule(edit network)?.new_route() == across.by_way_of(2)
}

test "the younger of two that collide is moved, even once an older transfer has left" {
  var network = Network()
  _ = network.start(Route { from: 2, to: 3, trunk: 0 }, 1)
  _ = network.start(across, 900)
  younger = network.start(Route { from: 1, to: 4, trunk: 0 }, 900)
  _ = run_beats(edit network, 20)
  expect reschedule(edit network)?.elephant.id == younger
}

test "when an elephant is moved by hand, the packets on their way keep their old path" {
  var network = Network()
  id = network.start(across, 900)
  _ = run_beats(edit network, 10)
  expect network.move(id, 0) is none and network.move(id, 3)?.to == 3
  expect run_beats(edit network, 1) == 12
  expect network.packets.map(packet => packet.route.trunk)
    == List.filled(36, 0) + List.filled(12, 3)
}
