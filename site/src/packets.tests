const eastward = Route { from: 0, to: 7, trunk: 0 }
const westward = Route { from: 7, to: 0, trunk: 0 }

fn burst(count: Size, route: Route, hops: Int = 0) -> List<Packet> {
  List.filled_by(count, number => Packet { transfer: 0, number, route, hops })
}

test "a cable takes the twelve oldest packets, and the rest wait" {
  moved = forward(burst(15, eastward), Cables())
  expect moved.filter(packet => packet.hops == 1).map(packet => packet.number)
    == List.filled_by(12, number => number)
  expect (load(moved, 0), queue(moved, 0)) == (12, 3)
}

test "the two directions share a cable" {
  moved = forward(burst(8, eastward) + burst(8, westward, hops: 3), Cables())
  expect (load(moved, 0), queue(moved, 0)) == (12, 4)
  expect moved.count(packet => packet.has_arrived()) == 4
}

test "a snipped cable carries nothing for forty beats" {
  var cables = Cables()
  cables.snip(0)
  for _ in 0..40 {
    expect load(forward(burst(5, eastward), cables), 0) == 0
    cables.grow()
  }

  expect load(forward(burst(5, eastward), cables), 0) == 5
}
