import ../tree { Route }
import ./stage { Stage }

const dusk = Sky(Stage {}, 0, 1)

fn settled_grove() -> Grove {
  var grove = Grove()
  grove.step(dusk.stage, 0.01)
  grove
}

test "a packet's spark passes each switch of its route in turn" (route: Route) {
  var network = Network(), sparks = Sparks()
  _ = network.start(route, 1)
  for hop in 0..route.length() {
    _ = network.beat()
    sparks.follow(network)
    (from, to) = route.stops(hop)
    expect (sparks.streaks(settled_grove(), dusk)[0].head - dusk.stage.place_of(from)).length() < 1
    sparks.step(0.999)
    expect (sparks.streaks(settled_grove(), dusk)[0].head - dusk.stage.place_of(to)).length() < 2
    sparks.step(0.01)
    expect sparks.runners.is_empty()
  }
}

test "packets that queue gather at the switch before the full cable" {
  var network = Network(), sparks = Sparks()
  for from in 0..2 {
    _ = network.start(Route { from, to: 4 + from, trunk: 3 }, 900)
  }

  for _ in 0..20 { _ = network.beat() }
  sparks.follow(network)
  expect sparks.waiters.size == 48 and sparks.waiters.all(waiter => waiter.switch == Switch.fork(1))
}
