fn cables_of(route: Route) -> List<Cable> {
  List.filled_by(route.length(), hop => route.cable(hop))
}

test "a route between pods goes through its own trunk" (trunk: Trunk) {
  route = Route { from: 1, to: 6, trunk }
  expect route.length() == 4
  expect route.stops(1).1 == Switch.trunk(trunk)
}

test "trunks on one side share their twigs, and those on opposite sides share nothing" {
  expect cables_of(Route { from: 0, to: 7, trunk: 0 }) == [0, 16, 28, 14]
  expect cables_of(Route { from: 0, to: 7, trunk: 1 }) == [0, 17, 29, 14]
  expect cables_of(Route { from: 0, to: 7, trunk: 2 }) == [1, 18, 30, 15]
}

test "neighbors meet at a fork" {
  route = Route { from: 3, to: 2, trunk: 3 }
  expect cables_of(route) == [7, 5]
  expect route.stops(0).1 == Switch.fork(3)
}

test "a route crosses its own cables and no others" (route: Route, cable: Cable) {
  expect route.crosses(cable) == cables_of(route).has(cable)
}
