import ../tree { Route }

// How long the queue looks on rack A's left twig, and how red that is.
fn strain_on_first_twig(trunks: [tree.Trunk]) -> (F32, F32) {
  var network = Network(), grove = Grove()
  for k, trunk in trunks { _ = network.start(Route { from: 0, to: 2 + k, trunk }, 900) }
  for _ in 0..30 { _ = network.beat() }
  grove.weigh(network)
  for _ in 0..180 { grove.step(Stage {}, 1.0 / 60.0) }
  (grove.branches[0].shown.backlog.round(), grove.branches[0].shown.jam.round())
}

test "a twig turns red if its elephants want more than it carries, and not just for a queue" {
  expect strain_on_first_twig([0, 2]) == (0, 0)
  expect strain_on_first_twig([0, 1]) == (1, 1)
  expect strain_on_first_twig([0, 1, 2, 3]) == (1, 0)
}
