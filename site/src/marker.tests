import shading { vec2 }

fn shown() -> Marker { Marker { is_shown: true } }

fn Marker.on(self, world: World) -> Target { @target(world) else panic("the marker is hidden") }

fn Marker.walk(edit self, world: World, arrows: [Arrow]) -> List<Target> {
  arrows.map(arrow => {
    @step(arrow, world)
    @on(world)
  })
}

fn branch(cable: tree.Cable) -> Target { :branch(cable, branch_height) }

fn run_for(edit world: World, seconds: Int) {
  for _ in 0..seconds * 60 { world.step(1.0 / 60.0) }
}

test "Right visits each rack, branch and elephant once, row by row, and Left goes back the same way" {
  var world = World(), marker = shown()
  world.resize(each(vec2(1280, 800), vec2(390, 800), vec2(1920, 600)))
  run_for(edit world, 2)
  tour = [marker.on(world)] + marker.walk(world, List.filled(43, Arrow.right))
  expect tour[..8] == List.filled_by(8, rack => Target.rack(rack))
  expect tour[8..40] == List.filled_by(32, cable => branch(cable))
  expect [0, 1, 2, 3].all(id => tour[40..].has(:elephant(id)))
  for (start, end) in [(0, 8), (8, 24), (24, 40), (40, 44)] {
    across = tour[start..end].map(target => place_of(target, world).x)
    expect across == across.sorted()
  }

  expect marker.walk(world, [:right]) == [Target.rack(0)]
  expect marker.walk(world, List.filled(44, Arrow.left)) == tour.reversed()
}

test "Down and Up go to what's nearest in the next row, and stop at the ends" {
  world = World()
  var marker = Marker { ..shown(), mark: :rack(7) }
  expect marker.walk(world, [:up, :down, :down])
    == [:rack(7), branch(tree.twig(7, 2)), branch(tree.bough(7, 3))]

  // That bough leans in toward its trunk, so it's marked under G.
  expect marker.walk(world, [:up, :up]) == [branch(tree.twig(6, 2)), :rack(6)]
  lowest = marker.walk(world, List.filled(4, Arrow.down))
  expect lowest[2] is :elephant(_) and lowest[3] == lowest[2]
}

test "when the marked elephant finishes, the marker goes to the rack that it reached" {
  var world = World(), marker = shown()
  world.speed = :fast

  // This is Zuri, going from B to D.
  while marker.on(world) != :elephant(1) { marker.step(:left, world) }
  while world.center.network.transfers.has(1) {
    expect marker.on(world) == :elephant(1)
    world.step(1.0 / 60.0)
  }

  expect marker.on(world) == :rack(3)
  expect marker.walk(world, [:right]) == [Target.rack(4)]
}

test "a hidden marker is on nothing, and comes back where it was" {
  world = World()
  var marker = shown()
  marker.step(:right, world)
  marker.hide()
  expect marker.target(world) is none
  marker.show()
  expect marker.on(world) == :rack(1)
}
