import shading { vec2 }

fn snipped(world: World) -> List<Int> {
  List
    .filled_by(tree.cable_count, cable => cable)
    .filter(cable => world.center.network.cables.is_cut(cable))
}

fn drag(edit world: World, from: Vec2, to: Vec2) {
  var hand = Hand()
  hand.press(edit world, from)
  hand.move(edit world, to)
  hand.release()
}

test "a click snips a branch, and another mends it" {
  var world = World()
  outermost = vec2(1030, 432)
  drag(edit world, outermost, outermost)
  expect snipped(world) == [tree.bough(7, 3)]
  drag(edit world, outermost, outermost)
  expect snipped(world).is_empty()
}

test "a swipe snips just the branches that it crosses" {
  var world = World()
  drag(edit world, vec2(990, 280), vec2(1230, 280))
  expect snipped(world) == [12, 13, 14, 15]
}

test "moving without pressing snips nothing" {
  var world = World(), hand = Hand()
  hand.press(edit world, vec2(20, 400))
  hand.release()
  hand.move(edit world, vec2(1260, 400))
  expect snipped(world).is_empty()
}
