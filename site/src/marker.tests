import shading { vec2 }
import ./cables { Cables }
import ./hand { Hand }
import ./jobs { Order }
import ./tips
import ./world { kibo, paused_opening, run_beats, run_for, run_steps, zuri }

fn shown() -> Marker { Marker { is_shown: true } }

fn Marker.on(self, world: World) -> Target { @target(world) else panic("the marker is hidden") }

fn Marker.walk(edit self, edit world: World, arrows: [Arrow]) -> List<Target> {
  arrows.map(arrow => {
    @step(arrow, edit world)
    @on(world)
  })
}

fn branch(cable: tree.Cable) -> Target { :branch(cable, branch_height) }

// Where to point at a marked thing. A name tag takes the pointer from a branch that's behind it.
pub fn bare_place_of(target: Target, world: World) -> Vec2 {
  place = place_of(target, world)
  if target is :branch(cable, along) and world.name_tags().any(tag => tag.plot.has(place)) {
    return bare_place_of(:branch(cable, along + 0.05), world)
  }

  place
}

fn state_of(world: World) -> (List<Order>, Cables) {
  (world.center.agenda, world.center.network.cables)
}

// The orders that Enter adds.
fn Marker.orders(edit self, edit world: World) -> List<Order> {
  before = world.center.agenda.size
  expect @press(edit world, :backup) != :tree_full
  world.center.agenda[before..]
}

type Deed = step(Arrow) | press(Job) | start_elephant | cancel | hide | wait

// The marker is shown again afterward.
fn Marker.do(edit self, deed: Deed, edit world: World) {
  match deed {
    :step(arrow) => @step(arrow, edit world)
    :press(job) => _ = @press(edit world, job)
    :start_elephant => @start_elephant(world)
    :cancel => @cancel(edit world)
    :hide => @hide(edit world)
    :wait => run_for(edit world, 1)
  }

  @show()
}

fn on_elephant(id: Int, edit world: World) -> Marker {
  var marker = shown()
  while marker.on(world) != :elephant(id) { marker.step(:left, edit world) }
  marker
}

test "Right visits each rack, branch and elephant once, row by row, and Left goes back the same way" {
  var world = World(), marker = shown()
  world.resize(each(vec2(1280, 800), vec2(390, 800), vec2(1920, 600)))
  run_for(edit world, 2)
  tour = [marker.on(world)] + marker.walk(edit world, List.filled(43, Arrow.right))
  expect tour[..8] == List.filled_by(8, rack => Target.rack(rack))
  expect tour[8..40] == List.filled_by(32, cable => branch(cable))
  expect [0, 1, 2, 3].all(id => tour[40..].has(:elephant(id)))
  for (start, end) in [(0, 8), (8, 24), (24, 40), (40, 44)] {
    across = tour[start..end].map(target => place_of(target, world).x)
    expect across == across.sorted()
  }

  expect marker.walk(edit world, [:right]) == [Target.rack(0)]
  expect marker.walk(edit world, List.filled(44, Arrow.left)) == tour.reversed()
}

test "Down and Up go to what's nearest in the next row, and stop at the ends" {
  var world = World()
  var marker = Marker { ..shown(), left_in: :on_rack(7) }
  expect marker.walk(edit world, [:up, :down, :down])
    == [:rack(7), branch(tree.twig(7, 2)), branch(tree.bough(7, 3))]

  // That bough leans in toward its trunk, so it's marked under G.
  expect marker.walk(edit world, [:up, :up]) == [branch(tree.twig(6, 2)), :rack(6)]
  lowest = marker.walk(edit world, List.filled(4, Arrow.down))
  expect lowest[2] is :elephant(_) and lowest[3] == lowest[2]
}

test "when the marked elephant finishes, the marker goes to the rack that it reached" {
  var world = World(), marker = on_elephant(zuri, edit world)
  world.speed = :fast
  while world.center.network.transfers.has(zuri) {
    expect marker.on(world) == :elephant(zuri)
    run_steps(edit world, 1)
  }

  expect marker.on(world) == :rack(3)
  expect marker.walk(edit world, [:right]) == [Target.rack(4)]
}

test "a hidden marker is on nothing, and comes back where it was" {
  var world = World()
  var marker = shown()
  marker.step(:right, edit world)
  marker.hide(edit world)
  expect marker.target(world) is none
  marker.show()
  expect marker.on(world) == :rack(1)
}

test "Enter does what a click would, on anything that can be marked" {
  var world = World(), marker = shown()
  world.snip(0, 0.5)
  for _ in 0..44 {
    var clicked = copy world, pressed = copy world, keys = copy marker, hand = Hand()
    hand.job = :search
    hand.press(edit clicked, bare_place_of(marker.on(world), world))
    expect hand.release(edit clicked) != :tree_full
      and keys.press(edit pressed, :search) != :tree_full
    expect state_of(pressed) == state_of(clicked)
    expect (state_of(pressed) == state_of(world)) == (marker.on(world) is :elephant(_))
    marker.step(:right, edit world)
  }
}

test "an elephant that's started keeps the marker to the racks, and only another rack takes it" {
  var world = World(), marker = shown()
  marker.start_elephant(world)
  expect marker.orders(edit world) == []
  expect marker.walk(edit world, [:down, :left, :left]) == [Target.rack(0), :rack(7), :rack(6)]
  expect marker.orders(edit world) == [Order { from: 0, to: 6, size: 600 }]
  expect marker.orders(edit world).map(order => (order.from, order.size)) == [(6, 800)]
}

test "Escape cancels an elephant, as does leaving the tree, and a branch can't start one" {
  var world = World(), marker = shown()
  marker.start_elephant(world)
  marker.step(:right, edit world)
  if each(true, false) { marker.cancel(edit world) } else { marker.hide(edit world) }
  marker.show()
  expect marker.orders(edit world).map(order => (order.from, order.size)) == [(1, 800)]

  marker.step(:down, edit world)
  marker.start_elephant(world)
  expect marker.mode(world) is :on_branch(_)
}

test "a full tree refuses an elephant, which is then dropped as a drag's is" {
  var world = World(), marker = shown()
  taken = List.filled_by(13, _ => {
    marker.start_elephant(world)
    marker.step(:right, edit world)
    marker.press(edit world, :backup) != :tree_full
  })

  // The opening has four already.
  expect taken == List.filled(12, true) + [false] and marker.mode(world) is :on_rack(_)
}

test "whatever the keys do, the marker is on something that's in the picture" (deeds: List<Deed>) {
  set_time_limit(4m)
  var world = World(), marker = shown()
  world.speed = :fast

  // It begins on an elephant, which may finish under it.
  marker.step(:left, edit world)
  for deed in deeds {
    marker.do(deed, edit world)
    expect marker.rows(world).any(row => row.has(marker.on(world)))
    expect (marker.on(world) is :trunk(_)) == (world.center.carried is not none)
    place = place_of(marker.on(world), world)
    expect 0 < place.x < 1280 and 0 < place.y < 660
  }
}

test "Enter picks up an elephant, the arrows keep to the trunks, and the marker then returns to it" {
  var world = paused_opening(), marker = on_elephant(kibo, edit world)
  expect marker.press(edit world, :backup) != :tree_full and marker.on(world) == :trunk(2)
  expect marker.walk(edit world, [:up, :down, :right, :right, :left])
    == [2, 2, 3, 0, 3].map(trunk => Target.trunk(trunk))
  ending = each(Deed.press(:backup), Deed.cancel, Deed.hide)
  match ending {
    :press(job) => expect marker.press(edit world, job) != :tree_full
    :cancel => marker.cancel(edit world)
    else => marker.hide(edit world)
  }

  marker.show()
  expect marker.on(world) == :elephant(kibo) and world.center.carried is none
  expect world.notebook.rows[kibo].trunk == (if ending is :press(_) { "amber" } else { "violet" })
}

test "when a carried elephant finishes, the marker goes to its rack, and the drop runs no job there" {
  var world = paused_opening(), marker = on_elephant(zuri, edit world)
  expect marker.press(edit world, :backup) != :tree_full
  while world.notebook.rows.has(zuri) { run_beats(edit world, 1) }
  expect tips.of_marker(marker, :backup, world)?.hint
    == "Your elephant has arrived. Press Enter to let go."
  expect marker.on(world) == :rack(3) and marker.orders(edit world) == []
  expect marker.orders(edit world).map(order => order.from) == [3]
}

test "once a carried elephant has finished, Escape or leaving the tree lets go, and Up doesn't" {
  var world = paused_opening(), marker = on_elephant(zuri, edit world)
  expect marker.press(edit world, :backup) != :tree_full
  while world.notebook.rows.has(zuri) { run_beats(edit world, 1) }
  deed = each(Deed.cancel, Deed.hide, Deed.step(:up))
  marker.do(deed, edit world)
  expect marker.on(world) == :rack(3)
  expect marker.orders(edit world).is_empty() == (deed == :step(:up))
}

test "the keys and the pointer can't take or put back what the other is carrying" {
  var world = paused_opening(), marker = on_elephant(each(kibo, zuri), edit world), hand = Hand()
  (marked, body) = (marker.on(world), place_of(:elephant(kibo), world))
  hand.press(edit world, body)
  hand.move(edit world, world.stage.trunk(3))
  expect marker.press(edit world, :backup) != :tree_full and marker.on(world) == marked
  marker.hide(edit world)
  expect hand.is_carrying(world)
  hand.leave(edit world)

  marker.show()
  expect marker.press(edit world, :backup) != :tree_full
  hand.press(edit world, body)
  hand.move(edit world, world.stage.trunk(3))
  expect hand.release(edit world) != :tree_full and marker.mode(world) is :carrying(_, _)
  expect [kibo, zuri].all(id => world.notebook.rows[id].trunk == "violet")
}
