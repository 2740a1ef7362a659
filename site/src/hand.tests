import shading { vec2 }
import ./world { kibo, paused_opening, run_beats, run_steps, sign_labels, tree_with, zuri }

fn snipped(world: World) -> List<Int> {
  List
    .filled_by(tree.cable_count, cable => cable)
    .filter(cable => world.center.network.cables.is_cut(cable))
}

fn drag(edit world: World, from: Vec2, to: Vec2) {
  var hand = Hand()
  hand.press(edit world, from)
  hand.move(edit world, to)
  expect hand.release(edit world) != :tree_full
}

// The racks of the huge transfers that have started since the opening's four, after the next beat.
fn newcomers(edit world: World) -> List<(Int, Int)> {
  world.toggle_work()
  run_steps(edit world, 60)
  huge = world.center.network.transfers.filter((id, transfer) => id > 3 and transfer.size > 200)
  huge.map((_, transfer) => (transfer.route.from, transfer.route.to))
}

fn body_of(id: Int, world: World) -> Vec2 { world.animals.all[id].figure.center() }

// Places run from a little outside the stage on one side to a little outside it on the other.
type Deed = press(u8, u8) | move(u8, u8) | grab_card(Job) | release | wait

fn place(x: u8, y: u8) -> Vec2 { vec2(F32(x) * 5.4 - 40, F32(y) * 3.4 - 30) }

test "a click snips a branch, and another mends it" {
  var world = World()
  outermost = vec2(1030, 432)
  drag(edit world, outermost, outermost)
  expect snipped(world) == [tree.bough(7, 3)]
  drag(edit world, outermost, outermost)
  expect snipped(world).is_empty()
}

test "a swipe snips just the branches that it crosses" {
  var world = World()
  drag(edit world, vec2(990, 280), vec2(1230, 280))
  expect snipped(world) == [12, 13, 14, 15]
}

test "moving without pressing snips nothing" {
  var world = World(), hand = Hand()
  hand.press(edit world, vec2(20, 400))
  expect hand.release(edit world) != :tree_full
  hand.move(edit world, vec2(1260, 400))
  expect snipped(world).is_empty()
}

test "a job that's dragged to a rack starts there, and one that's dropped elsewhere doesn't" {
  var world = World(), hand = Hand()
  for place in [vec2(640, 420), vec2(870, 150)] {
    hand.grab_card(:backup, vec2(600, 760))
    hand.move(edit world, place)
    expect hand.release(edit world) != :tree_full
  }

  expect newcomers(edit world).map(racks => racks.0) == [5]
  expect snipped(world).is_empty()
}

test "a click on a rack starts the chosen job, and a drag to another sends an elephant" {
  var world = World()
  drag(edit world, vec2(412, 150), vec2(412, 152))
  drag(edit world, vec2(1180, 180), vec2(100, 180))
  started = newcomers(edit world)
  expect started.size == 2 and started[0].0 == 2 and started[1] == (7, 0)
}

test "whatever the hand does, every animal stays by the tree" (deeds: List<Deed>) {
  set_time_limit(4m)
  var world = World(), hand = Hand()
  world.speed = :fast
  for deed in deeds {
    match deed {
      :press(x, y) => hand.press(edit world, place(x, y))
      :move(x, y) => hand.move(edit world, place(x, y))
      :grab_card(job) => hand.grab_card(job, vec2(640, 760))
      :release => _ = hand.release(edit world)
      :wait => run_steps(edit world, 20)
    }

    expect world.animals.all.all(
      (_, animal) => 0 < animal.figure.feet.x < 1280 and 60 < animal.figure.feet.y < 660
    )
  }
}

test "a drag between racks is refused once there are sixteen huge transfers" {
  var world = World(), hand = Hand()
  taken = List.filled_by(13, _ => {
    hand.press(edit world, vec2(1180, 180))
    hand.move(edit world, vec2(100, 180))
    hand.release(edit world) != :tree_full
  })

  // The opening has four already.
  expect taken == List.filled(12, true) + [false]
  expect newcomers(edit world) == List.filled(12, (7, 0))
}

test "a drag from an elephant's body or tag moves it only if it ends on a trunk, and snips nothing" {
  var world = paused_opening()
  head = body_of(kibo, world) + vec2(29, 6)
  from = each(body_of(kibo, world), head, world.name_tags()[0].plot.center)
  (to, ends_on) = each(
    (Stage {}.sign(0).center, "jade"),
    (vec2(912, 660), "amber"),
    (vec2(1200, 420), "violet"),
    (Stage {}.house(7), "violet"),
  )
  agenda = copy world.center.agenda
  drag(edit world, from, to)
  expect world.notebook.rows[kibo].trunk == ends_on and world.center.carried is none
  expect snipped(world).is_empty() and world.center.agenda == agenda
}

test "a click on an elephant, even a shaky one, doesn't end the owl's watch" {
  var world = paused_opening()
  run_beats(edit world, 3)
  body = body_of(zuri, world)
  drag(edit world, body, body + vec2(3, 3))
  expect world.center.watch?.beats == 3
  drag(edit world, body, body + vec2(6, 0))
  expect world.center.watch is none
}

test "a transfer can be carried only from the threshold until it finishes, and then the drag is spent" {
  var world = tree_with([tree.Route { from: 0, to: 1, trunk: 0 }]), hand = Hand()
  while world.center.network.transfers[0].received.size <= 40 {
    expect not world.pick_up(0, :over(0))
    run_steps(edit world, 1)
  }

  story = copy world.notebook.lines
  hand.press(edit world, body_of(0, world))
  hand.move(edit world, Stage {}.trunk(1))
  expect sign_labels(world) == ["Here now", "Here now", "Has room", "Has room"]
  expect hand.release(edit world) != :tree_full
  expect world.notebook.rows[0].trunk == "jade" and world.notebook.lines == story

  hand.press(edit world, body_of(0, world))
  hand.move(edit world, Stage {}.trunk(3))
  expect hand.is_carrying(world)
  run_beats(edit world, 50)
  expect sign_labels(world) == [] and hand.target(world) is none
  for to in [vec2(100, 400), Stage {}.house(6)] { hand.move(edit world, to) }
  expect hand.release(edit world) != :tree_full
  expect snipped(world).is_empty() and world.center.agenda.is_empty()
  expect world.notebook.lines.last()?.text == "Tembo reached B with 600 of 600 packets."
}
