import shading { vec2 }
import ./jobs
import ./world { run_beats, tree_with }

fn tip_at(edit world: World, x: F32, y: F32) -> Tip? {
  var pointer = Hand()
  pointer.move(edit world, vec2(x, y))
  of(pointer, world)
}

test "each kind of thing has its own tip, and the sky has none" {
  var world = World()
  expect tip_at(edit world, 60, 450) is none
  expect tip_at(edit world, 1040, 170)?.title == "Rack G"
  expect tip_at(edit world, 1037, 270)?.title == "Rack G's twig to the left fork"
  expect tip_at(edit world, 660, 546)?.title == "The violet bough to A and B"
  expect tip_at(edit world, 333, 428)?.title == "Kibo, A → F by violet"
  expect tip_at(edit world, 333, 428)?.hint
    == "It's short of room, and another trunk has enough. Drag to carry it."
}

fn facts_of(rack: Rack, center: DataCenter) -> Text { about_rack(rack, center, "").facts }

test "a rack's tip counts its transfers, and those that wait there for a path" {
  var center = DataCenter(1)
  center.finds_work = false
  for from in 2..4 { expect center.accept([jobs.elephant_between(from, 4)]) }

  // Neither rack is cut off, but no path joins A to F.
  center.snip(tree.twig(0, 0))
  center.snip(tree.twig(5, 2))
  expect center.accept([
    jobs.elephant_between(0, 5),
    jobs.Order { from: 0, to: 5, size: 1, delay: 2 },
  ])
  _ = center.beat()
  expect facts_of(4, center) == "Sending 0 transfers and receiving 2."
  expect facts_of(0, center)
    == "1 transfer is waiting for a path. Sending 0 transfers and receiving 0."
  expect facts_of(5, center) == "Sending 0 transfers and receiving 0."

  for _ in 0..2 { _ = center.beat() }
  expect facts_of(0, center)
    == "2 transfers are waiting for a path. Sending 0 transfers and receiving 0."
  center.mend(tree.twig(5, 2))
  _ = center.beat()
  expect facts_of(0, center) == "Sending 2 transfers and receiving 0."
}

test "a branch's tip counts packets and beats" {
  var network = Network()
  for from in 0..2 { _ = network.start(tree.Route { from, to: 4, trunk: 2 }, 900) }
  for _ in 0..20 { _ = network.beat() }
  expect about_cable(tree.bough(0, 2), network, "Click").facts
    == "Carrying 12 of 12 packets, with 48 waiting."
  network.snip(5)
  _ = network.beat()
  expect about_cable(5, network, "Click").facts == "Snipped. It grows back in 39 beats."
}

test "an elephant's tip gives its own figures, and says why it has no room" {
  row = Row { id: 0, name: "Kibo", total: 90, wants: 8, gets: 4.5, standing: :stuck }

  expect about_elephant(row, "Why.").facts
    == "90 packets so far. It could use 8 a beat, and gets 5. Why."
  expect about_elephant(row, "").hint == "No trunk has room for it, so it has to stay."

  roomy = Row { ..row, standing: :has_room }
  expect about_elephant(roomy, "").hint == "Its path has room for it."
  expect about_elephant(Row { ..roomy, wants: 0, standing: :cut_off }, "").hint
    == "One of its racks is cut off."
  expect about_elephant(Row { ..roomy, wants: 0 }, "").hint
    == "One of its racks has more elephants than packets to share."
}

test "a snip and a mend show in an elephant's tip at once, even during a pause" {
  var world = World()
  world.is_paused = true
  amara = world.animals.all.get(2)?.figure.center() else panic("the elephant has gone")
  expect tip_at(edit world, amara.x, amara.y)?.hint == "Its path has room for it. Drag to carry it."
  for trunk in [0, 2] { world.snip(tree.twig(7, trunk), 0.5) }
  expect tip_at(edit world, amara.x, amara.y)?.hint
    == "One of its racks is cut off. Drag to carry it."
  world.mend_all()
  expect tip_at(edit world, amara.x, amara.y)?.hint == "Its path has room for it. Drag to carry it."
}

test "the marker's tips are the pointer's, with hints that name keys" {
  var world = World(), keys = Marker()
  world.snip(0, 0.5)
  expect of_marker(keys, :search, world) is none
  keys.show()
  expect of_marker(keys, :search, world)?.hint
    == "Press Enter to run Search here, or E to start an elephant."
  expect tip_at(edit world, 1040, 170)?.hint
    == "Click to run Backup here, or drag to another rack to send an elephant."

  for _ in 0..44 {
    target = keys.target(world) else panic("the marker is hidden")
    place = marker.bare_place_of(target, world)
    marked = of_marker(keys, :backup, world) else panic("a marked thing has no tip")
    pointed = tip_at(edit world, place.x, place.y) else panic("the marker is on nothing")
    expect marked.title == pointed.title and marked.facts == pointed.facts
    if target is not :rack(_) {
      expect marked.hint
        == pointed.hint.replace("Click", "Press Enter").replace("Drag", "Press Enter")
    }

    keys.step(:right, edit world)
  }
}

// These have all become elephants, and the owl has moved none.
fn grown(wishes: [(Rack, Rack, tree.Trunk)]) -> World {
  var world = tree_with(wishes.map(((from, to, trunk)) => tree.Route { from, to, trunk }))
  world.toggle_owl()
  run_beats(edit world, 24)
  world
}

const no_hints = Gestures { press: "", pick_up: "", drop: "", at_rack: "" }

fn why(id: Int, world: World) -> Text { why_it_wants(id, world.center.network) }

test "an elephant's tip says what its rack can carry now, how many share it, and what's snipped" {
  var world = grown([(0, 2, 0), (0, 4, 1), (0, 6, 2)])
  for (wants, supply) in [(8, 24), (4, 12)] {
    for id in 0..3 {
      facts = about(:elephant(id), world, no_hints)?.facts else panic("an elephant has no tip")
      expect facts.contains("It could use {wants} a beat")
      expect facts.contains("by rack A, which can carry {supply}, and 3 elephants share it.")
      expect facts.contains("snipped") == (supply == 12 and id == 2)
    }

    world.snip(tree.twig(0, 2), 0.5)
  }

  expect why(2, world).ends_with("On its path, rack A's twig to the right fork is snipped.")
}

test "the rack that holds an elephant back is a full one, and the sender if both are" {
  var world = grown([(4, 0, 0), (4, 0, 1)])
  expect why(0, world) == "Neither rack holds it back, so it wants a whole cable."
  world.snip(tree.twig(0, 2), 0.5)
  expect why(0, world) == "It's held back by rack A, which can carry 12, and 2 elephants share it."
  world.snip(tree.twig(4, 2), 0.5)
  expect why(0, world) == "It's held back by rack E, which can carry 12, and 2 elephants share it."
}

test "a full sender isn't blamed if another elephant gets much more there" {
  var world = grown([(0, 2, 0), (0, 4, 0), (6, 2, 1), (2, 7, 1)])
  for rack in [0, 2] { world.snip(tree.twig(rack, 2), 0.5) }

  // Rack C holds its three to 4 each, which leaves 8 at rack A for the second.
  expect why(0, world) == "It's held back by rack C, which can carry 12, and 3 elephants share it."
  expect why(1, world) == "It's held back by rack A, which can carry 12, and 2 elephants share it."
}

// What the tip says over each trunk, while this elephant is carried.
fn reasons(id: Int, take world: World) -> List<Text> {
  expect world.pick_up(id, :over(0))
  [0, 1, 2, 3]
    .filter_map(trunk => about_trunk(trunk, world, ""))
    .map(tip => "{tip.title}. {tip.facts}")
}

test "each trunk's tip gives the reason for its sign" {
  var world = grown([(0, 2, 0), (0, 4, 1), (0, 6, 2)])
  expect [0, 1, 2].map(id => world.notebook.rows[id].name) == ["Amara", "Kibo", "Tembo"]
  expect reasons(1, world) == [
    "No room on jade. Rack A's twig to the left fork can carry 12 a beat. Amara wants 8, and Kibo would add 8.",
    "Here now on azure. This trunk gives the path that Kibo has.",
    "No room on violet. Rack A's twig to the right fork can carry 12 a beat. Tembo wants 8, and Kibo would add 8.",
    "No room on amber. Rack A's twig to the right fork can carry 12 a beat. Tembo wants 8, and Kibo would add 8.",
  ]

  world.snip(tree.twig(0, 2), 0.5)
  expect reasons(2, world) == [
    "Has room on jade. Every cable on this path has room for Tembo's 4 a beat.",
    "Has room on azure. Every cable on this path has room for Tembo's 4 a beat.",
    "Here now on violet. This trunk gives the path that Tembo has.",
    "Snipped on amber. Rack A's twig to the right fork is snipped.",
  ]
}

test "a refusal names each elephant that wants the cable" {
  expect reasons(2, grown([(0, 2, 0), (0, 4, 1), (0, 6, 2)]))[0]
    .ends_with("Amara wants 8, Kibo wants 8, and Tembo would add 8.")
}
