import ./names
import ./packets
import ./scheduler
import ./signs
import ./tree

// ## Helpers

pub const kibo = 0
pub const zuri = 1
const amara = 2
const tembo = 3

// In the opening, two elephants from the first pod share this bough of the violet trunk.
const crowded = tree.bough(0, 2)

const opening_trunks: List<Text> = ["violet", "violet", "jade", "azure"]
const nothing_to_undo = "There's no move to undo."

pub fn paused_opening() -> World {
  var world = World { ..World(), is_paused: true }
  world.toggle_work()
  world
}

pub fn empty_tree() -> World {
  var world = World { center: DataCenter(1) }
  world.toggle_work()
  world
}

// A tree that has just started 600 packets on each route. Seeds are tried until one gives those
// trunks.
pub fn tree_with(routes: [tree.Route]) -> World {
  for seed in 0..10_000 {
    var world = World { center: DataCenter(u32(seed)) }
    world.toggle_work()
    for route in routes {
      expect world.send_elephant(route.from, route.to) is :wrote(_)
    }

    world.beat()
    if world.center.network.transfers.map((_, transfer) => transfer.route) == routes {
      return world
    }
  }

  panic("no seed gives those trunks")
}

// Sixteen elephants share rack C, and nothing else is running.
fn four_shuffles() -> World {
  var world = World()
  world.center.finds_work = false
  world.speed = :fast
  run_for(edit world, 30)
  for _ in 0..4 { expect world.run_job(:shuffle, 2) is :wrote(_) }
  run_for(edit world, 15)
  world
}

// The tree's one elephant has been moved from azure to violet, and that has been snipped under it.
fn stranded_on_violet() -> World {
  var world = tree_with([tree.Route { from: 0, to: 2, trunk: 1 }])
  while world.notebook.rows.is_empty() { run_steps(edit world, 1) }
  world.move(0, 2)
  world.snip(tree.bough(0, 2), 0.5)
  world
}

pub fn run_steps(edit world: World, steps: Int) {
  for _ in 0..steps { world.step(1.0 / 60.0) }
}

pub fn run_for(edit world: World, seconds: Int) { run_steps(edit world, seconds * 60) }

pub fn run_beats(edit world: World, beats: Int) {
  for _ in 0..beats { world.beat() }
}

fn total_after(seconds: Int, speed: Pace, is_paused: Bool = false) -> Int {
  var world = World { ..World(), speed, is_paused }
  run_for(edit world, seconds)
  world.notebook.rows.get(2)?.total else panic("the elephant has gone")
}

fn World.move(edit self, id: Int, to: Trunk) {
  expect @pick_up(id, :over(to))
  _ = @drop_on(to)
}

type Deed =
  | snip(Cable)
  | mend(Cable)
  | mend_all
  | run(Job, Rack)
  | toggle_pause
  | toggle_owl
  | carry(u8, Trunk)
  | undo
  | wait

type Deeds = List<Deed> where it.size <= 24

fn World.do(edit self, deed: Deed) {
  match deed {
    :snip(cable) => @snip(cable, 0.5)
    :mend(cable) => @mend(cable)
    :mend_all => @mend_all()
    :run(job, rack) => _ = @run_job(job, rack)
    :toggle_pause => @is_paused = not @is_paused
    :toggle_owl => @toggle_owl()
    :carry(which, trunk) => if @pick_up(Int(which) % 4, :over(trunk)) { _ = @drop_on(trunk) }
    :undo => _ = @undo()
    :wait => run_for(edit self, 1)
  }
}

fn World.story(self) -> List<Text> { @notebook.lines.map(line => line.text) }

// The lines that something adds to the story.
fn World.new_lines(edit self, deed: fn(edit World)) -> List<Text> {
  latest = @notebook.lines.last()?.number else 0
  deed(edit self)
  @notebook.lines.filter(line => line.number > latest).map(line => line.text)
}

// All that the story says until the tree is empty.
fn World.play_out(edit self) -> List<Text> {
  var told = List<Text>()
  while not @center.network.transfers.is_empty() {
    told.extend(@new_lines((edit world) => world.beat()))
  }

  told
}

fn World.play_until(edit self, line: Str) {
  while not @story().has(line) {
    expect not @center.network.transfers.is_empty()
    @beat()
  }
}

// Returns the one line that Undo writes.
fn World.told_of_undo(edit self) -> Text {
  var outcome = Outcome.no_line
  [line] = @new_lines((edit world) => { outcome = world.undo() }) else panic("that isn't one line")
  expect outcome == :wrote(line)
  line
}

fn World.owl_status(self) -> Text { status.of_owl(@center, @notebook.rows.values()) }

// These are in the order of the elephants' ids.
fn World.trunks(self) -> List<Text> {
  @center.network.herd().map(one => "{names.of_trunk(one.route.trunk)}")
}

fn World.marks(self) -> Int { @history.samples.count(sample => sample.has_student_move) }

// From jade to amber.
pub fn sign_labels(world: World) -> List<Text> {
  [0, 1, 2, 3].filter_map(trunk => world.center.sign(trunk).map(sign => "{signs.label(sign)}"))
}

// ## The opening and the pace

test "the world opens on a collision, which the scheduler soon clears" {
  var world = World()
  expect packets.queue(world.center.network.packets, crowded) > 36

  // A swarm of mice is passing too, so the queue takes a while to drain after the move.
  run_for(edit world, 20)
  expect packets.queue(world.center.network.packets, crowded) < 8
}

test "a pause stops the packets, and the speeds run them slower or faster" {
  start = total_after(0, :usual)
  expect total_after(8, :fast, is_paused: true) == start
  gains = Pace.all.map(speed => total_after(8, speed) - start)
  expect 0 < gains[0] * 2 < gains[1] and gains[1] * 2 < gains[2]
}

// ## Branches and snips

test "a branch bends further the more it's asked to carry, and springs back" {
  var world = World()
  world.center.finds_work = false
  jammed = world.grove.branches[crowded].place(0.5).y
  run_for(edit world, 20)
  full = world.grove.branches[crowded].place(0.5).y
  run_for(edit world, 80)
  idle = world.grove.branches[crowded].place(0.5).y
  expect jammed > full + 15 and full > idle + 25
}

test "with every cable snipped nothing moves, and it all starts again once they've regrown" {
  var world = World()
  for cable in 0..tree.cable_count { world.snip(cable, 0.5) }
  run_for(edit world, 30)
  expect world.center.network.packets.is_empty()
  run_for(edit world, 10)
  expect world.center.network.packets.count(packet => packet.is_moving) > 100
  expect world.grove.branches.all(branch => branch.shown.gap < 0.001)
}

test "the busiest cable is the jammed one" {
  var world = World()
  world.snip_busiest()
  expect world.center.network.cables.regrowth.find_where(beats => beats > 0) == crowded
}

test "mending everything leaves no gap in any branch" {
  var world = World()
  for cable in 0..tree.cable_count { world.snip(cable, 0.5) }
  expect world.grove.branches.all(branch => branch.is_cut())
  world.mend_all()
  expect not world.grove.branches.any(branch => branch.is_cut())
}

// ## The owl

test "the owl flies to the elephant that's to be moved, and then back to its perch" {
  var world = World()
  world.center.finds_work = false
  run_for(edit world, 3)
  watched = world.animals.all.get(1)?.figure.center() else panic("the elephant has gone")
  expect (world.owl.at - watched).length() < 130 and world.beam() > 0.9
  run_for(edit world, 8)
  expect (world.owl.at - owl.perch(world.stage)).length() < 2 and world.owl.gaze < 0.01
}

test "the owl flies along with an elephant that it has moved, but has no beam on it" {
  var world = World()
  while world.notebook.rows[zuri].is_cramped() { run_steps(edit world, 1) }
  run_for(edit world, 1)
  expect (world.owl.at - world.animals.all[zuri].figure.center()).length() < 160
  expect world.escorted()?.id == zuri and world.beam() == 0
}

test "elephants whose shares round down to nothing are rescued from a snip, and aren't called cut off" {
  var world = four_shuffles()

  // This leaves them twelve packets a beat between them.
  world.snip(tree.twig(2, 0), 0.5)
  run_for(edit world, 9)
  network = world.center.network
  youngest = network.herd()[12..]
  expect youngest.map(one => one.demand) == [0, 0, 0, 0]
  expect youngest.all(one => network.cables.is_open(one.route))
  expect not world.owl_status().contains("cut off")
}

// ## The table and the chart's panel

test "with a full herd each elephant has its own name, and the notebook's figures are the network's" {
  var world = World()
  world.speed = :fast
  for rack in [0, 3, 6] { expect world.run_job(:training, rack) is :wrote(_) }
  var most = 0
  for second in 0..40 {
    // One of the opening's elephants soon finishes, so this keeps the herd topped up.
    _ = world.send_elephant(second % 8, (second + 3) % 8)
    run_for(edit world, 1)
    world.snip_busiest()
    if second % 2 == 0 { world.mend_all() }
    rows = world.notebook.rows.values()
    elephants = world.center.network.transfers.filter((_, transfer) => transfer.received.size > 40)
    expect Map.of(rows, row => (row.id, row.total))
      == Map.of(elephants.keys(), id => (id, elephants[id].received.size))
    expect Set.of(rows.map(row => row.name)).size == rows.size
    most = max(most, rows.size)
  }

  expect most == 16
}

test "whatever has just been done, the notebook says what's true of the network now" (
  deeds: Deeds,
) {
  set_time_limit(4m)
  var world = World { ..World(), speed: :fast }
  for deed in deeds {
    world.do(deed)
    (herd, now) = (world.center.network.herd(), world.center.network.cables)
    expect world.notebook.rows.size == herd.size
    for one in herd {
      row = world.notebook.rows[one.id]
      expect row.trunk == names.of_trunk(one.route.trunk)
      expect row.wants == one.demand and (row.standing == :cut_off) == one.is_cut_off(now)
      expect (row.standing != :has_room) == scheduler.lacks_room(one, herd, now)
      expect (row.standing is :stuck | :cut_off) == (scheduler.best_trunk(one, herd, now) is none)
    }
  }
}

test "the chart shows no gap for elephants that all have room, and fill their rack's cables" {
  var world = four_shuffles()
  run_for(edit world, 10)
  expect not world.notebook.rows.any((_, row) => row.is_cramped())
  expect world.history.samples.reversed()[..16]
    .all(sample => sample.totals == Totals { wanted: 24, got: 24 })
}

test "whatever has just been done, paused or not, the chart's panel and the beam agree with the tree" (
  deeds: Deeds,
  is_paused: Bool,
) {
  set_time_limit(4m)
  var world = World()

  // The owl then has its beam on Zuri.
  run_for(edit world, 2)
  world.is_paused = is_paused
  for deed in deeds {
    world.do(deed)
    run_steps(edit world, 1)
    (herd, now) = (world.center.network.herd(), world.center.network.cables)
    expect world.totals().wanted == herd.sum(one => one.demand)
    expect world.totals().got == status.totals_of(world.notebook.rows.values()).got

    for one in herd {
      is_eyed = world.center.is_scheduling
        and one.id == world.center.watch?.id
        and scheduler.lacks_room(one, herd, now)
        and scheduler.best_trunk(one, herd, now) is not none
      line = "The owl has its eye on {world.notebook.rows[one.id].name}."
      expect (world.owl_status() == line) == is_eyed
      if world.owl.focus == world.animals.all[one.id].figure.center() {
        expect world.beam() == (if is_eyed { world.owl.gaze } else { 0 })
      }
    }

    expect world.beam() == 0 or world.owl_status().starts_with("The owl has its eye on")
  }
}

// ## The story

test "an elephant is said to have grown while the owl sleeps, and is spotted once it's awake" {
  var world = empty_tree()
  world.toggle_owl()
  expect world.send_elephant(0, 3) is :wrote(_)
  while (world.center.network.transfers.get(0)?.running_total() else 0) < 41 {
    expect world.notebook.rows.is_empty()
    world.beat()
  }

  expect world.story().last() == "Tembo has grown into an elephant, going A → D."
  expect world.notebook.rows.map((_, row) => row.name) == ["Tembo"]

  world.toggle_owl()
  expect world.send_elephant(4, 7) is :wrote(_)
  run_beats(edit world, 8)
  expect world.story().last() == "The owl spotted Amara, an elephant going E → H."
}

test "whatever is done, the story credits the owl only while it's awake" (deeds: Deeds) {
  set_time_limit(4m)
  var world = World()
  expect world.run_job(:training, 0) is :wrote(_)
  for deed in deeds {
    world.do(deed)
    for _ in 0..3 {
      for line in world.new_lines((edit same) => same.beat()) {
        expect not line.contains(if world.center.is_scheduling { "has grown" } else { "owl" })
      }
    }
  }
}

test "the story says that a transfer with no whole path is waiting, and not that it set out" {
  var world = empty_tree()

  // Neither rack is cut off, but no path joins A to F.
  for cable in [tree.twig(0, 0), tree.twig(5, 2)] { world.snip(cable, 0.5) }
  expect world.send_elephant(0, 5) is :wrote(_) and world.send_elephant(0, 4) is :wrote(_)
  expect world.story() == [
    "A huge transfer from A to F is waiting for a path.",
    "A huge transfer set out from A to E.",
  ]
}

// ## Carrying an elephant

test "Kibo is refused on azure and moves to amber at once, which leaves the owl nothing to do" {
  var world = paused_opening()
  expect world.pick_up(kibo, :over(2)) and not world.pick_up(zuri, :over(2))
  expect sign_labels(world) == ["Has room", "No room", "Here now", "Has room"]
  _ = world.drop_on(1)
  expect world.notebook.rows[kibo].trunk == "violet" and sign_labels(world) == []
  expect world.story().last()
    == "Kibo stays on violet. The azure bough to E and F can carry 12 a beat. Tembo wants 12, and Kibo would add 12."
  expect not world.history.samples.any(sample => sample.has_student_move)

  expect world.pick_up(kibo, :over(2))
  _ = world.drop_on(3)
  expect world.notebook.rows[kibo].trunk == "amber"
  expect not world.notebook.rows.any((_, row) => row.is_cramped())
  expect world.story().last() == "You moved Kibo from violet to amber."
  expect world.history.samples.last()
    is some(history.Sample { has_student_move: true, has_owl_move: false, .. })

  told = world.play_out()
  expect told.has("Kibo reached F with 760 of 760 packets.")
  expect not told.any(line => line.contains("moved"))
}

test "while Zuri is held the owl helps Kibo, and the signs follow each snip, beat and mend" {
  var world = paused_opening()
  world.snip(tree.bough(0, 0), 0.5)
  expect world.pick_up(zuri, :over(2))
  total = world.notebook.rows[zuri].total
  for _ in 0..5 {
    expect sign_labels(world) == ["Snipped", "Has room", "Here now", "Has room"]
    world.beat()
  }

  expect world.notebook.rows[zuri].total > total and world.notebook.rows[kibo].trunk == "amber"
  expect sign_labels(world) == ["Snipped", "Has room", "Here now", "No room"]
  _ = world.drop_on(3)
  expect world.pick_up(zuri, :over(2))
  _ = world.drop_on(0)
  expect world.story()[1..] == [
    "Zuri stays on violet. The amber bough to A and B can carry 12 a beat. Kibo wants 12, and Zuri would add 12.",
    "Zuri stays on violet. The jade bough to A and B is snipped.",
  ]

  expect world.pick_up(zuri, :over(2))
  world.mend_all()

  // Amara fills the jade bough to C and D.
  expect sign_labels(world) == ["No room", "Has room", "Here now", "No room"]
}

test "picking up the elephant that the owl is watching ends the watch, and the next counts from one" {
  var world = World { ..paused_opening(), is_paused: false }
  while world.center.watch?.beats != 3 { run_steps(edit world, 1) }
  expect world.beam() > 0.5 and world.pick_up(zuri, :over(2))
  expect world.beam() == 0
  expect world.owl_status() == "The owl is looking round."
  world.put_back()
  run_beats(edit world, 4)
  expect world.notebook.rows[zuri].trunk == "violet"
  world.beat()
  expect world.notebook.rows[zuri].trunk == "azure"
}

test "moving an elephant that has room already can let the owl help one that was stuck" {
  wishes = [(0, 3, 2), (0, 7, 2), (1, 4, 0), (2, 6, 1)]
  var world = tree_with(wishes.map(((from, to, trunk)) => tree.Route { from, to, trunk }))
  run_beats(edit world, 16)
  expect [0, 1, 2, 3].map(id => world.notebook.rows[id].standing == :stuck)
    == [true, true, false, false]
  expect not world.notebook.rows[2].is_cramped() and world.pick_up(2, :over(0))
  _ = world.drop_on(3)
  run_beats(edit world, 4)
  expect world.center.network.herd().map(one => one.route.trunk) == [2, 2, 3, 1]
  world.beat()
  expect world.center.network.herd().map(one => one.route.trunk) == [2, 0, 3, 1]
  expect not world.notebook.rows.any((_, row) => row.is_cramped())
}

test "during a pause a carried elephant follows the hand, and lands on its path without the owl" {
  (trunk, ends_on) = each((1, 2), (3, 3))
  var world = paused_opening()
  expect world.pick_up(kibo, :at(vec2(1100, 500)))
  run_for(edit world, 1)
  expect (world.animals.all[kibo].figure.center() - vec2(1100, 500)).length() < 2
  _ = world.drop_on(trunk)
  expect world.escorted() is none
  run_for(edit world, 1)
  figure = world.animals.all[kibo].figure
  expect world.grove.branches[tree.bough(0, ends_on)].distance(figure.feet) < 4
  expect figure.flight < 0.01 and (figure.color.b - colors.of_trunk(ends_on).b).abs() < 0.01
}

// ## Undo

test "Amara goes back to jade at once and only once, and arrives with all of its packets" {
  var world = paused_opening()
  world.move(amara, 3)
  expect world.told_of_undo() == "You moved Amara back from amber to jade."
  expect world.notebook.rows[amara].trunk == "jade" and world.notebook.lines.last()?.is_move == true
  expect world.told_of_undo() == nothing_to_undo and world.trunks() == opening_trunks
  expect world.play_out().has("Amara reached C with 1100 of 1100 packets.")
}

test "the owl's move is never undone" {
  var world = paused_opening()
  expect world.told_of_undo() == nothing_to_undo
  run_beats(edit world, 5)
  expect world.trunks()[zuri] == "azure"
  expect world.told_of_undo() == nothing_to_undo and world.trunks()[zuri] == "azure"
}

test "only the latest move is remembered" {
  var world = paused_opening()
  world.move(amara, 3)
  world.move(tembo, 0)
  for line in ["You moved Tembo back from jade to azure.", nothing_to_undo] {
    expect world.told_of_undo() == line
    expect world.trunks() == ["violet", "violet", "amber", "azure"]
  }
}

test "Undo does nothing during a carry, and a carry that moves nobody doesn't replace the move" {
  var world = paused_opening()
  world.move(tembo, 3)
  (story, carried) = (world.story(), each(kibo, tembo))
  expect world.pick_up(carried, :over(2))
  _ = world.undo()
  expect world.story() == story and world.center.carried == carried
  if each(true, false) { _ = world.drop_on(3) } else { world.put_back() }
  expect world.trunks() == ["violet", "violet", "jade", "amber"]
  expect world.told_of_undo() == "You moved Tembo back from amber to azure."
  expect world.trunks() == opening_trunks
}

test "an undo ten beats later gets a mark of its own, and packets on their way keep their path" {
  var world = paused_opening()
  world.toggle_owl()
  world.move(amara, 3)
  run_beats(edit world, 10)
  on_their_way = copy world.center.network.packets
  expect on_their_way.any(packet => packet.transfer == amara and packet.route.trunk == 3)
  _ = world.undo()
  expect world.trunks()[amara] == "jade" and world.marks() == 2
  expect world.center.network.packets == on_their_way
}

test "a move can't be undone once its elephant has finished" {
  var world = paused_opening()
  world.toggle_owl()
  world.move(tembo, 3)
  while world.notebook.rows.has(tembo) { world.beat() }
  expect world.story().last() == "Tembo reached G with 390 of 390 packets."
  for _ in 0..2 {
    expect world.told_of_undo() == "Tembo has finished, so your move can't be undone."
    expect world.trunks() == ["violet", "violet", "jade"] and world.marks() == 1
  }
}

test "an undo during a pause ends the owl's watch, and the elephant lands without the owl" {
  var world = stranded_on_violet()
  while world.center.watch?.beats != 3 { run_steps(edit world, 1) }
  world.is_paused = true
  expect world.owl_status() == "The owl has its eye on Tembo." and world.beam() > 0.5
  _ = world.undo()
  expect world.trunks() == ["azure"] and world.owl_status() == "Every elephant has room."
  expect world.beam() == 0 and world.escorted() is none
  run_for(edit world, 1)
  animal = world.animals.all[0]
  expect animal.route.trunk == 1 and animal.figure.flight < 0.01
  expect world.grove.branches[animal.cable()].distance(animal.figure.feet) < 4
}

test "a move can't be undone once the owl has moved that elephant, but the student's next can" {
  var world = stranded_on_violet()
  run_beats(edit world, 5)
  expect world.told_of_undo() == "The owl has moved Tembo since, so your move can't be undone."
  expect world.trunks() == ["jade"]
  world.move(0, 3)
  expect world.told_of_undo() == "You moved Tembo back from amber to jade."
}

test "Undo blames the owl for moving an elephant, until that one has finished" {
  var world = paused_opening()
  world.move(amara, 3)
  world.snip(tree.bough(7, 3), 0.5)
  world.play_until("The owl moved Amara from amber to jade, which has room for 12 a beat.")
  expect world.told_of_undo() == "The owl has moved Amara since, so your move can't be undone."
  world.play_until("Amara reached C with 1100 of 1100 packets.")
  expect world.told_of_undo() == "Amara has finished, so your move can't be undone."
}

test "Undo doesn't bring a collision back, and works once the old path has room" {
  var world = paused_opening()
  world.move(kibo, 3)
  expect world.told_of_undo()
    == "Kibo can't go back to violet. The violet bough to A and B can carry 12 a beat. Zuri wants 12, and Kibo would add 12."
  expect world.trunks()[kibo] == "amber"
  while world.notebook.rows.has(zuri) { world.beat() }
  expect world.told_of_undo() == "You moved Kibo back from amber to violet."
}

test "Undo is refused while the old path is snipped, which leaves the owl's watch alone" {
  var world = stranded_on_violet()
  world.snip(tree.bough(2, 1), 0.5)
  run_beats(edit world, 2)
  expect world.told_of_undo()
    == "Tembo can't go back to azure. The azure bough to C and D is snipped."
  expect world.trunks() == ["violet"] and world.center.watch?.beats == 2 and world.marks() == 1
  world.mend(tree.bough(2, 1))
  expect world.told_of_undo() == "You moved Tembo back from violet to azure."
}

test "between racks of one pair, Undo goes to the very trunk that it came from, and not its twin" {
  var world = tree_with([tree.Route { from: 0, to: 1, trunk: 1 }])
  run_beats(edit world, 10)
  world.move(0, 2)
  world.move(0, 3)
  expect world.told_of_undo() == "You moved Tembo back from violet to azure."
  expect world.trunks() == ["azure"]
}

test "long after Tembo has been moved and has finished, the next elephant isn't called Tembo" {
  var world = World(), told = Set<Text>()
  world.move(tembo, 3)
  for _ in 0..250 * 4 {
    run_steps(edit world, 15)
    for line in world.story() { _ = told.add(line) }
  }

  expect not world.notebook.rows.any((_, row) => row.name == "Tembo")
  expect told.has("The owl spotted Amara, an elephant going F → D.")
  expect world.told_of_undo() == "Tembo has finished, so your move can't be undone."
}

test "a name is free again once its move has been undone or replaced" {
  var world = World()
  world.move(tembo, 3)
  if each(true, false) { _ = world.undo() } else { world.move(kibo, 0) }
  expect world.center.last_move?.id != tembo
  var is_reused = false
  for _ in 0..500 {
    world.beat()
    if world.notebook.rows.any((id, row) => row.name == "Tembo" and id != tembo) {
      is_reused = true
    }
  }

  expect is_reused
}
