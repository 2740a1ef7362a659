// The data center and the scene that shows it. Nothing here is kept on the GPU, so the world
// carries on if the browser takes that away for a while.
import browser
import graphics { Frame, RenderPass }
import shading { Camera2d, Vec2, transparent, vec2 }
import ./cables
import ./data_center { DataCenter, News }
import ./history { History }
import ./jobs { Job, Order }
import ./notebook { Notebook }
import ./pace { Pace }
import ./packets { Packet }
import ./scene/animals { Animal, Animals }
import ./scene/colors
import ./scene/embers { Embers }
import ./scene/film
import ./scene/foliage
import ./scene/grove { Grove }
import ./scene/limbs
import ./scene/owl { Owl }
import ./scene/sky { Sky }
import ./scene/sparks { Sparks, Streak }
import ./scene/stage { Stage }
import ./scene/tags { NameTag }
import ./status { Totals }
import ./tree { Cable, Rack, Trunk }

// A carried elephant hangs at the pointer, or over the trunk that the keys have chosen.
pub type Hold = at(Vec2) | over(Trunk)

// What came of something that the student did. It may have added a line to the story, or have asked
// for work that the tree was too crowded to take.
pub type Outcome = no_line | wrote(line: Text) | tree_full

// Only the world's own methods change `center`, so they can keep what's shown in step with it.
// `phase` is how much of the current beat has passed.
pub type World {
  pub readonly center: DataCenter,
  pub speed: Pace = :usual,
  pub is_paused: Bool = false,
  pub hold: Hold = :over(0),
  pub readonly notebook: Notebook = Notebook(),
  pub readonly history: History = History(),
  pub readonly stage: Stage = Stage {},
  pub readonly grove: Grove = Grove(),
  pub readonly animals: Animals = Animals(),
  pub readonly owl: Owl = Owl { at: owl.perch(Stage {}) },
  pub readonly embers: Embers = Embers(),
  sparks: Sparks = Sparks(),
  phase: F32 = 0,
  seconds: F64 = 0.0,
}
  // Only a step touches a packet, and only that, a drop or an undo touches a transfer, whatever
  // methods are added later.
  claim every pub method except [step] { @center.network.packets == old @center.network.packets }
  claim every pub method except [step, drop_on, undo] {
    identical(@center.network.transfers, old @center.network.transfers)
  }
  // The notebook keeps a name for Undo's lines just while a move is remembered, and for the
  // elephant that was moved.
  claim @notebook.moved?.id == @center.last_move?.id

// With this seed, the first two of these happen to get the same trunk.
const opening_seed = 311

const opening = [
  Order { from: 0, to: 5, size: 760 },
  Order { from: 1, to: 3, size: 460 },
  Order { from: 7, to: 2, size: 1100 },
  Order { from: 4, to: 6, size: 390 },
]

// The world has been running for a while with no scheduler, so it opens on a collision.
pub fn World.new() -> World {
  var world = World { center: DataCenter(opening_seed) }
  _ = world.center.accept(opening)
  world.center.is_scheduling = false
  for _ in 0..21 * 60 { world.step(1.0 / 60.0) }
  world.center.is_scheduling = true
  world.owl.sleep = 0
  world
}

pub fn World.resize(edit self, window: Vec2) {
  before = replace(edit @stage, Stage.fitting(window))
  @owl.at += owl.perch(@stage) - owl.perch(before)
}

pub fn World.toggle_owl(edit self) { @center.is_scheduling = not @center.is_scheduling }

pub fn World.toggle_work(edit self) { @center.finds_work = not @center.finds_work }

pub fn World.run_job(edit self, job: Job, rack: Rack) -> Outcome {
  claim last Job.orders(job, rack) returned orders
    and @center.agenda == old @center.agenda + (if result == :tree_full { [] } else { orders })

  if not @center.run_job(job, rack) { return :tree_full }
  @embers.burst(@stage.house(rack), colors.candle)
  :wrote(@notebook.note_job(job, rack))
}

pub fn World.send_elephant(edit self, from: Rack, to: Rack) -> Outcome {
  claim @center.agenda
    == old @center.agenda
      + (if result == :tree_full { [] } else { [Order { from, to, size: 600 }] })

  order = jobs.elephant_between(from, to)
  if not @center.accept([order]) { return :tree_full }
  for rack in [from, to] { @embers.burst(@stage.house(rack), colors.candle) }
  :wrote(@notebook.note_send(order, data_center.is_ready(order, @center.network.cables)))
}

// `along` is how far up its branch the cable is snipped.
pub fn World.snip(edit self, cable: Cable, along: F32) {
  spec before = old @center.network.cables
  claim if before.regrowth[cable] > 0 {
    identical(@center, old @center)
  } else {
    cables.changes_only(before, @center.network.cables, cable, cables.regrowth_beats)
  }

  if @center.network.cables.is_cut(cable) { return }
  @center.snip(cable)
  @grove.notch(cable, along)
  @show_change()
  for _ in 0..14 {
    @embers.drop(@grove.branches[cable].place(along), colors.candle)
  }
}

pub fn World.snip_or_mend(edit self, cable: Cable, along: F32) {
  spec before = old @center.network.cables
  spec beats = if before.regrowth[cable] > 0 { 0 } else { cables.regrowth_beats }
  claim cables.changes_only(before, @center.network.cables, cable, beats)

  if @center.network.cables.is_cut(cable) { @mend(cable) } else { @snip(cable, along) }
}

pub fn World.snip_busiest(edit self) {
  whole = @grove.branches.filter(branch => not branch.is_cut())
  busiest = whole.max_by(branch => branch.shown.load + branch.shown.backlog) else return
  @snip(busiest.cable, 0.5)
}

pub fn World.mend(edit self, cable: Cable) {
  claim cables.changes_only(old @center.network.cables, @center.network.cables, cable, 0)

  @center.mend(cable)
  @show_change()
}

// This can't be left to the next beat, which doesn't come during a pause.
fn World.show_change(edit self) {
  @grove.weigh(@center.network)
  @notebook.assess(@center.network)
}

pub fn World.mend_all(edit self) {
  claim @center.network.cables.are_whole()

  for cable in 0..tree.cable_count { @mend(cable) }
}

// Returns false unless it's an elephant, and no other is being carried.
pub fn World.pick_up(edit self, id: Int, hold: Hold) -> Bool {
  if not @center.pick_up(id) { return false }
  @hold = hold
  @animals.hand_to_student(id)
  true
}

pub fn World.put_back(edit self) { @center.put_back() }

pub fn World.drop_on(edit self, trunk: Trunk) -> Outcome {
  claim data_center.obeys_the_sign(old @center, @center, trunk)

  (some(id), some(sign)) = (@center.carried, @center.sign(trunk)) else return :no_line
  if @center.drop_on(trunk) is some(move) {
    line = @notebook.note_student_move(move)
    @show_student_move()
    return :wrote(line)
  }

  if sign == :here_now { return :no_line }
  :wrote(@notebook.note_refused_drop(id, sign, @center.network))
}

fn World.show_student_move(edit self) {
  @history.note_student_move()
  @animals.follow(@center.network)
  @show_change()
}

pub fn World.undo(edit self) -> Outcome {
  claim data_center.takes_back_the_move(old @center, @center)
  claim if old @center.carried is not none { identical(self, old self) }

  attempt = @center.undo()
  line = @notebook.note_undo(attempt, @center.network) else return :no_line
  if attempt is :moved_back(made) {
    @animals.hand_to_student(made.id)
    @show_student_move()
  }

  :wrote(line)
}

// It stays in the picture, wherever the pointer goes.
fn World.hanging_place(self) -> Vec2 {
  match @hold {
    :at(pointer) => pointer.max(vec2(30, 50)).min(vec2(@stage.size.x - 30, @stage.ground() - 40))
    :over(trunk) => @stage.sign(trunk).center - vec2(0, 52)
  }
}

// A pause stops the beats, but the leaves and the branches go on moving.
pub fn World.step(edit self, seconds: F32) {
  // A step runs one beat or none, so the picture and the notebook miss nothing.
  claim DataCenter.beat.calls.size <= 1
  claim DataCenter.beat called or identical(@center, old @center)

  @seconds += seconds
  beats = if @is_paused { F32(0) } else { seconds * @speed.beats_per_second }
  @sparks.step(beats)
  @phase += beats
  if @phase >= 1 {
    @phase -= 1
    @beat()
  }

  @grove.step(@stage, seconds)
  @embers.step(seconds)
  if @center.carried is some(id) { @animals.carry(id, @hanging_place(), seconds) }
  @animals.step(edit @grove, beats, seconds)
  @owl.step(@stage, @escorted()?.figure.center(), @center.is_scheduling, beats)
}

// The owl flies to the elephant of its watch, and stays with one that it has moved until it lands.
fn World.escorted(self) -> Animal? {
  herd = @animals.all.filter((id, animal) => animal.is_leaping() or id == @center.watch?.id)
  herd.values().max_by(animal => animal.is_leaping())
}

// The beam is on only while the owl has its eye on the elephant that it's with. So it follows the
// tree during a pause too, when the owl's gaze stands still.
fn World.beam(self) -> F32 {
  if @center.eyed_elephant() is some(id) and @escorted()?.id == id { @owl.gaze } else { 0 }
}

// What the elephants want and get now, for the figures over the chart.
pub fn World.totals(self) -> Totals { status.totals_of(@notebook.rows.values()) }

fn World.beat(edit self) {
  news = @center.beat()
  @celebrate(news)
  for packet in news.report.dropped { @spill(packet) }
  @notebook.record(@center.network, news, @center.is_scheduling)
  @history.record(@totals(), news.move is not none)
  @grove.weigh(@center.network)
  @sparks.follow(@center.network)
  @animals.follow(@center.network)
}

// Embers burst where a job starts, and where an elephant is spotted or arrives.
fn World.celebrate(edit self, news: News) {
  if news.found_job is some((_, rack)) { @embers.burst(@stage.house(rack), colors.candle) }
  for id, animal in @animals.all {
    if news.report.finished.has(id) and animal.is_elephant {
      @embers.burst(@stage.house(animal.route.to), animal.figure.color)
    } else if not animal.is_elephant and @center.network.transfers.get(id)?.is_elephant() == true {
      @embers.burst(animal.figure.center(), animal.figure.color)
    }
  }
}

// A packet that meets a snipped cable falls from the tip of its stub.
fn World.spill(edit self, packet: Packet) {
  branch = @grove.branches[packet.route.cable(packet.hops)]
  is_upper = not packet.route.is_climbing(packet.hops)
  @embers.drop(
    branch.hanging_place(branch.tip(is_upper), is_upper),
    colors.of_trunk(packet.route.trunk),
  )
}

pub fn World.name_tags(self) -> List<NameTag> {
  tags.lay_out(@notebook.rows.values(), @animals, @center.carried, @stage)
}

// The shaders' clock starts again each hour, before an F32 gets too coarse for smooth motion.
pub fn World.time(self) -> F32 { F32(@seconds % 3600.0) }

// `marks` are drawn over everything else.
pub fn World.draw(self, canvas: HTMLCanvasElement, marks: [Streak]) {
  var frame = Frame.new(canvas)
  sky = Sky(@stage, @time(), @stage.size.y / F32(frame.height))
  scene = frame.render_to_texture(frame.width, frame.height, transparent, (edit pass) => {
    pass.camera = Camera2d { top_left: Vec2.zero(), size: @stage.size }
    @draw_scene(edit pass, sky)
    sparks.draw_streaks(edit pass, marks)
  })

  film.develop(frame, scene)
}

fn World.draw_scene(self, edit pass: RenderPass, sky: Sky) {
  pass.fill(pixel => sky.color_at(pixel.position_2d()))
  foliage.draw_crown(edit pass, sky)
  @grove.draw_branches(edit pass, sky)
  @sparks.draw(edit pass, sky, @grove)
  @grove.draw_switches(edit pass, sky)
  @animals.draw(edit pass, sky)
  @owl.draw(edit pass, sky, @beam())
  sparks.draw_streaks(edit pass, @embers.streaks() + @grove.branches.flat_map(limbs.scars))
  foliage.draw_grass(edit pass, sky)
}
