// What the keyboard's marker is on, where the arrows take it, and what the other keys do there.
import shading { Vec2 }
import widgets/list_keys
import ./hand { Target }
import ./jobs { Job }
import ./tree { Rack, cable_count, rack_count, trunk_count, twig_count }
import ./world { World }

// A branch is marked this far up. Lower down they cross, and aren't in the order of their numbers.
const branch_height: F32 = 0.78

pub type Arrow = left | right | up | down

// `bound_for` is the rack that the marked elephant is going to, if an elephant is marked.
// `sending_from` is where a new one has been started, until it's sent or canceled. A trunk is
// marked while the keys carry an elephant, and `picked_up` then says which.
pub type Marker {
  is_shown: Bool = false,
  mark: Target = :rack(0),
  bound_for: Rack = 0,
  picked_up: Int = 0,
  pub readonly sending_from: Rack? = none,
}

pub fn Marker.new() -> Marker { Marker {} }

pub fn Marker.show(edit self) { @is_shown = true }

// It keeps its place for next time.
pub fn Marker.hide(edit self, edit world: World) {
  @cancel(edit world)
  @is_shown = false
}

fn Marker.is_carrying(self, world: World) -> Bool {
  @mark is :trunk(_) and world.center.carried == @picked_up
}

// The elephant that it was carrying has finished, and no key has been pressed since.
pub fn Marker.is_empty_handed(self, world: World) -> Bool {
  @mark is :trunk(_) and not @is_carrying(world)
}

pub fn Marker.target(self, world: World) -> Target? {
  if not @is_shown { return none }
  match @mark {
    :elephant(id) if not world.notebook.rows.has(id) => :rack(@bound_for)
    :trunk(_) if not @is_carrying(world) => :rack(@bound_for)
    else => @mark
  }
}

pub fn place_of(target: Target, world: World) -> Vec2 {
  match target {
    :rack(rack) => world.stage.house(rack)
    :branch(cable, along) => world.grove.branches[cable].place(along)
    :elephant(id) => world.animals.all[id].figure.center()
    :trunk(trunk) => world.stage.trunk(trunk)
  }
}

// The racks, the twigs, the boughs and any elephants, each from left to right. A new elephant can
// only be sent to a rack, and a carried one dropped on a trunk.
fn Marker.rows(self, world: World) -> List<List<Target>> {
  if @is_carrying(world) {
    return [List.filled_by(trunk_count, trunk => Target.trunk(trunk))]
  }

  racks = List.filled_by(rack_count, rack => Target.rack(rack))
  if @sending_from is not none { return [racks] }
  branches = List.filled_by(cable_count, cable => Target.branch(cable, branch_height))
  elephants = world.notebook.rows
    .map((id, _) => Target.elephant(id))
    .sorted_by(elephant => place_of(elephant, world).x)
  rows: List<List<Target>> = [racks, branches[..twig_count], branches[twig_count..], elephants]
  rows.filter(row => not row.is_empty())
}

// Left and right run on from one row to the next, as in reading. Up and down go to whatever is
// nearest in the next row.
pub fn Marker.step(edit self, arrow: Arrow, edit world: World) {
  from = @target(world) else return
  rows = @rows(world)
  move: list_keys.Move = if arrow is :left | :up { :previous } else { :next }
  to = if arrow is :left | :right {
    all = rows.flat_map(row => row)
    list_keys.item_after(move, all.find(from), all.size, :wrap, _ => true).map(at => all[at])
  } else {
    row = rows.find_where(row => row.has(from))
    next = list_keys.item_after(move, row, rows.size, :leave, _ => true) else return
    rows[next].min_by(other => (place_of(other, world).x - place_of(from, world).x).abs())
  }

  @mark = to else panic("the tree has nothing to mark")
  if @mark is :elephant(id) { @bound_for = world.center.network.transfers[id].route.to }
  if @mark is :trunk(trunk) { world.hold = :over(trunk) }
}

pub fn Marker.start_elephant(edit self, world: World) {
  if @target(world) is some(:rack(rack)) { (@mark, @sending_from) = (:rack(rack), rack) }
}

pub fn Marker.cancel(edit self, edit world: World) {
  @sending_from = none
  if @is_empty_handed(world) { @mark = :rack(@bound_for) }
  if not @is_carrying(world) { return }
  world.put_back()
  @mark = :elephant(@picked_up)
}

// Does what a click would, or sends, picks up or drops an elephant. Returns false if the tree was
// too crowded to take the work.
pub fn Marker.press(edit self, edit world: World, job: Job) -> Bool {
  // A press that was meant as a drop mustn't run a job.
  if @is_empty_handed(world) {
    @cancel(edit world)
    return true
  }

  match @target(world) {
    some(:rack(rack)) => {
      from = @sending_from else return world.run_job(job, rack)
      if from == rack { return true }
      @sending_from = none
      return world.send_elephant(from, rack)
    }
    some(:branch(cable, along)) => world.snip_or_mend(cable, along)
    some(:elephant(id)) => {
      trunk = world.center.network.transfers[id].route.trunk
      if world.pick_up(id, :over(trunk)) { (@mark, @picked_up) = (:trunk(trunk), id) }
    }
    some(:trunk(trunk)) => {
      world.drop_on(trunk)
      @mark = :elephant(@picked_up)
    }
    none => {}
  }

  true
}
