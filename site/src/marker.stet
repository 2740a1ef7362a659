// What the keyboard's marker is on, where the arrows take it, and what the other keys do there.
import shading { Vec2 }
import widgets/list_keys
import ./hand { Target }
import ./jobs { Job }
import ./tree { Cable, Rack, Trunk, cable_count, rack_count, trunk_count, twig_count }
import ./world { Outcome, World }

// A branch is marked this far up. Lower down they cross, and aren't in the order of their numbers.
const branch_height: F32 = 0.78

pub type Arrow = left | right | up | down

// The marker goes to `bound_for` if its elephant finishes.
pub data MarkedElephant { id: Int, bound_for: Rack }

// It's sending from when a new elephant is started, until that's sent or canceled. It's
// empty-handed once the elephant that it was carrying has finished, until it lets go or steps away.
pub type Mode =
  | on_rack(Rack)
  | on_branch(Cable)
  | on_elephant(MarkedElephant)
  | sending(from: Rack, to: Rack)
  | carrying(elephant: MarkedElephant, over: Trunk)
  | empty_handed(Rack)

pub type Marker { is_shown: Bool = false, left_in: Mode = :on_rack(0) }

pub fn Marker.new() -> Marker { Marker {} }

pub fn Marker.show(edit self) { @is_shown = true }

// It keeps its place for next time.
pub fn Marker.hide(edit self, edit world: World) {
  @cancel(edit world)
  @is_shown = false
}

// The mode that the last key left it in, unless its elephant has finished since.
pub fn Marker.mode(self, world: World) -> Mode {
  match @left_in {
    :on_elephant(one) if not world.notebook.rows.has(one.id) => :on_rack(one.bound_for)
    :carrying(one, _) if world.center.carried != one.id => :empty_handed(one.bound_for)
    else => @left_in
  }
}

pub fn Marker.target(self, world: World) -> Target? {
  if not @is_shown { return none }
  match @mode(world) {
    :on_rack(rack) | :sending(_, rack) | :empty_handed(rack) => :rack(rack)
    :on_branch(cable) => :branch(cable, branch_height)
    :on_elephant(one) => :elephant(one.id)
    :carrying(_, trunk) => :trunk(trunk)
  }
}

pub fn place_of(target: Target, world: World) -> Vec2 {
  match target {
    :rack(rack) => world.stage.house(rack)
    :branch(cable, along) => world.grove.branches[cable].place(along)
    :elephant(id) => world.animals.all[id].figure.center()
    :trunk(trunk) => world.stage.trunk(trunk)
  }
}

// The racks, the twigs, the boughs and any elephants, each from left to right. A new elephant can
// only be sent to a rack, and a carried one dropped on a trunk.
fn Marker.rows(self, world: World) -> List<List<Target>> {
  if @mode(world) is :carrying(_, _) {
    return [List.filled_by(trunk_count, trunk => Target.trunk(trunk))]
  }

  racks = List.filled_by(rack_count, rack => Target.rack(rack))
  if @mode(world) is :sending(_, _) { return [racks] }
  branches = List.filled_by(cable_count, cable => Target.branch(cable, branch_height))
  elephants = world.notebook.rows
    .map((id, _) => Target.elephant(id))
    .sorted_by(elephant => place_of(elephant, world).x)
  rows: List<List<Target>> = [racks, branches[..twig_count], branches[twig_count..], elephants]
  rows.filter(row => not row.is_empty())
}

// Left and right run on from one row to the next, as in reading. Up and down go to whatever is
// nearest in the next row.
pub fn Marker.step(edit self, arrow: Arrow, edit world: World) {
  from = @target(world) else return
  rows = @rows(world)
  move: list_keys.Move = if arrow is :left | :up { :previous } else { :next }
  to = if arrow is :left | :right {
    all = rows.flat_map(row => row)
    list_keys.item_after(move, all.find(from), all.size, :wrap, _ => true).map(at => all[at])
  } else {
    row = rows.find_where(row => row.has(from))
    next = list_keys.item_after(move, row, rows.size, :leave, _ => true) else return
    rows[next].min_by(other => (place_of(other, world).x - place_of(from, world).x).abs())
  }

  @go_to(to else panic("the tree has nothing to mark"), edit world)
}

fn Marker.go_to(edit self, target: Target, edit world: World) {
  @left_in = match (target, @mode(world)) {
    (:rack(rack), :sending(from, _)) => :sending(from, rack)
    (:rack(rack), _) => :on_rack(rack)
    (:branch(cable, _), _) => :on_branch(cable)
    (:elephant(id), _) =>
      :on_elephant(MarkedElephant { id, bound_for: world.center.network.transfers[id].route.to })
    (:trunk(trunk), :carrying(one, _)) => :carrying(one, trunk)
    (:trunk(_), _) => panic("a trunk is marked only during a carry")
  }

  if target is :trunk(trunk) { world.hold = :over(trunk) }
}

pub fn Marker.start_elephant(edit self, world: World) {
  if @target(world) is some(:rack(rack)) { @left_in = :sending(rack, rack) }
}

pub fn Marker.cancel(edit self, edit world: World) {
  match @mode(world) {
    :on_rack(_) | :on_branch(_) | :on_elephant(_) => {}
    :sending(_, rack) | :empty_handed(rack) => @left_in = :on_rack(rack)
    :carrying(one, _) => {
      world.put_back()
      @left_in = :on_elephant(one)
    }
  }
}

// Does what a click would, or sends, picks up or drops an elephant.
pub fn Marker.press(edit self, edit world: World, job: Job) -> Outcome {
  if not @is_shown { return :no_line }
  match @mode(world) {
    :on_rack(rack) => return world.run_job(job, rack)
    :on_branch(cable) => world.snip_or_mend(cable, branch_height)
    :on_elephant(one) => {
      trunk = world.center.network.transfers[one.id].route.trunk
      if world.pick_up(one.id, :over(trunk)) { @left_in = :carrying(one, trunk) }
    }
    :sending(from, to) => if from != to {
      @left_in = :on_rack(to)
      return world.send_elephant(from, to)
    }
    :carrying(one, trunk) => {
      @left_in = :on_elephant(one)
      return world.drop_on(trunk)
    }
    // A press that was meant as a drop mustn't run a job.
    :empty_handed(rack) => @left_in = :on_rack(rack)
  }

  :no_line
}
