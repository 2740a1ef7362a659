// What the pointer is over, and what pressing or dragging it does.
import shading { Vec2 }
import ./jobs { Job }
import ./scene/stage { Stage }
import ./tree { Cable, Rack }
import ./world { World }

// How far the pointer can be from the middle of a thing, and still be on it.
const branch_reach: F32 = 13
const rack_reach: F32 = 44

pub type Target = rack(Rack) | elephant(id: Int) | branch(cable: Cable, along: F32)

// Slashing snips every branch that's crossed. Linking draws a line out from a rack, to send an
// elephant along.
pub type Grip = open | slashing | carrying | linking(from: Rack)

// `job` is the one that's carried, or that a click on a rack would start.
pub type Hand {
  pub readonly at: Vec2? = none,
  pub readonly grip: Grip = :open,
  pub job: Job = :backup,
}

pub fn Hand.new() -> Hand { Hand {} }

pub fn Hand.target(self, world: World) -> Target? {
  at = try @at
  is_placing = @grip is :carrying | :linking(_)
  distances = List.filled_by(tree.rack_count, rack => distance_to(rack, at, world.stage))
  closest = try distances.min()
  if closest < rack_reach * (if is_placing { 1.4 } else { 1 }) {
    return :rack(try distances.find(closest))
  }

  if is_placing { return none }
  for id, animal in world.animals.all {
    if animal.is_elephant and (animal.figure.center() - at).length() < animal.figure.size {
      return :elephant(id)
    }
  }

  nearest = try world.grove.branches.min_by(branch => branch.distance(at))
  if nearest.distance(at) < branch_reach {
    :branch(nearest.cable, nearest.nearest(at))
  } else {
    none
  }
}

// A rack's letter is part of it too, with half the reach of its house.
fn distance_to(rack: Rack, at: Vec2, stage: Stage) -> F32 {
  min((stage.house(rack) - at).length(), (stage.letter(rack) - at).length() * 2)
}

pub fn Hand.pick_up(edit self, job: Job, at: Vec2) { (@job, @grip, @at) = (job, :carrying, at) }

pub fn Hand.press(edit self, edit world: World, at: Vec2) {
  @at = at
  match @target(world) {
    some(:rack(rack)) => @grip = :linking(rack)
    some(:branch(cable, along)) => world.snip_or_mend(cable, along)
    some(:elephant(_)) => {}
    none => @grip = :slashing
  }
}

pub fn Hand.move(edit self, edit world: World, to: Vec2) {
  from = @at else to
  @at = to
  if @grip != :slashing { return }
  for cable in 0..tree.cable_count {
    if world.grove.branches[cable].crossing(from, to) is some(along) { world.snip(cable, along) }
  }
}

// The hand then points at nothing until it next moves, so no tip hides the news of what it did.
// Returns false if it was let go on a rack, and the tree was too crowded to take the work.
pub fn Hand.release(edit self, edit world: World) -> Bool {
  target = @target(world)
  grip = copy @grip
  @leave()
  some(:rack(rack)) = target else return true
  match grip {
    :linking(from) if from != rack => world.send_elephant(from, rack)
    :linking(_) | :carrying => world.run_job(@job, rack)
    :open | :slashing => true
  }
}

pub fn Hand.leave(edit self) { (@at, @grip) = (none, :open) }
