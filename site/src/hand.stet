// What the pointer is over, and what pressing or dragging it does.
import shading { Vec2 }
import ./jobs { Job }
import ./scene/stage { Stage }
import ./tree { Cable, Rack, Trunk }
import ./world { Outcome, World }

// How far the pointer can be from the middle of a thing, and still be on it.
const branch_reach: F32 = 13
const rack_reach: F32 = 44

// A press on an elephant is still a click until it has moved this many pixels.
const click_slack: F32 = 5

// A trunk is only a target for a carried elephant.
pub type Target = rack(Rack) | elephant(id: Int) | branch(cable: Cable, along: F32) | trunk(Trunk)

// Slashing snips every branch that's crossed. Linking draws a line out from a rack, to send an
// elephant along. An elephant is first pinched, and is picked up and carried once that's a drag.
pub type Grip =
  | open
  | slashing
  | dragging_card
  | linking(from: Rack)
  | pinching(id: Int, at: Vec2)
  | carrying(id: Int)

// `job` is the one whose card is dragged, or that a click on a rack would start.
pub type Hand {
  pub readonly at: Vec2? = none,
  pub readonly grip: Grip = :open,
  pub job: Job = :backup,
}

pub fn Hand.new() -> Hand { Hand {} }

pub fn Hand.target(self, world: World) -> Target? {
  at = try @at
  if @grip is :pinching(id, _) { return :elephant(id) }
  if @grip is :carrying(id) {
    if world.center.carried != id { return none }
    landings = List.filled_by(tree.trunk_count, trunk => world.stage.landing(trunk))
    return :trunk(try landings.find_where(landing => landing.has(at)))
  }

  is_placing = @grip is :dragging_card | :linking(_)
  distances = List.filled_by(tree.rack_count, rack => distance_to(rack, at, world.stage))
  closest = try distances.min()
  if not is_placing and elephant_at(at, closest, world) is some(id) { return :elephant(id) }
  if closest < rack_reach * (if is_placing { 1.4 } else { 1 }) {
    return :rack(try distances.find(closest))
  }

  if is_placing { return none }
  nearest = try world.grove.branches.min_by(branch => branch.distance(at))
  if nearest.distance(at) < branch_reach {
    :branch(nearest.cable, nearest.nearest(at))
  } else {
    none
  }
}

// A name tag is in front of any body. A body counts only if it's nearer than the nearest rack.
fn elephant_at(at: Vec2, to_rack: F32, world: World) -> Int? {
  if world.name_tags().first_where(tag => tag.plot.has(at)) is some(tag) { return tag.id }
  var nearest: Int? = none, least = to_rack
  for id, animal in world.animals.all {
    distance = (animal.figure.center() - at).length()
    if animal.is_elephant and animal.figure.has_body_at(at) and distance < least {
      (nearest, least) = (id, distance)
    }
  }

  nearest
}

// A rack's letter is part of it too, with half the reach of its house.
fn distance_to(rack: Rack, at: Vec2, stage: Stage) -> F32 {
  min((stage.house(rack) - at).length(), (stage.letter(rack) - at).length() * 2)
}

// The grip outlasts an elephant that finishes in it, so that the rest of that drag does nothing.
pub fn Hand.is_carrying(self, world: World) -> Bool {
  @grip is :carrying(id) and world.center.carried == id
}

pub fn Hand.grab_card(edit self, job: Job, at: Vec2) {
  (@job, @grip, @at) = (job, :dragging_card, at)
}

pub fn Hand.press(edit self, edit world: World, at: Vec2) {
  @at = at
  match @target(world) {
    some(:rack(rack)) => @grip = :linking(rack)
    some(:branch(cable, along)) => world.snip_or_mend(cable, along)
    some(:elephant(id)) => @grip = :pinching(id, at)
    some(:trunk(_)) => {}
    none => @grip = :slashing
  }
}

pub fn Hand.move(edit self, edit world: World, to: Vec2) {
  from = @at else to
  @at = to
  if @grip is :pinching(id, start) and (to - start).length() > world.stage.pixels(click_slack) {
    @grip = if world.pick_up(id, :at(to)) { :carrying(id) } else { :open }
  }

  if @is_carrying(world) { world.hold = :at(to) }
  if @grip != :slashing { return }
  for cable in 0..tree.cable_count {
    if world.grove.branches[cable].crossing(from, to) is some(along) { world.snip(cable, along) }
  }
}

// The hand then points at nothing until it next moves, so no tip hides the news of what it did.
pub fn Hand.release(edit self, edit world: World) -> Outcome {
  outcome: Outcome = match (@grip, @target(world)) {
    (:carrying(_), some(:trunk(trunk))) => world.drop_on(trunk)
    (:linking(from), some(:rack(rack))) if from != rack => world.send_elephant(from, rack)
    (:linking(_) | :dragging_card, some(:rack(rack))) => world.run_job(@job, rack)
    else => :no_line
  }

  @leave(edit world)
  outcome
}

pub fn Hand.leave(edit self, edit world: World) {
  if @is_carrying(world) { world.put_back() }
  (@at, @grip) = (none, :open)
}
