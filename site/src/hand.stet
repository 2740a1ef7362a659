// What the pointer is over, and what pressing or dragging it does.
import shading { Vec2 }
import ./tree { Cable }
import ./world { World }

// How far from a branch's middle the pointer can be, and still be on it.
const reach: F32 = 13

pub type Target = branch(cable: Cable, along: F32)

// While it's slashing, it snips every branch that it crosses.
pub type Grip = open | slashing

pub type Hand { pub readonly at: Vec2? = none, pub readonly grip: Grip = :open }

pub fn Hand.new() -> Hand { Hand {} }

pub fn Hand.target(self, world: World) -> Target? {
  at = try @at
  nearest = try world.grove.branches.min_by(branch => branch.distance(at))
  if nearest.distance(at) < reach { :branch(nearest.cable, nearest.nearest(at)) } else { none }
}

pub fn Hand.press(edit self, edit world: World, at: Vec2) {
  @at = at
  match @target(world) {
    some(:branch(cable, _)) if world.center.network.cables.is_cut(cable) => world.mend(cable)
    some(:branch(cable, along)) => world.snip(cable, along)
    none => @grip = :slashing
  }
}

pub fn Hand.move(edit self, edit world: World, to: Vec2) {
  from = @at else to
  @at = to
  if @grip != :slashing { return }
  for cable in 0..tree.cable_count {
    if world.grove.branches[cable].crossing(from, to) is some(along) { world.snip(cable, along) }
  }
}

pub fn Hand.release(edit self) { @grip = :open }

pub fn Hand.leave(edit self) { (@at, @grip) = (none, :open) }
