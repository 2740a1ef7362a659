// Marks that show what the pointer or the keyboard's marker is on, and where a thing that it holds
// can go.
import math { pi, tau }
import shading { Rgb, Vec2, direction, fract, sin, vec2 }
import ../hand { Hand, Target }
import ../marker { Marker }
import ../tree
import ../world { World }
import ./branches { Branch, pieces }
import ./colors
import ./sparks { Streak }
import ./tags { NameTag }

pub fn of(hand: Hand, world: World) -> List<Streak> {
  on_target(hand.target(world), world) + match hand.grip {
    :dragging_card => landing_places(world)
    :linking(from) => link(from, hand.at, world)
    :open | :slashing | :pinching(_, _) | :carrying(_) => []
  }
}

pub fn of_marker(keyboard: Marker, world: World) -> List<Streak> {
  on_target(keyboard.target(world), world) + match keyboard.mode(world) {
    :sending(from, to) => link(from, world.stage.house(to), world)
    else => []
  }
}

// A thread joins a name tag to its elephant, if they've had to part.
pub fn tethers(all: [NameTag], world: World) -> List<Streak> {
  all.filter(tag => tag.is_astray).map(tag => Streak {
    head: tag.plot.center,
    tail: world.animals.all[tag.id].figure.center(),
    radius: world.stage.pixels(1),
    color: colors.candle,
  })
}

fn on_target(target: Target?, world: World) -> List<Streak> {
  match target {
    some(:rack(rack)) => ring(world.stage.house(rack), 2.6, world.time())
    some(:branch(cable, _)) => outline(world.grove.branches[cable])
    some(:elephant(id)) => path_of(id, world)
    some(:trunk(trunk)) => path_by(trunk, world)
    none => []
  }
}

fn link(from: tree.Rack, to: Vec2?, world: World) -> List<Streak> {
  landing_places(world) + arc(world.stage.house(from), to, world.time())
}

fn landing_places(world: World) -> List<Streak> {
  List
    .filled_by(tree.rack_count, rack => ring(world.stage.house(rack), 1.4, world.time()))
    .flat_map(dots => dots)
}

fn ring(center: Vec2, dot_radius: F32, time: F32) -> List<Streak> {
  List.filled_by(
    24,
    k => Streak.dot(
      center + direction(F32(k) / 24 * tau + time * 0.5) * 48,
      dot_radius,
      colors.candle * 2,
    ),
  )
}

// A line of dots that march from a rack to the pointer.
fn arc(from: Vec2, pointer: Vec2?, time: F32) -> List<Streak> {
  to = pointer else from
  count = ((to - from).length() / 16).to_int_clamped(0, 200)
  List.filled_by(count, k => {
    along = (F32(k) + fract(time * 2)) / F32(count)
    Streak.dot(
      from.mix(to, along) - vec2(0, sin(along * pi) * F32(count) * 1.4),
      2.6,
      colors.candle * 2.5,
    )
  })
}

fn path_of(id: Int, world: World) -> List<Streak> {
  route = world.animals.all.get(id)?.route else return []
  world.grove.branches
    .filter(branch => route.crosses(branch.cable))
    .flat_map(branch => outline(branch))
}

// The path that the carried elephant would have, in red on the cable that its sign blames.
fn path_by(trunk: tree.Trunk, world: World) -> List<Streak> {
  id = world.center.carried else return []
  (route, sign) = (world.animals.all[id].route.by_way_of(trunk), world.center.sign(trunk))
  world.grove.branches.filter(branch => route.crosses(branch.cable)).flat_map(branch => {
    is_blamed = sign == :snipped(branch.cable) or sign == :no_room(branch.cable)
    outline(branch, radius: 1.8, color: if is_blamed { colors.jam * 2.5 } else { colors.candle })
  })
}

// A thin line along each side of a branch.
fn outline(branch: Branch, radius: F32 = 1, color: Rgb = colors.candle * 0.8) -> List<Streak> {
  List.filled_by(pieces * 2, k => {
    (tail, head) = (branch.place(F32(k / 2) / pieces), branch.place(F32(k / 2 + 1) / pieces))
    aside = (head - tail).normalize_or_zero().perpendicular() * (if k % 2 == 0 { 8 } else { -8 })
    Streak { head: head + aside, tail: tail + aside, radius, color }
  })
}
