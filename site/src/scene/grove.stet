// The whole tree: its trunks, its branches and the switches where they meet.
import gpu { Buffer }
import graphics { RenderPass }
import ../network { Network }
import ../scheduler
import ../tree { Cable, Switch }
import ./branches { Branch }
import ./colors
import ./foliage { Leaf }
import ./limbs
import ./racks { House }
import ./sky { Sky }
import ./stage { Stage }
import ./wood { Bole, Knot, Limb }

// There's a branch for each cable, in the same order.
pub type Grove { pub readonly branches: List<Branch> }

pub fn Grove.new() -> Grove { Grove { branches: branches.all() } }

pub fn Grove.weigh(edit self, network: Network) {
  herd = network.herd()
  for edit branch in @branches {
    branch.weigh(network, scheduler.is_overbooked(herd, branch.cable))
  }
}

pub fn Grove.step(edit self, stage: Stage, seconds: F32) {
  for edit branch in @branches { branch.step(stage, seconds) }
}

pub fn Grove.notch(edit self, cable: Cable, along: F32) { @branches[cable].notch(along) }

pub fn Grove.press(edit self, cable: Cable, along: F32, weight: F32) {
  @branches[cable].press(along, weight)
}

// The mean load of the branches that meet at a switch.
pub fn Grove.load_at(self, switch: Switch) -> F32 {
  var total: F32 = 0, count: F32 = 0
  for branch in @branches {
    (lower, upper) = tree.ends(branch.cable)
    if lower == switch or upper == switch {
      (total, count) = (total + branch.shown.load, count + 1)
    }
  }

  total / count
}

pub fn Grove.draw_branches(self, edit pass: RenderPass, sky: Sky) {
  var leaves = List<Leaf>(), pieces = List<Limb>()
  for branch in @branches { leaves.extend(limbs.sprigs(branch, sky.time)) }

  // The busiest branches go in front, where they can be followed.
  for branch in @branches.sorted_by(branch => branch.shown.load > 0.45) {
    pieces.extend(limbs.of(branch))
  }

  foliage.draw_leaves(edit pass, sky, Buffer.of(leaves))
  pass.draw_quads(
    Buffer.of(pieces),
    :alpha,
    limb => limb.quad(),
    (pixel, limb) => limb.color_at(pixel.position_2d(), sky),
  )
}

pub fn Grove.draw_switches(self, edit pass: RenderPass, sky: Sky) {
  pass.draw_quads(
    Buffer.of(@houses(sky.stage)),
    :premultiplied,
    house => house.quad(),
    (pixel, house) => house.color_at(pixel.position_2d(), sky),
  )
  pass.draw_quads(
    Buffer.of(@boles(sky.stage)),
    :alpha,
    bole => bole.quad(sky),
    (pixel, bole) => bole.color_at(pixel.position_2d(), sky),
  )
  pass.draw_quads(
    Buffer.of(@knots(sky.stage)),
    :alpha,
    knot => knot.quad(),
    (pixel, knot) => knot.color_at(pixel.position_2d(), sky),
  )
}

fn Grove.houses(self, stage: Stage) -> List<House> {
  List.filled_by(tree.rack_count, rack => House {
    at: stage.rack(rack),
    load: @load_at(:rack(rack)),
  })
}

fn Grove.boles(self, stage: Stage) -> List<Bole> {
  List.filled_by(tree.trunk_count, trunk => Bole {
    top: stage.trunk(trunk),
    color: colors.of_trunk(trunk),
    load: @load_at(:trunk(trunk)),
  })
}

fn Grove.knots(self, stage: Stage) -> List<Knot> {
  forks = List.filled_by(tree.fork_count, fork => Knot {
    at: stage.fork(fork),
    radius: 11,
    glow: colors.candle * (0.2 + @load_at(:fork(fork)) * 1.5),
  })

  forks + @boles(stage)
    .map(bole => Knot { at: bole.top, radius: 16, glow: bole.color * (0.6 + bole.load * 2) })
}
