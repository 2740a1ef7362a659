// Each cable is shown as a branch, which is a taut string that its load pulls down.
import math { pi }
import shading { Rgb, Vec2, direction, mix, random, saturate, sin, vec2 }
import ../cables { capacity }
import ../network { Network }
import ../packets
import ../tree { Cable, cable_count, twig_count }
import ./colors
import ./foliage { Leaf }
import ./stage { Stage }
import ./wood { Limb }

const pieces = 20
const tension: F32 = 1200
const damping: F32 = 2.6

// `load` and `jam` run from 0.0 to 1.0.
pub data Strain { load: F32 = 0, jam: F32 = 0, color: Rgb }

// A joint has been pushed `sag` away from where it rests. `burden` is what stands on it.
data Joint { at: Vec2 = Vec2.zero(), sag: F32 = 0, speed: F32 = 0, burden: F32 = 0 }

// The joints run from the lower end to the upper. `shown` eases toward `strain`.
pub type Branch {
  pub readonly cable: Cable,
  pub readonly shown: Strain,
  strain: Strain,
  joints: List<Joint>,
}

pub fn all() -> List<Branch> {
  List.filled_by(cable_count, cable => {
    strain = Strain { color: idle_color(cable) }
    Branch { cable, shown: strain, strain, joints: List.filled(pieces + 1, Joint {}) }
  })
}

// A twig serves two trunks, so it's between their colors until there are packets on it.
fn idle_color(cable: Cable) -> Rgb {
  if cable >= twig_count { return colors.of_trunk(cable % 4) }
  colors.of_trunk(cable % 2 * 2).mix(colors.of_trunk(cable % 2 * 2 + 1), 0.5)
}

// Takes note of the latest beat. The few packets that a passing mouse holds up aren't a jam.
pub fn Branch.weigh(edit self, network: Network) {
  crossing = network.packets.filter(packet => packet.is_crossing(@cable))
  var color = idle_color(@cable)
  for packet in crossing { color += colors.of_trunk(packet.route.trunk) * 4 }
  @strain = Strain {
    load: F32(crossing.size) / capacity,
    jam: saturate(F32(packets.queue(network.packets, @cable) - 8) / 14),
    color: color / F32(crossing.size * 4 + 1),
  }
}

pub fn Branch.step(edit self, stage: Stage, seconds: F32) {
  @shown = Strain {
    load: mix(@shown.load, @strain.load, seconds * 4),
    jam: mix(@shown.jam, @strain.jam, seconds * 3),
    color: @shown.color.mix(@strain.color, seconds * 4),
  }

  (lower, upper) = tree.ends(@cable)
  (from, to) = (stage.place_of(lower), stage.place_of(upper))
  @swing((@shown.load + @shown.jam * 0.7) * min((to - from).length(), 520) * 2.1, seconds)

  // It bends at right angles to its length, to whichever side is lower.
  aside = (to - from).normalize_or_zero().perpendicular() * (if to.x > from.x { 1 } else { -1 })
  arch = @arch(to.x > from.x)
  for k, edit joint in @joints {
    joint.at = resting_place(from, to, arch, F32(k) / pieces) + aside * joint.sag
  }
}

// Weighs on one place until the next step.
pub fn Branch.press(edit self, along: F32, weight: F32) {
  for k, edit joint in @joints {
    joint.burden += weight * saturate(1 - (F32(k) - along * pieces).abs() / 2) / 2
  }
}

fn Branch.swing(edit self, weight: F32, seconds: F32) {
  for k in 1..pieces {
    pull = (@joints[k - 1].sag + @joints[k + 1].sag - @joints[k].sag * 2) * tension

    // Each joint also drags on its neighbors, which smooths out kinks.
    drag = (@joints[k - 1].speed + @joints[k + 1].speed - @joints[k].speed * 2) * 5
    @joints[k].speed += (pull + drag + weight + @joints[k].burden - @joints[k].speed * damping)
      * seconds
  }

  for edit joint in @joints {
    (joint.sag, joint.burden) = (joint.sag + joint.speed * seconds, 0)
  }
}

// Two boughs end at each fork. The one from the farther trunk arches higher, to keep them apart.
fn Branch.arch(self, is_rightward: Bool) -> F32 {
  if @cable < twig_count { 0.1 } else if (@cable % 2 == 0) == is_rightward { 0.21 } else { 0.04 }
}

// A branch with no load arches up from its lower end, and turns up again at its tip.
fn resting_place(from: Vec2, to: Vec2, height: F32, along: F32) -> Vec2 {
  span = to - from
  arch = sin(along * pi) * height + sin(along * pi * 2) * 0.075
  from + span * vec2(along - arch * 0.25, along + arch)
}

// `along` runs from 0.0 at the lower end to 1.0 at the upper.
pub fn Branch.place(self, along: F32) -> Vec2 {
  k = (along * pieces).to_int_clamped(0, pieces - 1)
  @joints[k].at.mix(@joints[k + 1].at, along * pieces - F32(k))
}

pub fn Branch.length(self) -> F32 { (@place(1) - @place(0)).length() }

pub fn Branch.radius(self, along: F32) -> F32 {
  if @cable < twig_count { mix(5.2, 3.4, along) } else { 4.4 + (1 - along).powi(3) * 5.5 }
}

pub fn Branch.glow(self) -> Rgb {
  @shown.color.mix(colors.jam * 1.5, @shown.jam) * (0.13 + @shown.load * 1.25)
}

// A few sprigs grow along each branch, and its light shines through their leaves.
pub fn Branch.add_leaves(self, edit leaves: List<Leaf>, time: F32) {
  for sprig in 0..(if @cable < twig_count { 1 } else { 4 }) {
    seed = @cable * 8 + sprig
    along = (F32(sprig) + 1.3 + random(seed) * 0.7) / 5.6
    base = @place(along)
    outward = (@place(along + 0.05) - base).normalize_or_zero()
    turn = (if seed % 2 == @cable % 2 { 0.9 } else { -0.9 }) + foliage.wind(base.x, time)
    for k in -1..=1 {
      span = outward.rotate(direction(turn + F32(k) * 0.7)) * (20 - F32(k * k) * 4)
      color = foliage.green * (0.22 + F32(k) * 0.08) + @glow() * 0.1
      leaves.push(Leaf { base, span, half_width: 2.7, color })
    }
  }
}

pub fn Branch.add_limbs(self, edit limbs: List<Limb>) {
  for k in 0..pieces {
    (start, end) = (F32(k) / pieces, F32(k + 1) / pieces)
    limbs.push(Limb {
      from: @place(start),
      to: @place(end),
      radii: vec2(@radius(start), @radius(end)),
      glow: @glow(),
      load: @shown.load,
    })
  }
}
