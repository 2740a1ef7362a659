// Each cable is shown as a branch, which is a taut string that its load pulls down.
import math { pi }
import shading { Rgb, Vec2, clamp, mix, saturate, sign, sin, vec2 }
import ../cables { capacity, regrowth_beats }
import ../network { Network }
import ../packets
import ../tree { Cable, cable_count, twig_count }
import ./colors
import ./stage { Stage }

pub const pieces = 20
const tension: F32 = 1200
const damping: F32 = 2.6

// The numbers run from 0.0 to 1.0. `gap` is widest just after a snip, and closes as it regrows.
pub data Strain { load: F32 = 0, backlog: F32 = 0, jam: F32 = 0, gap: F32 = 0, color: Rgb }

// A joint has been pushed `sag` away from where it rests. `burden` is what stands on it.
data Joint { at: Vec2 = Vec2.zero(), sag: F32 = 0, speed: F32 = 0, burden: F32 = 0 }

// The joints run from the lower end to the upper. `shown` eases toward `strain`.
pub type Branch {
  pub readonly cable: Cable,
  pub readonly shown: Strain,
  strain: Strain,
  joints: List<Joint>,
  cut_at: F32 = 0.5,
}

pub fn all() -> List<Branch> {
  List.filled_by(cable_count, cable => {
    strain = Strain { color: idle_color(cable) }
    Branch { cable, shown: strain, strain, joints: List.filled(pieces + 1, Joint {}) }
  })
}

// A twig serves two trunks, so it's between their colors until there are packets on it.
fn idle_color(cable: Cable) -> Rgb {
  if cable >= twig_count { return colors.of_trunk(cable % 4) }
  colors.of_trunk(cable % 2 * 2).mix(colors.of_trunk(cable % 2 * 2 + 1), 0.5)
}

// Takes note of the latest beat. Any long queue weighs a branch down, but it only turns red if
// that's from a collision, and not from a rack that's simply busy.
pub fn Branch.weigh(edit self, network: Network, is_overbooked: Bool) {
  crossing = network.packets.filter(packet => packet.is_crossing(@cable))
  var color = idle_color(@cable)
  for packet in crossing { color += colors.of_trunk(packet.route.trunk) * 4 }
  backlog = saturate(F32(packets.queue(network.packets, @cable) - 8) / 14)
  regrowth = network.cables.regrowth[@cable]
  @strain = Strain {
    load: if regrowth > 0 { 0 } else { F32(crossing.size) / capacity },
    gap: if regrowth > 0 { mix(0.2, 1, F32(regrowth) / regrowth_beats) } else { 0 },
    backlog,
    jam: if is_overbooked { backlog } else { 0 },
    color: color / F32(crossing.size * 4 + 1),
  }
}

// Chooses where the next gap will open.
pub fn Branch.notch(edit self, along: F32) { @cut_at = clamp(along, 0.15, 0.85) }

pub fn Branch.is_cut(self) -> Bool { @strain.gap > 0 }

pub fn Branch.step(edit self, stage: Stage, seconds: F32) {
  @shown = Strain {
    load: mix(@shown.load, @strain.load, seconds * 4),
    backlog: mix(@shown.backlog, @strain.backlog, seconds * 3),
    jam: mix(@shown.jam, @strain.jam, seconds * 3),
    gap: mix(@shown.gap, @strain.gap, seconds * 7),
    color: @shown.color.mix(@strain.color, seconds * 4),
  }

  (lower, upper) = tree.ends(@cable)
  (from, to) = (stage.place_of(lower), stage.place_of(upper))
  @swing((@shown.load + @shown.backlog * 0.7) * min((to - from).length(), 520) * 2.1, seconds)

  // It bends at right angles to its length, to whichever side is lower.
  aside = (to - from).normalize_or_zero().perpendicular() * (if to.x > from.x { 1 } else { -1 })
  arch = @arch(to.x > from.x)
  for k, edit joint in @joints {
    joint.at = resting_place(from, to, arch, F32(k) / pieces) + aside * joint.sag
  }
}

// Weighs on one place until the next step.
pub fn Branch.press(edit self, along: F32, weight: F32) {
  for k, edit joint in @joints {
    joint.burden += weight * saturate(1 - (F32(k) - along * pieces).abs() / 2) / 2
  }
}

fn Branch.swing(edit self, weight: F32, seconds: F32) {
  for k in 1..pieces {
    pull = (@joints[k - 1].sag + @joints[k + 1].sag - @joints[k].sag * 2) * tension

    // Each joint also drags on its neighbors, which smooths out kinks.
    drag = (@joints[k - 1].speed + @joints[k + 1].speed - @joints[k].speed * 2) * 5
    @joints[k].speed += (pull + drag + weight + @joints[k].burden - @joints[k].speed * damping)
      * seconds
  }

  for edit joint in @joints {
    (joint.sag, joint.burden) = (joint.sag + joint.speed * seconds, 0)
  }
}

// Two boughs end at each fork. The one from the farther trunk arches higher, to keep them apart.
fn Branch.arch(self, is_rightward: Bool) -> F32 {
  if @cable < twig_count { 0.1 } else if (@cable % 2 == 0) == is_rightward { 0.21 } else { 0.04 }
}

// A branch with no load arches up from its lower end, and turns up again at its tip.
fn resting_place(from: Vec2, to: Vec2, height: F32, along: F32) -> Vec2 {
  span = to - from
  arch = sin(along * pi) * height + sin(along * pi * 2) * 0.075
  from + span * vec2(along - arch * 0.25, along + arch)
}

// `along` runs from 0.0 at the lower end to 1.0 at the upper.
pub fn Branch.place(self, along: F32) -> Vec2 {
  k = (along * pieces).to_int_clamped(0, pieces - 1)
  @joints[k].at.mix(@joints[k + 1].at, along * pieces - F32(k))
}

pub fn Branch.length(self) -> F32 { (@place(1) - @place(0)).length() }

// This is 1.0 if the branch rises to the right, and -1.0 if to the left.
pub fn Branch.leaning(self) -> F32 { sign(@place(1).x - @place(0).x) }

// The branch's direction at one place, toward its right-hand end.
pub fn Branch.rightward(self, along: F32) -> Vec2 {
  (@place(min(along + 0.04, 1)) - @place(max(along - 0.04, 0))).normalize_or_zero() * @leaning()
}

// How far along the branch it comes nearest to a point.
pub fn Branch.nearest(self, to: Vec2) -> F32 {
  var best: F32 = 0
  for k in 0..pieces {
    (start, span) = (@joints[k].at, @joints[k + 1].at - @joints[k].at)
    along = (F32(k) + saturate((to - start).dot(span) / max(span.length_squared(), 0.01))) / pieces
    if (@place(along) - to).length() < (@place(best) - to).length() { best = along }
  }

  best
}

// The distance to the branch, or if it's snipped, to its old line or its stubs.
pub fn Branch.distance(self, to: Vec2) -> F32 {
  along = @nearest(to)
  on_stub = if along > @cut_at {
    @hanging_place(max(along, @tip(true)), true)
  } else {
    @hanging_place(min(along, @tip(false)), false)
  }

  min((@place(along) - to).length(), (on_stub - to).length())
}

// How far along the branch a straight stroke crosses it, if it does.
pub fn Branch.crossing(self, from: Vec2, to: Vec2) -> F32? {
  for k in 0..pieces {
    (start, end) = (@joints[k].at, @joints[k + 1].at)
    if straddles(start, end, from, to) and straddles(from, to, start, end) {
      return (F32(k) + 0.5) / pieces
    }
  }

  none
}

// Whether two points are on opposite sides of a line.
fn straddles(a: Vec2, b: Vec2, from: Vec2, to: Vec2) -> Bool {
  ((to - from).cross(a - from) > 0) != ((to - from).cross(b - from) > 0)
}

// A snip leaves two stubs. This says how far along the branch the lower or the upper one's tip is.
pub fn Branch.tip(self, is_upper: Bool) -> F32 {
  mix(@cut_at, if is_upper { 1 } else { 0 }, @shown.gap * 0.5)
}

// Like `place`, but for a stub, which hangs down toward its tip.
pub fn Branch.hanging_place(self, along: F32, is_upper: Bool) -> Vec2 {
  from_root = if is_upper { 1 - along } else { along }
  stub = if is_upper { 1 - @cut_at } else { @cut_at }
  @place(along) + vec2(0, from_root * from_root / stub * @length() * @shown.gap * 0.6)
}
