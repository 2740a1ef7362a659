// Turns a branch into the pieces that are drawn: its wood, its leaves and the marks of a snip.
import shading { Rgb, direction, mix, random, srgb, vec2 }
import ../tree { twig_count }
import ./branches { Branch, pieces }
import ./colors
import ./foliage { Leaf }
import ./sparks { Streak }
import ./wood { Limb }

const bud = srgb(0xb8ff6a)

fn radius(branch: Branch, along: F32) -> F32 {
  if branch.cable < twig_count { mix(5.2, 3.4, along) } else { 4.4 + (1 - along).powi(3) * 5.5 }
}

fn glow(branch: Branch) -> Rgb {
  branch.shown.color.mix(colors.jam * 1.5, branch.shown.jam) * (0.13 + branch.shown.load * 1.25)
}

// Every branch is drawn as two stubs, whose tips meet unless it has been snipped.
pub fn of(branch: Branch) -> List<Limb> { stub(branch, false) + stub(branch, true) }

fn stub(branch: Branch, is_upper: Bool) -> List<Limb> {
  (from, to) = if is_upper { (branch.tip(true), F32(1)) } else { (F32(0), branch.tip(false)) }
  count = ((to - from) * pieces).round().to_int_clamped(1, pieces)
  List.filled_by(count, k => {
    (start, end) = (mix(from, to, F32(k) / F32(count)), mix(from, to, F32(k + 1) / F32(count)))
    Limb {
      from: branch.hanging_place(start, is_upper),
      to: branch.hanging_place(end, is_upper),
      radii: vec2(radius(branch, start), radius(branch, end)),
      glow: glow(branch),
      load: branch.shown.load,
    }
  })
}

// A few sprigs grow along each branch, and its light shines through their leaves.
pub fn sprigs(branch: Branch, time: F32) -> List<Leaf> {
  var leaves = List<Leaf>()
  for sprig in 0..(if branch.cable < twig_count { 1 } else { 4 }) {
    seed = branch.cable * 8 + sprig
    along = (F32(sprig) + 1.3 + random(seed) * 0.7) / 5.6
    if branch.tip(false) < along < branch.tip(true) { continue }
    base = branch.hanging_place(along, along > branch.tip(false))
    outward = (branch.place(along + 0.05) - branch.place(along)).normalize_or_zero()
    turn = (if seed % 2 == branch.cable % 2 { 0.9 } else { -0.9 }) + foliage.wind(base.x, time)
    for k in -1..=1 {
      span = outward.rotate(direction(turn + F32(k) * 0.7)) * (20 - F32(k * k) * 4)
      color = foliage.green * (0.22 + F32(k) * 0.08) + glow(branch) * 0.1
      leaves.push(Leaf { base, span, half_width: 2.7, color })
    }
  }

  leaves
}

// A snipped branch has a bud on each tip, and a dotted line where it will grow back.
pub fn scars(branch: Branch) -> List<Streak> {
  if not branch.is_cut() { return [] }
  count = (branch.length() / 11).to_int_clamped(1, 99)
  dots = List.filled_by(
    count,
    k => Streak.dot(branch.place(F32(k) / F32(count)), 1.2, colors.candle * 0.5),
  )
  dots + [false, true].map(
    is_upper => Streak.dot(branch.hanging_place(branch.tip(is_upper), is_upper), 4.5, bud * 2.5)
  )
}
