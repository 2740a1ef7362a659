// The leaves, the grass and the fireflies. They have no state, since a number and the time say
// where each one is.
import gpu { Buffer }
import graphics { RenderPass }
import math { tau }
import shading {
  Quad, Rgb, Rgba, Vec2, abs, direction, exp, mix, noise, random, saturate, sin, smoothstep, sqrt,
  srgb, vec2,
}
import ./colors
import ./sky { Sky }

const clumps = 52
const leaves_per_clump = 190
const shade = srgb(0x07161f)
pub const green = srgb(0x147a62)
const straw = srgb(0x150f1d)
const firefly_green = srgb(0xd8ff7a)

// A leaf or a blade of grass. `span` goes from its base to its tip.
pub data Leaf { base: Vec2, span: Vec2, half_width: F32, color: Rgb }

pub fn draw_leaves(edit pass: RenderPass, sky: Sky, leaves: Buffer<Leaf>) {
  pass.draw_quads(
    leaves,
    :alpha,
    leaf => Quad.stroke(leaf.base, leaf.base + leaf.span, leaf.half_width + 1),
    (pixel, leaf) => leaf.color_at(pixel.position_2d(), sky),
  )
}

fn Leaf.color_at(self, at: Vec2, sky: Sky) -> Rgba {
  along = (at - @base).dot(@span) / max(@span.length_squared(), 0.01)
  across = abs((at - @base).cross(@span.normalize_or_zero()))
  @color.with_alpha(sky.coverage(across - along * (1 - along) * 4 * @half_width))
}

pub fn wind(x: F32, time: F32) -> F32 { noise(vec2(x * 0.004 - time * 0.35, time * 0.1)) - 0.5 }

pub fn draw_crown(edit pass: RenderPass, sky: Sky) {
  draw_leaves(edit pass, sky, Buffer.filled_by(clumps * leaves_per_clump, k => crown_leaf(k, sky)))
}

// The crown is flat clumps in three tiers, the highest drawn first. Each is lit from above.
fn crown_leaf(k: Int, sky: Sky) -> Leaf {
  clump = k / leaves_per_clump
  (tier, reach, order) = tier_of(clump)
  place = (order * 2 - 1) * reach + (random(clump + 500) - 0.5) * 0.04
  center =
    vec2(sky.stage.across(place), sky.stage.eaves(place) - 22 - tier * 27 - random(clump) * 15)

  // The later leaves of a clump lie higher, so they overlap like tiles.
  rise = F32(k % leaves_per_clump) / leaves_per_clump
  width = sky.stage.span() * 0.052 * sqrt(1.02 - rise * rise)
  base = center + vec2((random(k * 3) * 2 - 1) * width, 14 - rise * 32 + random(k * 3 + 1) * 7)
  gust = wind(base.x, sky.time)
  light = rise.powi(2) * (0.35 + random(k * 3 + 2) * 0.8) * (1 - tier * 0.14)
  Leaf {
    base: base + vec2(gust * 7, 0),
    span: direction(random(k + 70_000) * tau + gust * 1.3) * vec2(15, 10),
    half_width: 3.4,
    color: shade.mix(
      green.mix(sky.rim_light() * 0.3, light * light * 0.16),
      light * mix(0.55, 1, sky.dusk),
    ),
  }
}

// A clump's tier, how much of the crown's width that covers, and how far along it the clump is.
fn tier_of(clump: Int) -> (F32, F32, F32) {
  if clump < 11 { return (2, 0.56, F32(clump * 4 % 11) / 10) }
  if clump < 29 { return (1, 0.82, F32(clump * 7 % 18) / 17) }
  (0, 0.93, F32(clump * 9 % 23) / 22)
}

pub fn draw_grass(edit pass: RenderPass, sky: Sky) {
  draw_leaves(edit pass, sky, Buffer.filled_by(4200, k => blade(k, sky)))
  pass.draw_quads(
    Buffer.filled_by(70, k => firefly(k, sky)),
    :add,
    fly => Quad.square(fly.at, 5),
    (pixel, fly) => firefly_green.with_alpha(
      fly.glow * smoothstep(5, 0, (pixel.position_2d() - fly.at).length()).powi(5)
    ),
  )
}

// Nearer blades are taller and darker. Those by a trunk catch its light.
fn blade(k: Int, sky: Sky) -> Leaf {
  nearness = (F32(k) / 4200).powi(2)
  base = vec2(
    random(k * 3) * sky.stage.size.x,
    mix(sky.stage.ground() + 9, sky.stage.size.y + 20, nearness),
  )
  height = (10 + nearness * 34) * (0.5 + noise(base * 0.03) * random(k * 3 + 1) * 2.2)
  lean = (random(k * 3 + 2) - 0.5) * 0.7 + wind(base.x, sky.time) * 0.8
  var light = sky.rim_light() * 0.05
  for trunk in 0..4 {
    foot = vec2(sky.stage.trunk(trunk).x, sky.stage.ground() + 20)
    light += colors.of_trunk(trunk) * (exp(-(base - foot).length() / 38) * 0.3)
  }

  color = straw * (1 - nearness * 0.6) + light * (random(k + 9000).powi(2) * (1 - nearness))
  Leaf { base, span: vec2(lean, -1) * height, half_width: 0.9 + nearness, color }
}

data Firefly { at: Vec2, glow: F32 }

// They come out as it gets dark.
fn firefly(k: Int, sky: Sky) -> Firefly {
  wander = vec2(noise(vec2(F32(k) * 9, sky.time * 0.12)), noise(vec2(sky.time * 0.15, F32(k) * 7)))
  home = vec2(
    random(k + 300) * sky.stage.size.x,
    sky.stage.ground() + 30 - random(k + 400).powi(2) * 150,
  )
  blink = saturate(sin(sky.time * (0.7 + random(k)) + F32(k)) * 2 - 0.8)
  Firefly { at: home + (wander - 0.5) * vec2(160, 70), glow: blink * (2.4 - sky.dusk * 1.8) }
}
