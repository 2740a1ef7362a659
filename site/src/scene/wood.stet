// How the wood looks. It's dark bark, with light running through it as sap would.
import shading { Quad, Rgb, Rgba, Vec2, abs, exp, mix, noise, saturate, sin, smoothstep, vec2 }
import ./colors
import ./sky { Sky }

// A short piece of a branch. Its vein of light widens with `load`.
pub data Limb { from: Vec2, to: Vec2, radii: Vec2, glow: Rgb, load: F32 }

pub fn Limb.quad(self) -> Quad { Quad.stroke(@from, @to, max(@radii.x, @radii.y) + 2) }

pub fn Limb.color_at(self, at: Vec2, sky: Sky) -> Rgba {
  span = @to - @from
  along = saturate((at - @from).dot(span) / max(span.length_squared(), 0.01))
  radius = mix(@radii.x, @radii.y, along)

  // This is measured from the piece's line and not from its ends, so the vein has no seams.
  normal = span.normalize_or_zero().perpendicular()
  across = (at - @from).dot(normal)
  vein = smoothstep(1.2 + @load * 1.7, 0.3, abs(across))
  underside = saturate(across * normal.y / radius)
  bark = colors.bark * (0.6 + noise(at * 0.3) * 0.8) + sky.rim_light() * (underside.powi(2) * 0.1)
  lit = bark + @glow * (vein + exp(-abs(across) * 0.6) * 0.22)
  lit.with_alpha(sky.coverage((at - @from - span * along).length() - radius))
}

// A trunk, from its switch down to the roots. `load` is the mean of its four boughs'.
pub data Bole { top: Vec2, color: Rgb, load: F32 }

pub fn Bole.quad(self, sky: Sky) -> Quad {
  height = sky.stage.ground() + 70 - @top.y
  Quad.rectangle(@top + vec2(0, height / 2 - 20), vec2(220, height + 40), 0)
}

pub fn Bole.color_at(self, at: Vec2, sky: Sky) -> Rgba {
  (foot, down) = (sky.stage.ground() + 16, at.y - @top.y)
  depth = down / (foot - @top.y)
  x = at.x - @top.x - sin(depth * 4.5) * sin(@top.x * 0.7) * 7
  half_width = 17 + exp(-abs(down) / 16) * 5 + exp(min(at.y - foot, 22) / 21) * 24

  // The grain follows the outline, and parts into roots where it meets the ground.
  across = x / half_width
  grain = noise(vec2(across * 4.5 + @top.x, down * 0.02))
  root_end = foot + noise(vec2(across * 5 + @top.x, 3)) * 30 - 8
  outside = max(vec2(x, min(down, 0) * 1.6).length() - half_width, at.y - root_end)

  sap = smoothstep(0.09, 0, abs(grain - 0.5))
  pulse = 0.7 + 0.3 * sin(down * 0.07 + sky.time * 2.5)
  bark =
    colors.bark * (0.35 + grain * 0.7) + sky.rim_light() * (saturate(abs(across)).powi(5) * 0.09)
  lit = bark + @color * (sap * pulse * (0.1 + @load * 1.1) + exp(-abs(down) / 22) * 0.06)
  lit.with_alpha(sky.coverage(outside) * smoothstep(foot + 24, foot - 2, at.y))
}

// A switch, at a fork or at the top of a trunk. It's a ring with a lamp inside.
pub data Knot { at: Vec2, radius: F32, glow: Rgb }

pub fn Knot.quad(self) -> Quad { Quad.square(@at, @radius + 2) }

pub fn Knot.color_at(self, at: Vec2, sky: Sky) -> Rgba {
  distance = (at - @at).length()
  ring = sky.coverage(abs(distance - @radius * 0.68) - 0.9)
  lamp = smoothstep(@radius * 0.42, @radius * 0.2, distance)
  (colors.bark * 0.7 + @glow * (ring * 0.8 + lamp * 1.4 + 0.04)).with_alpha(
    sky.coverage(distance - @radius)
  )
}
