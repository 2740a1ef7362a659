// The savanna behind the tree. It passes from sunset to midnight and back, but never to day, so
// that the branches always glow.
import math { tau }
import shading {
  Rgb, Rgba, Vec2, abs, cos, exp, floor, fract, noise, random, saturate, sin, smoothstep, srgb,
  vec2,
}
import ./stage { Stage }

const night_seconds: F32 = 240

const zenith = (srgb(0x090f30), srgb(0x171a4a))
const midway = (srgb(0x1a2c64), srgb(0x47306e))
const horizon = (srgb(0x3a6a9c), srgb(0xf0764a))
const sunlight = srgb(0xffc070)
const moonlight = srgb(0xcfe0ff)
const earth = srgb(0x0c0a18)

// What every shader needs to know. `pixel` is the size of one on the stage, and `dusk` runs from
// 0.0 at midnight to 1.0 at sunset.
pub data Sky { stage: Stage, time: F32, pixel: F32, dusk: F32 }

pub fn Sky.new(stage: Stage, time: F32, pixel: F32) -> Sky {
  Sky { stage, time, pixel, dusk: smoothstep(-0.8, 1, cos(time / night_seconds * tau)) }
}

// How much of a pixel a shape covers, given the distance to its edge, which is negative inside.
pub fn Sky.coverage(self, distance: F32) -> F32 { saturate(0.5 - distance / @pixel) }

// The same, for drawing something in units of its own size.
pub fn Sky.zoomed(self, size: F32) -> Sky { Sky { ..self, pixel: @pixel / size } }

// Paints a shape over what's there. Both that and the result are premultiplied.
pub fn Sky.paint(self, under: Rgba, color: Rgb, distance: F32) -> Rgba {
  under.mix(color.opaque(), @coverage(distance))
}

// The light that the horizon throws on the edges of things.
pub fn Sky.rim_light(self) -> Rgb { horizon.0.mix(horizon.1, @dusk) }

pub fn Sky.color_at(self, at: Vec2) -> Rgb {
  height = (@stage.ground() - at.y) / @stage.ground()
  air = @gradient(height) + @stars(at, height) + @sun(at)
  @land(at, @clouds(at, height, @with_moon(at, air)))
}

fn Sky.gradient(self, height: F32) -> Rgb {
  upper =
    midway.0.mix(midway.1, @dusk).mix(zenith.0.mix(zenith.1, @dusk), smoothstep(0.1, 0.85, height))
  upper.mix(@rim_light(), exp(-max(height - 0.03, 0) * 11))
}

// Each square of a grid has one star. They crowd together along the Milky Way.
fn Sky.stars(self, at: Vec2, height: F32) -> Rgb {
  cell = (at / 17).map(floor)
  seed = (cell.x + cell.y * 977).to_int_clamped(0, 9_999_999) * 3
  star = (cell + vec2(random(seed), random(seed + 1)) * 0.7 + 0.15) * 17
  off_band = (at.y - @stage.size.y * 0.62 + at.x * 0.33) / 130
  band = exp(-off_band * off_band)
  brightness = random(seed + 2).pow(26 - band * 19) * (0.75 + 0.25 * sin(@time * 2 + star.x))
  haze = band * noise(at * 0.012) * (0.4 + noise(at * 0.045)) * 0.022
  shine = brightness * smoothstep(1.5, 0.2, (at - star).length()) * 0.8 + haze
  moonlight * (shine * smoothstep(0.08, 0.4, height) * (1 - @dusk * 0.75))
}

fn Sky.sun(self, at: Vec2) -> Rgb {
  center = vec2(@stage.size.x * 0.5, @stage.ground() + 150 - @dusk * 185)
  distance = (at - center).length()
  sunlight * ((smoothstep(63, 61, distance) * 0.9 + exp(-distance / 110) * 0.3) * @dusk)
}

// The moon rises as the sun goes down.
fn Sky.with_moon(self, at: Vec2, behind: Rgb) -> Rgb {
  center = vec2(@stage.size.x * 0.09, @stage.ground() * (0.68 + @dusk * 0.45))
  offset = at - center
  seas = noise(offset.rotate(vec2(0.06, 0.04)) + 7) * 0.7 + noise(offset * 0.21 + 20) * 0.3
  face = moonlight * (1.25 - smoothstep(0.4, 0.75, seas) * 0.55)
  halo = moonlight * (exp(-offset.length() / 45) * 0.16)
  behind.mix((behind + halo).mix(face, @coverage(offset.length() - 28)), 1 - @dusk)
}

fn Sky.clouds(self, at: Vec2, height: F32, behind: Rgb) -> Rgb {
  drift = vec2(at.x * 0.003 + @time * 0.008, at.y * 0.035)
  density = noise(drift) * 0.7 + noise(drift * 3.1) * 0.3
  cover = smoothstep(0.52, 0.78, density) * smoothstep(0.42, 0.12, height)
  behind.mix(@gradient(height + 0.14) + @rim_light() * 0.05, cover * 0.75)
}

// A far mountain, nearer hills, and then the plain that the tree stands on.
fn Sky.land(self, at: Vec2, behind: Rgb) -> Rgb {
  above = @stage.ground() - at.y
  if above > 130 { return behind }
  peak = min(95 * exp(-abs(at.x - @stage.size.x * 0.17) / 190), 72)
  mountain = max(peak, 14) + ridge(at.x * 0.011) * 16
  hills = ridge(at.x * 0.004 + 40) * 26
  plain = earth + @rim_light() * (exp(min(above, 0) / 26) * 0.035)
  behind
    .mix(@gradient(0.15) * 0.75, @coverage(above - mountain))
    .mix(earth + @gradient(0.2) * 0.22, @coverage(min(above - hills, far_acacia(at.x, above))))
    .mix(plain, @coverage(above - 2))
}

fn ridge(x: F32) -> F32 {
  noise(vec2(x, 0.5)) * 0.75 + noise(vec2(x * 3.7, 5.5)) * 0.25
}

// The distance to the nearest of the small flat trees on the skyline.
fn far_acacia(x: F32, above: F32) -> F32 {
  plot = floor(x / 130)
  size = 0.55 + noise(vec2(plot * 7.3, 2)) * 0.7
  at = vec2((fract(x / 130) - 0.25 - noise(vec2(plot * 3.1, 9)) * 0.5) * 130, above) / size
  ragged = noise(at * 0.4 + plot) * 2.5
  crown =
    (vec2(at.x / 23, (at.y - 40) / (if at.y > 40 { 6 } else { 2 })).length() - 1) * 5 + ragged - 1
  stems = max(abs(abs(at.x) - max(at.y - 24, 0) * 0.6) - 1.1, at.y - 40)
  min(crown, stems) * size
}
