// The scheduler is an owl. It flies to the elephant that it's watching, and lights it with its
// eyes.
import gpu { Buffer }
import graphics { RenderPass }
import shading {
  Quad, Rgba, Vec2, abs, clamp, direction, fract, mix, noise, saturate, sin, smoothstep, srgb,
  transparent, vec2,
}
import ./shapes { capsule, ellipse }
import ./sky { Sky }
import ./stage { Stage }

const size: F32 = 19
const feathers = srgb(0xc98f52)
const breast = srgb(0xfff0d8)
const gold = srgb(0xffd35c)
const ink = srgb(0x1c1220)

// `flight`, `gaze` and `sleep` each ease between 0.0 and 1.0. Its gaze comes to rest on `focus`.
pub data Owl {
  at: Vec2,
  velocity: Vec2 = Vec2.zero(),
  focus: Vec2 = Vec2.zero(),
  flight: F32 = 0,
  gaze: F32 = 0,
  sleep: F32 = 0,
}

pub fn perch(stage: Stage) -> Vec2 { vec2(stage.across(0), stage.eaves(0) - 124) }

// `escorted` is where the elephant is that it flies along with, if there is one.
pub fn Owl.step(edit self, stage: Stage, escorted: Vec2?, is_awake: Bool, beats: F32) {
  goal = if escorted is some(at) {
    at + vec2(if at.x < stage.across(0) { 62 } else { -62 }, -92)
  } else {
    perch(stage)
  }

  @velocity += ((goal - @at) * 4.5 - @velocity * 3.8) * beats
  @at += @velocity * beats

  ease = saturate(beats * 5)
  is_near = (goal - @at).length() < 110
  @focus = escorted else @focus
  @gaze = mix(@gaze, if escorted is not none and is_near { 1 } else { 0 }, ease)
  @flight = mix(@flight, smoothstep(2, 14, (perch(stage) - @at).length()), ease)
  @sleep = mix(@sleep, if is_awake { 0 } else { 1 - @flight }, ease)
}

// `beam` is how brightly its eyes shine, from 0.0 to 1.0.
pub fn Owl.draw(self, edit pass: RenderPass, sky: Sky, beam: F32) {
  owls = Buffer.of([self])
  pass.draw_quads(
    owls,
    :add,
    owl => Quad.stroke(owl.at, owl.focus, if beam > 0.01 { 56 } else { 0 }),
    (pixel, owl) => gold.with_alpha(owl.light_at(pixel.position_2d(), sky.time) * beam),
  )
  pass.draw_quads(
    owls,
    :premultiplied,
    owl => Quad.square(owl.at, size * 3.4),
    (pixel, owl) => owl.color_at(pixel.position_2d(), sky.zoomed(size), beam),
  )
}

// A cone of light, which ends in a turning ring of dashes.
fn Owl.light_at(self, at: Vec2, time: F32) -> F32 {
  cone = smoothstep(2, -9, capsule(at, @at - vec2(0, size * 0.5), @focus, 7, 46))
  offset = at - @focus
  dashes = smoothstep(-0.4, 0, sin(offset.y.atan2(offset.x + 0.001) * 12 + time * 5))
  cone * 0.13 + smoothstep(1.8, 0.4, abs(offset.length() - 47)) * dashes * 1.3
}

// It faces the viewer, so only its right half is described.
fn Owl.color_at(self, pixel: Vec2, sky: Sky, beam: F32) -> Rgba {
  banked = (pixel - @at).rotate(direction(clamp(@velocity.x * -0.001, -0.5, 0.5))) / size
  at = vec2(abs(banked.x), banked.y + sin(sky.time * 11) * 0.08 * @flight - @sleep * 0.12)
  head = min(
    ellipse(at - vec2(0, -0.55), vec2(0.82, 0.66)),
    capsule(at, vec2(0.5, -0.9), vec2(0.76, -1.36), 0.22, 0.02),
  )
  body = min(head, ellipse(at - vec2(0, 0.35), vec2(0.74, 0.88)))
  wing = @wing(at, sky.time)
  speckles = smoothstep(0.62, 0.72, noise(banked * vec2(9, 6)))

  var paint = sky.paint(transparent, ink, min(body, wing) - 0.07)
  paint = sky.paint(paint, gold * 0.8, capsule(at, vec2(0.25, 1.05), vec2(0.28, 1.3), 0.08, 0.11))
  paint = sky.paint(paint, feathers * 0.8, body)
  paint = sky.paint(
    paint,
    (breast * 0.75).mix(feathers * 0.5, speckles),
    ellipse(at - vec2(0, 0.52), vec2(0.48, 0.62)),
  )
  paint = sky.paint(paint, feathers * (0.45 + speckles * 0.3 + @flight * 0.25), wing)
  @with_face(paint, at, sky, beam)
}

// The wing hangs from its shoulder when it's folded. Its lower edge is scalloped into feathers.
fn Owl.wing(self, at: Vec2, time: F32) -> F32 {
  angle = mix(1.45, sin(time * 11) * 0.6 - 0.15, @flight)
  along = (at - vec2(0.56, -0.05)).rotate(direction(-angle))
  reach = mix(0.58, 1.15, @flight)
  scallops = abs(sin(along.x * 8)) * saturate(along.y * 3) * 0.13 * @flight
  ellipse(along - vec2(reach * 0.95, 0.12 * @flight), vec2(reach, mix(0.24, 0.42, @flight)))
    - scallops
}

fn Owl.with_face(self, under: Rgba, at: Vec2, sky: Sky, beam: F32) -> Rgba {
  eye = at - vec2(0.35, -0.55)
  blink = smoothstep(0.03, 0.01, abs(fract(sky.time * 0.23) - 0.5))
  lid = mix(-0.3, 0.17, max(@sleep, blink)) - eye.y
  iris = (gold * (1.3 + beam * 2)).mix(ink, max(@sleep, blink))

  var paint = sky.paint(under, breast * 0.9, eye.length() - 0.39)
  paint = sky.paint(paint, iris, max(eye.length() - 0.26, lid))
  paint = sky.paint(paint, ink, max(eye.length() - 0.14, lid))
  sky.paint(paint, gold * 0.45, capsule(at, vec2(0, -0.42), vec2(0, -0.12), 0.1, 0.02))
}
