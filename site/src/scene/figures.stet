// How the animals look. Each is drawn facing right, in units of its size, with its feet at (0, 0).
import gpu { Buffer }
import graphics { RenderPass }
import math { pi }
import shading {
  Quad, Rgb, Rgba, Vec2, abs, cos, direction, mix, saturate, sin, smoothstep, srgb, step,
  transparent, vec2,
}
import ./colors
import ./shapes { capsule, ellipse }
import ./sky { Sky }

const hide = srgb(0xaeb0d2)
const fur = srgb(0xf0dcc4)
const pink = srgb(0xf09aa8)
const ivory = srgb(0xfff6dc)
const ink = srgb(0x141026)

// `facing` is 1.0 for right and -1.0 for left, and `stride` is the angle that the legs have reached
// in their cycle. `bulk` goes from 0.0 for a mouse to 1.0 for an elephant, and `flight` is 1.0 in
// the air.
pub data Figure {
  color: Rgb,
  stride: F32,
  feet: Vec2 = Vec2.zero(),
  size: F32 = 0,
  facing: F32 = 1,
  tilt: F32 = 0,
  bulk: F32 = 0,
  flight: F32 = 0,
}

pub fn Figure.center(self) -> Vec2 {
  @feet + vec2(0, -@size * mix(0.5, 1, @bulk)).rotate(direction(@tilt))
}

pub fn draw(edit pass: RenderPass, sky: Sky, all: [Figure]) {
  pass.draw_quads(
    Buffer.of(all.filter(figure => figure.bulk < 0.95 and figure.size > 0.5)),
    :premultiplied,
    figure => Quad.square(figure.center(), figure.size * 2.4),
    (pixel, figure) => figure.mouse(figure.local(pixel.position_2d()), sky.zoomed(figure.size))
      * (1 - figure.bulk),
  )
  pass.draw_quads(
    Buffer.of(all.filter(figure => figure.bulk > 0.05 and figure.size > 0.5)),
    :premultiplied,
    figure => Quad.square(figure.center(), figure.size * 2.4),
    (pixel, figure) => figure.elephant(figure.local(pixel.position_2d()), sky.zoomed(figure.size))
      * figure.bulk,
  )
}

// It narrows as it turns round, but never to nothing.
fn Figure.local(self, at: Vec2) -> Vec2 {
  width = max(abs(@facing), 0.45) * (if @facing < 0 { -1 } else { 1 })
  (at - @feet).rotate(direction(-@tilt)) / vec2(@size * width, @size)
}

// An elephant's head and feet stick out past the circle of its size.
pub fn Figure.has_body_at(self, at: Vec2) -> Bool {
  (@center() - at).length() < @size
    or shapes.box(@local(at) - vec2(0.2, -0.9), vec2(1.25, 0.9), 0.4) < 0
}

fn Figure.mouse(self, standing: Vec2, sky: Sky) -> Rgba {
  at = standing + vec2(0, abs(sin(@stride)) * 0.16)
  body = capsule(at, vec2(-0.2, -0.47), vec2(0.88, -0.36), 0.45, 0.1)
  ear = (at - vec2(0.32, -0.9)).length() - 0.29
  wave = -0.35 + sin(at.x * 3 + @stride) * 0.14 + (at.x + 0.6) * 0.25
  tail = max(abs(at.y - wave) - 0.06, abs(at.x + 1.2) - 0.65)

  var paint = sky.paint(transparent, ink, min(body, ear) - 0.1)
  paint = sky.paint(paint, pink * 0.8, tail)
  paint = sky.paint(paint, fur * (0.55 - at.y * 0.6), min(body, ear))
  paint = sky.paint(paint, pink, min(ear + 0.1, (at - vec2(0.95, -0.36)).length() - 0.1))
  sky.paint(paint, ink, (at - vec2(0.58, -0.48)).length() - 0.07)
}

fn Figure.elephant(self, standing: Vec2, sky: Sky) -> Rgba {
  at = standing + vec2(0, cos(@stride * 2) * 0.025)
  torso = ellipse(at - vec2(-0.1, -1.02), vec2(0.88, 0.63))
  head = min((at - vec2(0.78, -1.3)).length() - 0.47, @nose(at, sky.time))
  tail = capsule(at, vec2(-0.93, -1.2), vec2(-1.16 + sin(sky.time * 3) * 0.07, -0.72), 0.04, 0.06)
  near_legs = min(@leg(standing, -0.52, 0), @leg(standing, 0.33, pi))
  far_legs = min(@leg(standing, -0.45, pi), @leg(standing, 0.4, 0))
  body = min(min(torso, head), min(near_legs, tail))
  skin = hide * (0.34 + smoothstep(-0.2, -1.7, at.y) * 0.56)
    + @color * (smoothstep(-0.7, 0.1, at.y) * 0.2)

  var paint = sky.paint(transparent, ink, min(body, far_legs) - 0.06)
  paint = sky.paint(paint, skin * 0.5, far_legs)
  paint = sky.paint(paint, skin, body)
  paint = @with_blanket(paint, at, torso, sky)
  paint = sky.paint(paint, ivory, capsule(at, vec2(0.95, -1.02), vec2(1.36, -0.9), 0.075, 0.025))
  paint = sky.paint(paint, ink, (at - vec2(0.97, -1.38)).length() - 0.065)
  @with_ear(paint, at, sky)
}

// In the air, the legs trail behind.
fn Figure.leg(self, at: Vec2, x: F32, phase: F32) -> F32 {
  swing = @stride + phase
  walking = vec2(x + sin(swing) * 0.24, -0.17 - saturate(cos(swing)) * 0.12)
  capsule(at, vec2(x, -0.85), walking.mix(vec2(x - 0.4, -0.3), @flight), 0.24, 0.18)
}

// This would be called its trunk, if the tree didn't have those. It's raised to trumpet in flight.
fn Figure.nose(self, at: Vec2, time: F32) -> F32 {
  curl = mix(0.3 + sin(time * 1.3 + @stride * 0.3) * 0.22, -0.42, @flight)
  var joint = vec2(1.02, -1.24), angle = mix(0.55, 0.3, @flight), nearest: F32 = 9
  for k in 0..5 {
    next = joint + direction(angle) * 0.22
    nearest = min(nearest, capsule(at, joint, next, 0.22 - F32(k) * 0.03, 0.19 - F32(k) * 0.03))
    (joint, angle) = (next, angle + curl - F32(k * k) * 0.075 * (1 - @flight))
  }

  nearest
}

// The blanket has the color of the trunk that the transfer goes through.
fn Figure.with_blanket(self, under: Rgba, at: Vec2, torso: F32, sky: Sky) -> Rgba {
  cloth = shapes.box(at - vec2(-0.24, -1.4), vec2(0.42, 0.52), 0.16)
  trim = step(-0.1, cloth) * step(0, sin((at.x + at.y) * 26))
  sky.paint(under, (@color * 1.15).mix(colors.candle * 1.2, trim), max(cloth, torso - 0.03))
}

// The ear fans gently on a walk, and beats like a wing in flight.
fn Figure.with_ear(self, under: Rgba, at: Vec2, sky: Sky) -> Rgba {
  angle =
    mix(2.75 + sin(sky.time * 2 + @stride * 0.2) * 0.12, 3.9 + sin(sky.time * 17) * 0.75, @flight)
  reach = mix(0.33, 0.68, @flight)
  from_hinge = (at - vec2(0.7, -1.38)).rotate(direction(-angle))
  ear = ellipse(from_hinge - vec2(reach * 0.9, 0), vec2(reach, 0.44))
  paint = sky.paint(under, ink.mix(hide, 0.12), ear - 0.04)
  sky.paint(sky.paint(paint, hide * 0.85, ear), pink * 0.75, ear + 0.11)
}
