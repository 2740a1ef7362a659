// The racks, which are tree houses full of servers. The busier one is, the more of its lights are
// on.
import shading { Quad, Rgba, Vec2, abs, exp, floor, fract, random, srgb, step, transparent, vec2 }
import ./shapes { box, capsule }
import ./sky { Sky }

const steel = srgb(0x39405f)
const thatch = srgb(0xa9683c)
const lamplight = srgb(0x2fd6b0)
const diode = srgb(0x8dffe0)

// `at` is the middle of its floor, where its twigs meet. `load` runs from 0.0 to 1.0.
pub data House { at: Vec2, load: F32 }

pub fn House.center(self) -> Vec2 { @at - vec2(0, 30) }

pub fn House.quad(self) -> Quad { Quad.square(@center(), 62) }

pub fn House.color_at(self, pixel: Vec2, sky: Sky) -> Rgba {
  at = pixel - @at
  halo = lamplight * (exp(-(pixel - @center()).length_squared() / 700) * (0.05 + @load * 0.5))
  var paint = halo.with_alpha(0)
  paint = sky.paint(paint, steel * 0.3, box(at - vec2(0, -24), vec2(22, 24), 3))

  // There are four servers, one above another, each with a row of lights.
  shelf = floor(-(at.y + 4) / 10)
  if 0 <= shelf < 4 {
    on_shelf = vec2(at.x, at.y + 9 + shelf * 10)
    paint = sky.paint(paint, steel * (0.8 - on_shelf.y * 0.1), box(on_shelf, vec2(18.5, 3.9), 1.5))
    slot = floor(at.x / 6)
    lamp = vec2(fract(at.x / 6) * 6 - 3, on_shelf.y).length() - 1.6
    if -3 <= slot < 3 {
      paint = sky.paint(paint, diode * @lamp(slot + shelf * 6, sky.time), lamp)
    }
  }

  roof = max(abs(at.x) * 0.52 - (at.y + 66) * 0.85, at.y + 45)
  straws = 0.32 + random((at.x / max(at.y + 74, 1) * 14 + 99).to_int_clamped(0, 999)) * 0.2
  paint = sky.paint(paint, thatch * (straws + step(0, at.x) * 0.14 + @load * 0.2), roof)
  sky.paint(paint, thatch * 0.2, capsule(at, vec2(-28, 1), vec2(28, 1), 3, 3))
}

fn House.lamp(self, number: F32, time: F32) -> F32 {
  tick = floor(time * 5 + number * 0.37)
  chance = random((number + @at.x + tick * 31).to_int_clamped(0, 9_999_999))
  if chance < 0.08 + @load * 0.9 { 1.9 } else { 0.03 }
}
