// Where everything stands. The stage fills the window, and its y runs down. Its units are pixels
// in a window of 1280 by 800.
import shading { Vec2, vec2 }
import ../tree { Fork, Rack, Switch, Trunk }

// `window` is in CSS pixels.
pub data Stage { size: Vec2 = vec2(1280, 800), window: Vec2 = vec2(1280, 800) }

// A rectangle on the stage.
pub data Plot { center: Vec2, size: Vec2 }

pub fn Plot.overlaps(self, other: Plot) -> Bool {
  gap = (@center - other.center).abs() - (@size + other.size) / 2
  gap.x < 0 and gap.y < 0
}

pub fn Plot.has(self, at: Vec2) -> Bool { @overlaps(Plot { center: at, size: Vec2.zero() }) }

// A narrow window shrinks what's drawn, until the racks fit side by side.
pub fn Stage.fitting(window: Vec2) -> Stage {
  aspect = max(window.x, 1) / max(window.y, 1)
  Stage { size: vec2(aspect, 1) * max(800, 760 / aspect), window }
}

// Words don't shrink with the picture, so their sizes are in pixels. This gives one in units.
pub fn Stage.pixels(self, count: F32) -> F32 { count * @size.y / max(@window.y, 1) }

// A place as CSS needs it, for a label.
pub fn Stage.in_percent(self, at: Vec2) -> Vec2 { at / @size * 100 }

// A tall window stretches the tree a little, and keeps the rest for the controls above and below.
fn Stage.height(self) -> F32 { 800 + (@size.y - 800) * 0.38 }

// The y that's this far down the tree's part of the stage, from 0.0 to 1.0.
fn Stage.down(self, place: F32) -> F32 { (@size.y - 800) * 0.23 + @height() * place }

pub fn Stage.ground(self) -> F32 { @down(0.835) }

// The width of the tree's crown.
pub fn Stage.span(self) -> F32 { min(@size.x * 0.98, 1500) }

// The x of a place across the crown, which runs from -1.0 to 1.0.
pub fn Stage.across(self, place: F32) -> F32 { (@size.x + place * @span()) / 2 }

// The crown is a shallow dome. This is the y of its underside.
pub fn Stage.eaves(self, place: F32) -> F32 { @down(0.225) + place * place * 42 }

pub fn Stage.rack(self, rack: Rack) -> Vec2 {
  place = pod_place(rack / 2) + (F32(rack % 2) - 0.5) * 0.225
  vec2(@across(place), @eaves(place))
}

// The middle of the house that stands on a rack's twigs.
pub fn Stage.house(self, rack: Rack) -> Vec2 { @rack(rack) - vec2(0, 30) }

// The middle of the letter that's over its roof.
pub fn Stage.letter(self, rack: Rack) -> Vec2 { @rack(rack) - vec2(0, 76) }

// A rack's house and its letter.
pub fn Stage.premises(self, rack: Rack) -> Plot {
  height = @rack(rack).y - @letter(rack).y + @pixels(10)
  Plot { center: @rack(rack) - vec2(0, height / 2), size: vec2(56, height) }
}

pub fn Stage.fork(self, fork: Fork) -> Vec2 {
  place = pod_place(fork / 2) * 0.95 + (F32(fork % 2) - 0.5) * 0.13
  vec2(@across(place), @eaves(place) + @height() * 0.16)
}

pub fn Stage.trunk(self, trunk: Trunk) -> Vec2 {
  vec2(@across((F32(trunk) - 1.5) * 0.29), @down(0.7))
}

// A trunk's sign stands over it, where the tips don't reach. It shrinks to clear its neighbors.
pub fn Stage.sign(self, trunk: Trunk) -> Plot {
  width = min(@pixels(84), @trunk(1).x - @trunk(0).x - @pixels(2))
  size = vec2(width, width * 0.2 + @pixels(8))
  Plot { center: @trunk(trunk) - vec2(0, 20 + @pixels(7) + size.y / 2), size }
}

// Where an elephant can be dropped on a trunk, which is from its sign down to its roots.
pub fn Stage.landing(self, trunk: Trunk) -> Plot {
  sign = @sign(trunk)
  (top, bottom) = (sign.center.y - sign.size.y, @ground() + 30)
  Plot {
    center: vec2(sign.center.x, (top + bottom) / 2),
    size: vec2(max(sign.size.x, 100), bottom - top),
  }
}

pub fn Stage.place_of(self, switch: Switch) -> Vec2 {
  match switch {
    :rack(rack) => @rack(rack)
    :fork(fork) => @fork(fork)
    :trunk(trunk) => @trunk(trunk)
  }
}

fn pod_place(pod: Int) -> F32 { (F32(pod) - 1.5) * 0.5 }
