// Embers mark what has just happened. They fall from a snip, and burst out where there's news.
import math { tau }
import shading { Rgb, Vec2, direction, random, saturate, vec2 }
import ./sparks { Streak }

// `life` is the seconds that it has left.
data Ember { at: Vec2, velocity: Vec2, color: Rgb, weight: F32, life: F32 }

pub type Embers { all: List<Ember> = [], seed: u32 = 0 }

pub fn Embers.new() -> Embers { Embers {} }

// One that falls to the ground, as a dropped packet does.
pub fn Embers.drop(edit self, at: Vec2, color: Rgb) {
  velocity = direction(@chance() * tau) * (20 + @chance() * 130)
  @all.push(Ember { at, velocity, color, weight: 520, life: 1.2 + @chance() })
}

// A ring of them, which spreads and hangs in the air.
pub fn Embers.burst(edit self, at: Vec2, color: Rgb) {
  for k in 0..28 {
    outward = direction(F32(k) / 28 * tau)
    velocity = outward * (70 + @chance() * 60)
    @all.push(Ember {
      at: at + outward * 22,
      velocity,
      color,
      weight: 30,
      life: 0.6 + @chance() * 0.5,
    })
  }
}

fn Embers.chance(edit self) -> F32 {
  @seed = @seed +% 1
  random(@seed)
}

pub fn Embers.step(edit self, seconds: F32) {
  for edit ember in @all {
    ember.velocity += (vec2(0, ember.weight) - ember.velocity * 1.8) * seconds
    ember.at += ember.velocity * seconds
    ember.life -= seconds
  }

  @all.retain(ember => ember.life > 0)
}

pub fn Embers.streaks(self) -> List<Streak> {
  @all.map(ember => Streak {
    head: ember.at,
    tail: ember.at - ember.velocity * 0.035,
    radius: 2,
    color: ember.color * (saturate(ember.life * 1.5) * 3),
  })
}
