// Each packet is a spark. Those that cross a cable run along its branch, and those that have to
// queue swarm round their switch.
import gpu { Buffer }
import graphics { RenderPass }
import shading { Quad, Rgb, Vec2, direction, exp, sqrt, white }
import ../network { Network }
import ../tree { Cable, Switch, cable_count }
import ./colors
import ./grove { Grove }
import ./shapes
import ./sky { Sky }

// Turning by this much each time spreads points evenly round a center.
const golden_angle: F32 = 2.4

// `progress` is the share of the branch that it has covered, and is negative until it sets out.
data Runner { cable: Cable, is_climbing: Bool, progress: F32, color: Rgb }

data Waiter { switch: Switch, place_in_line: Int, color: Rgb }

pub type Sparks { runners: List<Runner> = [], waiters: List<Waiter> = [] }

pub fn Sparks.new() -> Sparks { Sparks {} }

// A beat's packets cross all at once, but they're shown setting out one after another, so that a
// steady transfer looks like a steady stream.
pub fn Sparks.follow(edit self, network: Network) {
  for cable in 0..cable_count {
    crossing = network.packets.filter(packet => packet.is_crossing(cable))
    for k, packet in crossing {
      @runners.push(Runner {
        cable,
        is_climbing: packet.route.is_climbing(packet.hops - 1),
        progress: -F32(k) / F32(crossing.size),
        color: colors.of_trunk(packet.route.trunk),
      })
    }
  }

  var lines = Map<Switch, Int>()
  @waiters.clear()
  for packet in network.packets {
    if packet.is_moving or packet.has_arrived() { continue }
    switch = packet.route.stops(packet.hops).0
    edit length = lines.get_or_insert(switch, 0)
    @waiters.push(Waiter {
      switch,
      place_in_line: length,
      color: colors.of_trunk(packet.route.trunk),
    })

    length += 1
  }
}

pub fn Sparks.step(edit self, beats: F32) {
  for edit runner in @runners { runner.progress += beats }
  @runners.retain(runner => runner.progress < 1)
}

// A short line of light.
pub data Streak { head: Vec2, tail: Vec2, radius: F32, color: Rgb }

pub fn Streak.dot(at: Vec2, radius: F32, color: Rgb) -> Streak {
  Streak { head: at, tail: at, radius, color }
}

fn Sparks.streaks(self, grove: Grove, sky: Sky) -> List<Streak> {
  running = @runners
    .filter(runner => runner.progress >= 0 and not grove.branches[runner.cable].is_cut())
    .map(runner => runner.streak(grove))
  running + @waiters.map(waiter => waiter.streak(sky))
}

fn Runner.streak(self, grove: Grove) -> Streak {
  (head, tail) = (@progress, max(@progress - 0.016, 0))
  branch = grove.branches[@cable]
  Streak {
    head: branch.place(if @is_climbing { head } else { 1 - head }),
    tail: branch.place(if @is_climbing { tail } else { 1 - tail }),
    radius: 2.7,
    color: @color.mix(white, 0.1) * 3,
  }
}

fn Waiter.streak(self, sky: Sky) -> Streak {
  k = F32(@place_in_line)
  distance = sqrt(290 + k * 17)
  at = sky.stage.place_of(@switch)
    + direction(k * golden_angle + sky.time * 22 / distance) * distance
  Streak.dot(at, 2.1, @color.mix(white, 0.05) * 2)
}

pub fn Sparks.draw(self, edit pass: RenderPass, sky: Sky, grove: Grove) {
  draw_streaks(edit pass, @streaks(grove, sky))
}

pub fn draw_streaks(edit pass: RenderPass, streaks: [Streak]) {
  pass.draw_quads(
    Buffer.of(streaks),
    :add,
    streak => Quad.stroke(streak.tail, streak.head + 0.01, streak.radius * 2.2),
    (pixel, streak) => {
      away = shapes.capsule(pixel.position_2d(), streak.tail, streak.head, 0, 0) / streak.radius
      streak.color.with_alpha(exp(-away * away * 1.6))
    },
  )
}
