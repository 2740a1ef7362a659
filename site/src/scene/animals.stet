// Each transfer is an animal, which is as far along its route as its packets are on average. They
// all set out as mice. One whose running total keeps rising swells, until it's an elephant.
import graphics { RenderPass }
import math { pi }
import shading { Vec2, clamp, mix, random, saturate, sin, smoothstep, vec2 }
import ../jobs
import ../network { Network }
import ../transfers { Transfer, threshold }
import ../tree { Cable, Route }
import ./branches { Branch }
import ./colors
import ./figures { Figure }
import ./grove { Grove }
import ./sky { Sky }

const leap_beats: F32 = 2

// An elephant in the student's hands moves at this pace, whatever the speed, and in a pause too.
const handled_beats_per_second: F32 = 5
const elephant_weight: F32 = 2600

type Handling = left_alone | held | let_go

// `along` and `goal` are counted in cables. `leap` falls from 1.0 to 0.0 while it's in the air.
// `handling` says whether the student is the cause of that.
pub type Animal {
  pub readonly id: Int,
  pub readonly route: Route,
  pub readonly figure: Figure,
  pub readonly is_elephant: Bool = false,
  is_huge: Bool,
  is_finished: Bool = false,
  running_total: Int = 0,
  along: F32 = 0,
  goal: F32 = 0,
  leap: F32 = 0,
  leap_from: Vec2 = Vec2.zero(),
  handling: Handling = :left_alone,
}

pub type Animals { pub readonly all: Map<Int, Animal> = Map() }

pub fn Animals.new() -> Animals { Animals {} }

pub fn Animals.follow(edit self, network: Network) {
  var hops_on_the_way = Map<Int, Int>()
  for packet in network.packets {
    hops_on_the_way.get_or_insert(packet.transfer, 0) += packet.hops
  }

  for id, transfer in network.transfers {
    @all.get_or_insert(id, Animal.new(id, transfer))
      .follow(transfer, hops_on_the_way.get(id) else 0)
  }

  for id, edit animal in @all {
    if not network.transfers.has(id) {
      (animal.is_finished, animal.goal) = (true, F32(animal.route.length()))
    }
  }
}

// The elephant then moves at the student's pace, and the owl doesn't follow it.
pub fn Animals.hand_to_student(edit self, id: Int) {
  @all[id].take_off()
  @all[id].handling = :held
}

// Holds an elephant up for the next step. After that it goes back to its path.
pub fn Animals.carry(edit self, id: Int, to: Vec2, seconds: F32) {
  @hand_to_student(id)
  edit animal = @all[id]
  animal.leap_from = animal.leap_from.mix(to + vec2(0, animal.figure.size), saturate(seconds * 24))
}

pub fn Animals.step(edit self, edit grove: Grove, beats: F32, seconds: F32) {
  for _, edit animal in @all { animal.step(edit grove, beats, seconds) }
  @all.retain((_, animal) => not animal.is_home() or animal.figure.size > 1)
}

pub fn Animals.draw(self, edit pass: RenderPass, sky: Sky) {
  figures.draw(edit pass, sky, @all.map((_, animal) => animal.figure))
}

fn Animal.new(id: Int, transfer: Transfer) -> Animal {
  figure = Figure { color: colors.of_trunk(transfer.route.trunk), stride: F32(id % 7) }
  Animal { id, route: transfer.route, figure, is_huge: transfer.size > jobs.largest_mouse }
}

fn Animal.follow(edit self, transfer: Transfer, hops_on_the_way: Int) {
  if transfer.route != @route { @take_off() }
  (@route, @running_total, @is_elephant) =
    (transfer.route, transfer.running_total(), transfer.is_elephant())
  mean_hops = F32(@running_total * @route.length() + hops_on_the_way) / F32(max(transfer.size, 1))
  @goal = if @is_huge and @route.length() == 4 {
    lingering_on_boughs(mean_hops / 4)
  } else {
    mean_hops
  }
}

// The twigs are short and steep, so a huge transfer spends only a tenth of its life on each.
fn lingering_on_boughs(progress: F32) -> F32 {
  saturate(progress / 0.1) + saturate((progress - 0.1) / 0.8) * 2 + saturate((progress - 0.9) / 0.1)
}

fn Animal.take_off(edit self) { (@leap, @leap_from) = (1, @figure.feet) }

// The owl has moved it, and it hasn't landed.
pub fn Animal.is_leaping(self) -> Bool { @is_elephant and @leap > 0 and @handling == :left_alone }

fn Animal.hop(self) -> Int { @along.to_int_clamped(0, @route.length() - 1) }

pub fn Animal.cable(self) -> Cable { @route.cable(@hop()) }

// How far up its branch it is.
fn Animal.height(self) -> F32 {
  part = saturate(@along - F32(@hop()))
  if @route.is_climbing(@hop()) { part } else { 1 - part }
}

fn Animal.is_home(self) -> Bool { @is_finished and @along > @goal - 0.08 }

fn Animal.step(edit self, edit grove: Grove, beats: F32, seconds: F32) {
  @walk(grove.branches[@cable()].length(), beats)
  own_beats = if @handling == :left_alone { beats } else { seconds * handled_beats_per_second }
  if @handling == :held {
    @handling = :let_go
  } else {
    @leap = max(@leap - own_beats / leap_beats, 0)
  }

  if grove.branches[@cable()].is_cut() and not @is_huge { @jump_clear() }
  @stand_on(grove.branches[@cable()], own_beats)
  @grow(own_beats)

  // It has settled once it has folded its ears, which it doesn't over a snipped branch.
  if @leap == 0 and (@figure.flight < 0.001 or grove.branches[@cable()].is_cut()) {
    @handling = :left_alone
  }

  if @is_elephant and @leap == 0 {
    grove.press(@cable(), @height(), @figure.bulk * elephant_weight)
  }
}

// A mouse on a snipped branch jumps to wherever its packets are. An elephant just hovers.
fn Animal.jump_clear(edit self) {
  if (@along - @goal).abs() < 0.2 { return }
  @take_off()
  @along = @goal
}

// An elephant keeps a steady pace. A mouse dashes after its packets, each at a speed of its own.
fn Animal.walk(edit self, branch_length: F32, beats: F32) {
  dash = (250 + random(@id) * 130) * beats / max(branch_length, 1)
  pace = if @is_huge { (@goal - @along) * beats * 0.6 } else { @goal - @along }
  step = clamp(pace, -dash, dash)
  @along += step
  @figure.stride += step.abs() * branch_length * mix(0.12, 0.2, @figure.bulk)
}

fn Animal.stand_on(edit self, branch: Branch, beats: F32) {
  rightward = branch.rightward(@height())
  footing = branch.place(@height()) - rightward.perpendicular() * 3
  arc = if @handling == :left_alone { sin(@leap * pi) * 80 } else { 0 }
  @figure.feet = footing.mix(@leap_from, smoothstep(0, 1, @leap)) - vec2(0, arc)

  // A mouse can run straight up, but an elephant stays nearly level.
  steepest = mix(1.5, 0.5, @figure.bulk)
  slope = clamp(rightward.y.atan2(rightward.x), -steepest, steepest)
  is_going_up = @route.is_climbing(@hop()) == (@goal >= @along - 0.01)
  is_in_the_air = @leap > 0 or branch.is_cut()

  ease = saturate(beats * mix(22, 4, @figure.bulk))
  @figure.facing = mix(@figure.facing, branch.leaning() * (if is_going_up { 1 } else { -1 }), ease)
  @figure.tilt = mix(@figure.tilt, slope * (1 - @figure.flight), ease)
  @figure.flight = mix(@figure.flight, if is_in_the_air { 1 } else { 0 }, saturate(beats * 6))
}

fn Animal.grow(edit self, beats: F32) {
  size = if @is_home() {
    F32(0)
  } else if @is_elephant {
    22 + min(F32(@running_total) / 70, 6)
  } else {
    (if @is_huge { 11 } else { 8.5 }) + F32(@running_total) / threshold * 9
  }

  @figure.size = mix(@figure.size, size, saturate(beats * 5))
  @figure.bulk = mix(@figure.bulk, if @is_elephant { 1 } else { 0 }, saturate(beats * 4))
  @figure.color = @figure.color.mix(colors.of_trunk(@route.trunk), saturate(beats * 2))
}
