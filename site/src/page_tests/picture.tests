// What the GPU draws: the sky, the tree, the animals and the owl.
import shading { Vec2, vec2 }
import test_tabs { BrowserTab, TestColor, wait }
import ../scene/figures { Figure }
import ../scene/stage { Stage }
import ../tree
import ../world { run_steps }
import ./helpers {
  brightness, click, color, is_jade, look, open_world, shows_jam, shows_near, twin_after,
}

with test_tabs

fn is_leafy(seen: TestColor) -> Bool { seen.g > seen.r + 10 and seen.g >= seen.b - 10 }

fn is_violet(seen: TestColor) -> Bool { seen.b > 200 and seen.b > seen.r > seen.g }

fn lights_on(tab: BrowserTab, rack: tree.Rack) -> Int {
  lamps =
    List.filled_by(24, k => Stage {}.rack(rack) + vec2(F32(k % 6 * 6 - 15), F32(k / 6 * -10 - 9)))
  lamps.count(at => color(tab, at).g > 220)
}

fn blanket_of(elephant: Figure) -> Vec2 {
  elephant.center() + vec2(elephant.facing * -8, -8).rotate(shading.direction(elephant.tilt))
}

fn is_tawny(seen: TestColor) -> Bool { seen.r > 130 and seen.r > seen.g > seen.b + 20 }

test "the sun sets over dark ground, and two minutes later it's night" {
  set_time_limit(16m)
  tab = open_world()
  (sun, ground) = (vec2(640, 605), vec2(640, 790))
  expect color(tab, sun).r > 220 and brightness(color(tab, ground)) < 90
  wait(2m)
  look(tab)
  expect color(tab, sun).r < 110 and color(tab, sun).b > color(tab, sun).r
  expect brightness(color(tab, vec2(115, 454))) > 500  // The moon is up.
}

test "eight thatched racks stand in a green crown, over grass" {
  set_time_limit(16m)
  tab = open_world()
  for rack in 0..8 {
    roof = color(tab, Stage {}.rack(rack) + vec2(5, -52))
    expect roof.r > roof.g + 20 and roof.g > roof.b
  }

  // Rack G is busy, and has more lights on than rack D.
  expect lights_on(tab, 6) > lights_on(tab, 3) > 0

  expect [170, 330, 640, 950].all(x => shows_near(tab, vec2(F32(x), 150), is_leafy))

  // Bare ground would be the same all the way along.
  blades = List.filled_by(12, k => brightness(color(tab, vec2(F32(100 + k * 3), 700))))
  expect (blades.max() else 0) > (blades.min() else 0) + 12
}

test "a jammed bough sags and glows red until it's cleared, and a busy one has its trunk's color" {
  set_time_limit(16m)
  tab = open_world()
  expect shows_jam(tab) and shows_near(tab, vec2(900, 390), is_jade)
  expect is_jade(color(tab, vec2(367, 560))) and is_violet(color(tab, vec2(731, 560)))

  // Sparks whiten the busy bough here and there.
  busy = twin_after(2).grove.branches[tree.bough(7, 0)]
  along_it = List.filled_by(30, k => color(tab, busy.place(0.75 + F32(k) / 150)))
  expect 3 <= along_it.count(seen => seen.b > 225) <= 15

  // The jam's queue swarms round the fork, where the sky would otherwise be dark.
  swarm = List.filled_by(16, k => color(tab, vec2(F32(226 + k), 303)))
  expect swarm.any(seen => brightness(seen) > 450)

  // The trunk stands out against the sunset.
  expect color(tab, vec2(912, 640)).r < 140 < color(tab, vec2(960, 630)).r

  wait(20s)
  look(tab)
  expect not shows_jam(tab)
}

test "a click opens a gap in a branch, with a bud on its stub and embers falling" {
  set_time_limit(16m)
  tab = open_world()
  var twin = twin_after(2)
  outermost = tree.bough(7, 3)
  (cut, beside_it) =
    (twin.grove.branches[outermost].place(0.5), twin.grove.branches[outermost].place(0.6))
  expect color(tab, beside_it + vec2(2, 3)).b < 90

  click(tab, cut)
  twin.snip(outermost, 0.5)
  look(tab)
  run_steps(edit twin, 30)
  branch = twin.grove.branches[outermost]
  expect color(tab, beside_it + vec2(2, 3)).b > 90
  expect color(tab, branch.hanging_place(branch.tip(true), true)).g > 230
  expect twin.embers.streaks().count(ember => color(tab, ember.head).g > 200) == 14
}

test "elephants are gray under a blanket of their trunk's color, and mice are cream" {
  set_time_limit(16m)
  tab = open_world()
  figures = twin_after(2).animals.all.map((_, animal) => animal.figure)
  expect is_violet(color(tab, blanket_of(figures[0])))
    and is_jade(color(tab, blanket_of(figures[2])))
  belly = color(tab, figures[2].center().mix(figures[2].feet, 0.35))
  expect 300 < brightness(belly) < 560 and (belly.r - belly.b).abs() < 45

  mice = figures.filter(figure => figure.bulk == 0 and figure.size > 8)
  creams = mice
    .map(mouse => color(tab, mouse.center()))
    .count(seen => seen.r > 185 and seen.r > seen.b > 150)
  expect mice.size > 8 and creams == mice.size
}

test "the owl leaves the top of the tree to light up an elephant" {
  set_time_limit(16m)
  tab = open_world()
  brow = vec2(0, -20)
  expect is_tawny(color(tab, vec2(640, 56) + brow))

  wait(2s)
  look(tab)
  owl = twin_after(12).owl
  expect is_tawny(color(tab, owl.at + brow)) and not is_tawny(color(tab, vec2(640, 56) + brow))
  (in_beam, beside_it) = (owl.at.mix(owl.focus, 0.4), owl.at + vec2(-75, 0))
  expect color(tab, in_beam).g > color(tab, beside_it).g + 25
}
