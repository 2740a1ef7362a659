// What a mouse or a finger does on the tree.
import shading { Vec2, vec2 }
import test_tabs { css, wait }
import ../names
import ../scene/branches { Branch }
import ../scene/stage { Stage }
import ../tree
import ./helpers {
  brightness, carry, click, color, column, latest_line, look, middle_of, open_paused, open_world,
  point, shows_jam, signs_of, tip_of, twin_after,
}

with test_tabs

// Where the line along a branch's side falls, when that's lit.
fn on_outline(branch: Branch, along: F32) -> Vec2 {
  heading = branch.place(along + 0.025) - branch.place(along - 0.025)
  branch.place(along) + heading.normalize_or_zero().perpendicular() * 8
}

test "pointing at an elephant tells of it, and outlines its path" {
  set_time_limit(16m)
  tab = open_world()
  beside_it = on_outline(twin_after(4).grove.branches[tree.twig(5, 2)], 0.525)
  before = brightness(color(tab, beside_it))

  point(tab, vec2(335, 430))
  look(tab)
  expect tab.texts(css(".tip b")) == ["Kibo, A → F by violet"]
  expect tab.has_text(css(".tip"), "It could use 12 a beat")
  expect brightness(color(tab, beside_it)) > before + 120
}

test "every part of a rack's letter points at that rack, in a large window or a small one" {
  set_time_limit(16m)
  tab = open_world()
  for (width, height) in [(1280, 800), (390, 800)] {
    tab.resize(width, height)
    wait(500ms)
    for rack, letter in tab.bounding_boxes(css(".rack")) {
      for (across, down) in [(0.5, 0.05), (0.05, 0.5), (0.95, 0.5), (0.5, 0.95)] {
        tab.point_at(
          css("canvas"),
          letter.x + letter.width * across,
          letter.y + letter.height * down,
        )
        expect tab.texts(css(".tip b")) == ["Rack {names.of_rack(rack)}"]
      }
    }
  }
}

test "a click on a rack's letter runs the job there" {
  set_time_limit(16m)
  tab = open_world()
  click(tab, middle_of(tab.bounding_box("Run Backup on rack C")))
  expect latest_line(tab) == "Backup started on rack C."
}

test "a card that's dragged to a rack rings it with dots, and starts a job there" {
  set_time_limit(16m)
  tab = open_world()
  tab.hover("Training")
  tab.pointer_down()
  point(tab, vec2(553, 150))
  look(tab)
  expect tab.is_visible(css(".dragged"))
  dot = vec2(553, 150) + shading.direction(twin_after(4).time() * 0.5) * 48
  expect brightness(color(tab, dot)) > 600

  tab.pointer_up()
  expect not tab.is_visible(css(".dragged"))
  expect tab.attribute("Training", "aria-pressed") == "true"
}

test "a second finger doesn't slash from where the first one is" {
  set_time_limit(16m)
  tab = open_world()
  tab.finger_down(css("canvas"), 30.0, 400.0)
  tab.finger_down(css("canvas"), 1250.0, 400.0, finger: 2)
  tab.finger_move(css("canvas"), 1250.0, 430.0, finger: 2)
  tab.finger_up(finger: 2)
  tab.finger_move(css("canvas"), 30.0, 430.0)
  look(tab)
  expect shows_jam(tab)

  tab.finger_move(css("canvas"), 1250.0, 430.0)
  look(tab)
  expect not shows_jam(tab)
}

test "a dragged elephant brings out the signs, lights a path, and is refused or moved" {
  set_time_limit(16m)
  tab = open_paused()
  beside_it = on_outline(twin_after(4).grove.branches[tree.bough(5, 3)], 0.725)
  unlit = brightness(color(tab, beside_it))
  expect signs_of(tab) == []
  carry(tab, "Kibo", Stage {}.trunk(3))
  look(tab)
  expect signs_of(tab) == ["Has room", "No room", "Here now", "Has room"]
  expect brightness(color(tab, beside_it)) > unlit + 120
  expect tip_of(tab)[2] == "Let go to move Kibo here."

  point(tab, Stage {}.trunk(1))
  reason = "The azure bough to E and F can carry 12 a beat. Tembo wants 12, and Kibo would add 12."
  expect tip_of(tab)[..2] == ["No room on azure", reason]
  tab.pointer_up()
  expect signs_of(tab) == [] and tab.is_visible("Kibo stays on violet. {reason}")

  wait(1s)
  carry(tab, "Kibo", Stage {}.trunk(3))
  tab.pointer_up()
  expect column(tab, "Trunk")[0] == "amber" and tab.count(css(".tag.cramped")) == 0
  expect tab.is_visible("You moved Kibo from violet to amber.")
  expect tab.count(css(".chart line.yours")) == tab.count(css(".chart line")) == 1
}

test "Escape or a canceled touch puts a dragged elephant back, and the owl's watch is over" {
  set_time_limit(16m)
  tab = open_world()
  wait(2s)
  tab.press("p")
  expect tab.is_visible("The owl has its eye on Zuri.")
  carry(tab, "Zuri", Stage {}.trunk(3))
  expect signs_of(tab)[3] == "Has room" and not tab.is_visible("The owl has its eye on Zuri.")
  tab.press("escape")
  expect signs_of(tab) == []
  tab.pointer_up()

  tag = tab.bounding_box(css(".tag", text: "Zuri"))
  tab.finger_down(css("canvas"), tag.x + 5.0, tag.y + 5.0)
  tab.finger_move(css("canvas"), 912.0, 560.0)
  expect signs_of(tab).size == 4
  tab.cancel_touch()
  expect signs_of(tab) == [] and column(tab, "Trunk")[1] == "violet"
}
