// The shortcuts, and the marker that the keys move over the tree.
import shading { vec2 }
import test_tabs { BrowserTab, becomes_true, css, wait }
import ../panels/controls
import ../panels/keys
import ../scene/stage { Stage }
import ./helpers {
  announced, brightness, click, color, column, latest_line, look, mark, middle_of, open_paused,
  open_world, point, press_keys, press_times, signs_of, story_of, tip_of, tree_is_full, twin_after,
}

with test_tabs

fn hold(tab: BrowserTab, key: Str, repeats: Int) {
  tab.key_down(key)
  for _ in 0..repeats { tab.key_repeat(key) }
  tab.key_up(key)
}

test "holding P for a moment pauses, and doesn't play again" {
  set_time_limit(16m)
  tab = open_world()
  hold(tab, "p", 1)
  expect tab.is_visible("Play")
}

test "holding any shortcut does the same as tapping it" {
  set_time_limit(16m)
  (held, tapped) = (open_world(), open_world())
  for tab in [held, tapped] {
    tab.reload()
    tab.set_gpu_drawing(false)
  }

  wait(500ms)
  for command in controls.commands {
    hold(held, command.keys, 9)
    tapped.press(command.keys)
    expect held.screen() == tapped.screen()
  }
}

test "jobs can be started from the keyboard, until the tree is full" {
  set_time_limit(16m)
  tab = open_world()
  tab.press_in("Shuffle", "enter")
  for _ in 0..3 { tab.press_in("Run Shuffle on rack C", "enter") }
  expect not tab.is_visible(tree_is_full)
  tab.press_in("Run Shuffle on rack C", "enter")
  expect tab.is_visible(tree_is_full)
}

test "Tab brings out a marker, whose tip is shown and announced, and a click doesn't" {
  set_time_limit(16m)
  tab = open_world()
  point(tab, vec2(1040, 170))
  expect tip_of(tab)[0] == "Rack G"
  tab.press("tab")
  expect tab.is_focused(css(".marker")) and tip_of(tab)[0] == "Rack A"
  expect announced(tab)
    == "Rack A. {tip_of(tab)[1]} Press Enter to run Backup here, or E to start an elephant."

  // An arrow that's held goes on stepping.
  hold(tab, "right", 2)
  expect tip_of(tab)[0] == "Rack D" and announced(tab).starts_with("Rack D.")
  (ring, house) = (tab.bounding_box(css(".marker")), Stage {}.house(3))
  expect (ring.x + ring.width / 2.0 - F64(house.x)).abs() < 1.0
  expect (ring.y + ring.height / 2.0 - F64(house.y)).abs() < 1.0
  look(tab)
  dot = house + shading.direction(twin_after(4).time() * 0.5) * 48
  expect brightness(color(tab, dot)) > 600

  // A screen reader isn't interrupted as the figures change.
  press_times(tab, "down", 3)
  (told, figures) = (announced(tab), tip_of(tab)[1])
  wait(2s)
  expect told.contains("packets so far") and announced(tab) == told and tip_of(tab)[1] != figures

  point(tab, vec2(1040, 170))
  expect tip_of(tab)[0] == "Rack G"
  click(tab, vec2(60, 450))
  expect tip_of(tab).is_empty() and not tab.is_focused(css(".marker"))
}

test "a marker that had the focus when the GPU was lost isn't left behind without it" {
  set_time_limit(16m)
  tab = open_world()
  press_keys(tab, ["tab", "right", "e"])
  tab.lose_gpu()
  wait(9s)
  expect tip_of(tab).is_empty()
  tab.focus(css(".marker"))
  expect announced(tab).starts_with("Rack B.")
    and announced(tab).ends_with("E to start an elephant.")
}

test "by the keyboard alone, during a pause, one bough is snipped and mended" {
  set_time_limit(16m)
  tab = open_world()
  tab.press("p")
  press_keys(tab, ["tab", "down", "down", "right", "right"])
  whole = tip_of(tab)
  expect whole[0] == "The violet bough to A and B" and whole[2] == "Press Enter to snip it."
  expect whole[1].starts_with("Carrying 12 of 12 packets")

  // Enter doesn't repeat while it's held.
  hold(tab, "enter", 1)
  expect tip_of(tab)[1..] == ["Snipped. It grows back in 40 beats.", "Press Enter to mend it now."]
  expect announced(tab).contains("It grows back in 40 beats.")
  snipped = List.filled_by(44, _ => {
    tab.press("right")
    tip_of(tab)
  })

  expect snipped.filter(tip => tip[1].starts_with("Snipped")).map(tip => tip[0]) == [whole[0]]
  tab.press("enter")
  expect tip_of(tab) == whole
}

test "by the keyboard alone, an elephant is canceled, sent, read, and followed to its rack" {
  set_time_limit(16m)
  tab = open_world()
  tab.press("b")
  tab.type("Speed", "Fast")
  wait(25s)
  tab.focus(css(".marker"))
  story = story_of(tab)
  press_keys(tab, ["right", "e"])
  expect announced(tab).ends_with("choose where the elephant goes, or Escape to cancel.")
  press_times(tab, "right", 5)
  expect tip_of(tab) == [
    "Rack G",
    "Sending 0 transfers and receiving 0.",
    "Press Enter to send the elephant here from B, or Escape to cancel.",
  ]

  tab.press("escape")
  wait(1s)
  expect story_of(tab) == story
  expect announced(tab)
    == "Rack G. Sending 0 transfers and receiving 0. Press Enter to run Backup here, or E to start an elephant."

  press_times(tab, "left", 5)
  tab.press("e")
  press_times(tab, "right", 5)
  tab.press("enter")
  expect tab.is_visible("A huge transfer set out from B to G.")
  expect announced(tab).starts_with("A huge transfer set out from B to G. Rack G.")
  wait(4s)
  expect tip_of(tab)[1] == "Sending 0 transfers and receiving 1."
  expect column(tab, "Racks") == ["B → G"]

  press_times(tab, "down", 3)
  expect tip_of(tab)[0].contains("B → G") and tip_of(tab)[1].contains("It could use 12 a beat")
  wait(12s)
  expect tip_of(tab)[0] == "Rack G" and announced(tab).starts_with("Rack G.")
  expect latest_line(tab).ends_with("reached G with 600 of 600 packets.")
}

test "a full tree refuses an elephant that's sent by the keys, and the help lists them" {
  set_time_limit(16m)
  tab = open_world()
  press_keys(tab, ["p", "tab"])
  for _ in 0..13 {
    expect not tab.is_visible(tree_is_full)
    press_keys(tab, ["e", "right", "enter"])
  }

  expect tab.is_visible(tree_is_full)
  tab.press_in("How it works", "enter")
  expect tab.has_text(css("dialog"), "Tab to the tree")
  for command in keys.commands { expect tab.has_text(css("dialog"), command.label) }
}

test "by the keyboard alone, with the owl asleep, an elephant is carried and each sign is told" {
  set_time_limit(16m)
  tab = open_paused()
  tab.press("o")
  mark(tab, "Kibo")
  tab.press("enter")
  expect (middle_of(tab.bounding_box(css(".marker"))) - Stage {}.trunk(2)).length() < 1
  expect announced(tab).starts_with("Here now on violet.")
  tab.press("left")
  expect announced(tab)
    == "No room on azure. The azure bough to E and F can carry 12 a beat. Tembo wants 12, and Kibo would add 12. Try another trunk, or press Escape to put Kibo back."
  press_keys(tab, ["left", "enter"])
  wait(1s)
  expect announced(tab).starts_with("You moved Kibo from violet to jade. Kibo, A → F by jade.")

  for way_out in ["escape", "tab"] {
    press_keys(tab, ["enter", "left"])
    expect tab.texts(css(".sign.aimed")) == ["Has room"]
    tab.press(way_out)
    expect signs_of(tab) == [] and column(tab, "Trunk")[0] == "jade"
  }
}

test "once a carried elephant has arrived, E or an arrow lets go of it, as Enter would" {
  set_time_limit(16m)
  (presses, line) = each(
    ("e right enter", "A huge transfer set out from D to E."),
    ("right enter", "Backup started on rack E."),
  )
  tab = open_paused()
  mark(tab, "Zuri")
  press_keys(tab, ["enter", "p"])
  expect becomes_true(60s, () => not column(tab, "Elephant").has("Zuri"))
  tab.press("p")
  expect tip_of(tab)[0] == "Rack D"
  expect tip_of(tab)[2] == "Your elephant has arrived. Press Enter to let go."
  press_keys(tab, presses.words().list())
  expect latest_line(tab) == line
}
