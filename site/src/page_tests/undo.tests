// Undo's button and key. Its rules are tested in world.tests and data_center.tests.
import shading { vec2 }
import test_tabs { BrowserTab, css, wait }
import ../scene/stage { Stage }
import ./helpers {
  announced, carry, column, drag_to, heard, latest_line, mark, open_paused, open_world, point,
  press_keys, signs_of, story_of, tip_of,
}

with test_tabs

test "the Undo button takes back a drag once, and each line that it writes is shown and told" {
  set_time_limit(16m)
  tab = open_paused()
  drag_to(tab, "Amara", 3)
  expect column(tab, "Trunk")[2] == "amber"
  for line in ["You moved Amara back from amber to jade.", "There's no move to undo."] {
    tab.click("Undo")
    wait(250ms)
    expect column(tab, "Trunk") == ["violet", "violet", "jade", "azure"]
    expect latest_line(tab) == line and announced(tab) == line
  }

  before = heard(tab)
  tab.click("Undo")
  expect heard(tab) != before and announced(tab) == before.1
}

test "by the keyboard alone, a move is undone and told, and the marker stays on its elephant" {
  set_time_limit(16m)
  tab = open_paused()
  mark(tab, "Amara")
  press_keys(tab, ["enter", "left", "enter"])
  expect column(tab, "Trunk")[2] == "amber"
  tab.press("u")
  wait(1s)
  expect column(tab, "Trunk")[2] == "jade" and tip_of(tab)[0] == "Amara, H → C by jade"
  expect tab.is_focused(css(".marker"))
  expect announced(tab) == "You moved Amara back from amber to jade."
}

test "with the owl asleep, a move and a later undo are two of the student's marks on the chart" {
  set_time_limit(16m)
  tab = open_paused()
  tab.press("o")
  drag_to(tab, "Amara", 3)
  tab.click("Play")
  wait(6s)
  expect tab.count(css(".chart line.yours")) == 1
  tab.click("Undo")
  expect column(tab, "Trunk")[2] == "jade" and tab.count(css(".chart line.yours")) == 2
}

test "U does nothing during a drag, and afterward its line isn't hidden by the pointer's tip" {
  set_time_limit(16m)
  tab = open_paused()
  drag_to(tab, "Tembo", 3)
  story = story_of(tab)
  carry(tab, "Kibo", vec2(1200, 420))
  tab.press("u")
  expect story_of(tab) == story and announced(tab) == ""
  expect signs_of(tab).size == 4 and column(tab, "Trunk")[3] == "amber"
  point(tab, Stage {}.trunk(3))
  tab.pointer_up()
  expect latest_line(tab).starts_with("Kibo stays on violet.")

  point(tab, Stage {}.house(6))
  expect tip_of(tab)[0] == "Rack G"
  tab.press("u")
  expect column(tab, "Trunk") == ["violet", "violet", "jade", "azure"]
  expect latest_line(tab) == "You moved Tembo back from amber to azure."
}

test "while the keys carry an elephant, a click or a tap on Undo does nothing, as U does" {
  set_time_limit(16m)
  tab = open_world(has_touch_screen: true)
  tab.press("p")
  mark(tab, "Amara")
  press_keys(tab, ["enter", "left", "enter", "enter"])
  before = (latest_line(tab), announced(tab))
  tab.press("u")
  tab.click("Undo")
  tab.tap("Undo")
  expect (latest_line(tab), announced(tab)) == before
  expect signs_of(tab).size == 4 and column(tab, "Trunk")[2] == "amber"

  tab.press("escape")
  tab.tap("Undo")
  wait(250ms)
  expect announced(tab) == "You moved Amara back from amber to jade."
}

test "a job's card isn't an elephant, so it brings out no signs, and U works while it's held" {
  set_time_limit(16m)
  tab = open_paused()
  drag_to(tab, "Amara", 3)
  tab.hover("Training")
  tab.pointer_down()
  point(tab, Stage {}.house(2))
  expect signs_of(tab) == []
  tab.press("u")
  told = heard(tab)
  expect column(tab, "Trunk")[2] == "jade" and told.1 == "You moved Amara back from amber to jade."
  expect tab.is_visible(css(".dragged"))

  tab.pointer_up()
  wait(250ms)
  expect latest_line(tab) == "Training started on rack C." and heard(tab) == told
}
