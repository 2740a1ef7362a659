// The switches, the speed and the help.
import shading { vec2 }
import test_tabs { css, wait }
import ./helpers { color, column, is_table_whole, look, open_world, shows_jam }

with test_tabs

test "the jam lasts while the owl sleeps, and a pause holds the totals still" {
  set_time_limit(16m)
  tab = open_world()
  eye = vec2(650, 43)
  expect color(tab, eye).r > color(tab, eye).b + 60
  tab.click("Owl")
  wait(8s)
  look(tab)
  expect tab.texts(css(".tag.cramped")) == ["Kibo", "Zuri"]
  expect tab.is_visible("The owl is asleep.")
  expect color(tab, eye).r < color(tab, eye).b + 60

  tab.click("Pause")
  paused = column(tab, "Total")
  wait(2s)
  expect column(tab, "Total") == paused

  tab.press("p")
  tab.press("o")
  tab.type("Speed", "Fast")
  wait(2s)
  expect column(tab, "Total") != paused and tab.count(css(".story .move")) == 1
}

test "with no background work, the tree empties" {
  set_time_limit(16m)
  tab = open_world()
  tab.click("Background work")
  tab.type("Speed", "Fast")
  wait(22s)
  expect tab.is_visible("No transfer has passed 40 packets.")

  // That message shows whole, without scrolling.
  tab.resize(1150, 650)
  (panel, message) = (tab.bounding_box(css(".ledger")), tab.bounding_box(css(".ledger strong")))
  expect is_table_whole(tab) and message.y + message.height <= panel.y + panel.height
}

test "the help gives the rules' numbers and the keys, which snip and mend" {
  set_time_limit(16m)
  tab = open_world()
  tab.click("How it works")
  expect tab.has_text(css("dialog"), "up to 12 packets a beat")
    and tab.has_text(css("dialog"), "more than 40 packets")
  expect tab.has_text(css("dialog"), "Snip the busiest cable")
  tab.click("Back to the tree")

  tab.press("s")
  look(tab)
  expect not shows_jam(tab)
  tab.click("Owl")
  wait(10s)
  expect column(tab, "Gets")[..2] == ["0", "0"]
  tab.press("m")
  wait(8s)
  expect not column(tab, "Gets").has("0")
}

test "the subtitle and the help invite a student to be the owl, and the help explains the red" {
  set_time_limit(16m)
  tab = open_world()
  expect tab.has_text(css("hgroup p"), "Be the owl! Drag an elephant to a trunk")
  tab.click("How it works")
  for words in ["Drag an elephant", "Enter picks up", "red even when every elephant has room"] {
    expect tab.has_text(css("dialog"), words)
  }
}
