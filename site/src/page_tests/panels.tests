// What the table and the chart's panel say, and that the table's words fit.
import test_tabs { BrowserTab, becomes_true, css, wait }
import ../names
import ./helpers {
  color, column, drag_to, is_clear_of, is_table_whole, latest_line, look, open_paused, open_world,
  paused_with_twelve_elephants, press_keys, press_times, tip_of, twin_after,
}

with test_tabs

fn is_table_clear_of(tab: BrowserTab, others: Str) -> Bool {
  is_clear_of(tab.bounding_box(css(".ledger")), tab.bounding_boxes(css(others)))
}

fn owl_line(tab: BrowserTab) -> Text { tab.texts(css(".owl-status")).join("") }

// How bright the sky is between the owl and Zuri, where the beam falls after two beats.
fn beam_light(tab: BrowserTab) -> Int {
  look(tab)
  owl = twin_after(8).owl
  color(tab, owl.at.mix(owl.focus, 0.4)).g
}

fn paused_after_two_beats() -> BrowserTab {
  tab = open_world()
  wait(1500ms)
  tab.press("p")
  expect owl_line(tab) == "The owl has its eye on Zuri."
  tab
}

// This plays on from there, and the next beats come after 0.2, 1.0 and 1.8 seconds.
fn expect_zuri_moved_on_third_beat(tab: BrowserTab) {
  tab.press("p")
  wait(1500ms)
  expect column(tab, "Trunk")[1] == "violet"
  wait(500ms)
  expect column(tab, "Trunk")[1] == "azure"
}

// This is README's example.
test "the notebook shows two cramped elephants, and then tells of the move" {
  set_time_limit(16m)
  tab = open_world()
  expect column(tab, "Elephant") == ["Kibo", "Zuri", "Amara", "Tembo"]
  expect column(tab, "Racks") == ["A → F", "B → D", "H → C", "E → G"]
  expect column(tab, "Trunk") == ["violet", "violet", "jade", "azure"]
  expect column(tab, "Wants") == ["12", "12", "12", "12"]
  expect tab.texts(css(".tag.cramped")) == ["Kibo", "Zuri"]

  // The rates are 5.5, 5.75, 11.5 and 11.625.
  expect column(tab, "Gets") == ["6", "6", "12", "12"]
  expect tab.is_visible("Elephants get 34 of the 48 they want each beat")
  expect tab.count(css(".chart line")) == 0

  // Each tag is just over its elephant.
  tag = tab.bounding_box(css(".tag", text: "Kibo"))
  expect (tag.x + tag.width / 2.0 - 333.0).abs() < 15.0 and 370.0 < tag.y < 405.0

  wait(1s)
  expect tab.is_visible("The owl has its eye on Zuri.")
  wait(3s)
  expect tab.texts(css(".story .move"))
    == ["The owl moved Zuri from violet to azure, which has room for 12 a beat."]
  expect tab.count(css(".tag.cramped")) == 0 and tab.count(css(".chart line")) == 1
  expect owl_line(tab) == "Every elephant has room."
}

test "during a pause, the figures over the chart follow each snip and mend, and its past stays" {
  set_time_limit(16m)
  tab = open_paused()
  past = tab.attribute(css("polygon.wanted"), "points")
  expect tab.is_visible("Elephants get 34 of the 48 they want each beat")
  press_keys(tab, ["tab", "down", "enter", "right", "enter"])
  expect tab.is_visible("Elephants get 34 of the 36 they want each beat")
  press_keys(tab, ["right", "enter", "right", "enter"])
  expect tab.is_visible("Elephants get 24 of the 24 they want each beat")
  expect tab.attribute(css("polygon.wanted"), "points") == past
  tab.press("m")
  expect tab.is_visible("Elephants get 34 of the 48 they want each beat")
}

test "during a pause, a drop that gives Zuri room takes the owl's eye and beam off it" {
  set_time_limit(16m)
  tab = paused_after_two_beats()
  lit = beam_light(tab)
  drag_to(tab, "Kibo", 3)
  expect owl_line(tab) == "Every elephant has room." and beam_light(tab) < lit - 20
}

test "during a pause, the owl's eye and beam follow a snip and a mend, and its count goes on" {
  set_time_limit(16m)
  tab = paused_after_two_beats()
  lit = beam_light(tab)
  press_keys(tab, ["tab", "down", "enter", "right", "enter"])
  expect owl_line(tab) == "Kibo is cut off." and beam_light(tab) < lit - 20
  tab.press("m")
  expect owl_line(tab) == "The owl has its eye on Zuri." and beam_light(tab) > lit - 8
  expect_zuri_moved_on_third_beat(tab)
}

test "the owl's line names the oldest elephant that's cut off, and the youngest that's stuck" {
  set_time_limit(16m)
  tab = open_paused()
  press_keys(tab, ["tab", "down"])
  press_times(tab, "right", 8)
  press_keys(tab, ["enter", "right", "enter"])
  expect tip_of(tab)[0] == "Rack E's twig to the right fork"
  expect owl_line(tab) == "The owl is looking round."

  press_times(tab, "left", 8)
  press_keys(tab, ["enter", "left", "enter"])
  expect owl_line(tab) == "Kibo is cut off."

  tab.press("m")
  press_times(tab, "right", 15)
  for _ in 0..16 { press_keys(tab, ["right", "enter"]) }
  expect tab.count(css(".tag.cramped")) == 4 and owl_line(tab) == "No trunk has room for Tembo."
}

test "an owl that's sent to sleep and woken within a pause keeps its count" {
  set_time_limit(16m)
  tab = paused_after_two_beats()
  tab.press("o")
  expect owl_line(tab) == "The owl is asleep."
  tab.press("o")
  expect owl_line(tab) == "The owl has its eye on Zuri."
  expect_zuri_moved_on_third_beat(tab)
}

test "the owl's move and the student's in the same beat each have their own mark on the chart" {
  set_time_limit(16m)
  tab = open_world()
  tab.press("b")
  expect becomes_true(5s, () => latest_line(tab).starts_with("The owl moved Zuri"))
  tab.press("p")
  drag_to(tab, "Amara", 3)
  (owls, yours) = (css(".chart line:not(.yours)"), css(".chart line.yours"))
  expect tab.count(owls) == 1 and tab.count(yours) == 1
  expect tab.attribute(owls, "x1") == tab.attribute(yours, "x1")
  expect tab.attribute(owls, "y1") == "0" and tab.attribute(yours, "y1") == "20"
}

test "the narrowest table shows its headings, each elephant's racks and a total of four digits" {
  set_time_limit(16m)
  tab = open_paused()
  for (width, height) in [(1180, 820), (1150, 650)] {
    tab.resize(width, height)
    wait(250ms)
    expect tab.texts(css("th")) == ["Elephant", "Racks", "Trunk", "Total", "Wants", "Gets"]
    expect column(tab, "Racks") == ["A → F", "B → D", "H → C", "E → G"]
    expect is_table_whole(tab)
  }

  tab.press("p")
  wait(54s)
  expect column(tab, "Elephant").last() == "Amara" and column(tab, "Total").last()?.size == 4
  expect is_table_whole(tab) and is_table_clear_of(tab, ".job")
}

test "twelve rows show whole beside a scroll bar, and the last can be scrolled to" {
  set_time_limit(16m)
  tab = paused_with_twelve_elephants()
  for width in [1150, 1366, 1920] {
    tab.resize(width, 768)
    wait(250ms)
    expect is_table_whole(tab)

    // The tests' browser draws no scroll bar, so this looks for the room that's kept for one.
    (panel, grid) = (tab.bounding_box(css(".ledger")), tab.bounding_box(css(".ledger table")))
    expect grid.x + grid.width + 15.0 <= panel.x + panel.width

    tab.scroll_by(css(".ledger > div"), 0.0, 1000.0)
    wait(500ms)
    last = tab.bounding_box(css("tr[aria-rowindex='13']"))
    expect panel.y < last.y and last.y + last.height <= panel.y + panel.height
    expect is_table_whole(tab)
    tab.scroll_by(css(".ledger > div"), 0.0, -1000.0)
  }
}

test "whoever is on the tree, in any window with a table, no panel cuts off or covers anything" {
  set_time_limit(16m)
  tab = open_world()
  tab.type("Speed", "Fast")
  tab.press_in("Training", "enter")
  var unseen = copy names.for_elephants, second = 0
  while not unseen.is_empty() {
    expect second < 90
    tab.press_in("Run Training on rack {names.of_rack(second % 8)}", "enter")
    tab.resize([1150, 1180, 1240, 1366, 1920][second % 5], [520, 650, 1024][second % 3])
    wait(1s)
    second += 1

    // The newest rows are at the bottom, and only those near the view are drawn.
    tab.scroll_by(css(".ledger > div"), 0.0, 1000.0)
    expect is_table_whole(tab) and not tab.overflows_horizontally(css(".panel, .panel p"))
    expect is_table_clear_of(tab, ".chart, .story, .tip, .job, .controls")
    drawn = column(tab, "Elephant")
    unseen.retain(name => not drawn.has(name))
  }
}
