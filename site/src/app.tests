import shading { Vec2, vec2 }
import test_tabs { BrowserTab, becomes_true, css, open_tab, wait }
import ./names
import ./page_tests/helpers {
  announced, click, color, drag_to, heard, heights, is_jade, is_table_whole, lift, look, mark,
  middle_of, open_paused, open_world, point, refusal, shows_jam, signs_of, tip_of, totals,
  trunks_of, twin_after, warnings, widths,
}
import ./scene/stage { Stage }
import ./tree

with test_tabs

test "a browser without WebGPU is told so" {
  expect open_tab("/").is_visible("This page needs a browser that has WebGPU.")
}

test "the notebook shows two cramped elephants, and then tells of the move" {
  set_time_limit(16m)
  tab = open_world()
  expect tab.texts(css("tbody td:nth-child(-n+3)")) == [
    "Kibo", "A → F", "violet", "Zuri", "B → D", "violet", "Amara", "H → C", "jade", "Tembo",
    "E → G", "azure",
  ]
  expect tab.texts(css("tbody td:nth-child(5)")) == ["12", "12", "12", "12"]
  expect tab.texts(css(".tag.cramped")) == ["Kibo", "Zuri"]

  // The rates are 5.5, 5.75, 11.5 and 11.625.
  expect tab.texts(css("tbody td:nth-child(6)")) == ["6", "6", "12", "12"]
  expect tab.is_visible("Elephants get 34 of the 48 they want each beat")
  expect tab.count(css(".chart line")) == 0

  // Each tag is just over its elephant.
  tag = tab.bounding_box(css(".tag", text: "Kibo"))
  expect (tag.x + tag.width / 2.0 - 333.0).abs() < 15.0 and 370.0 < tag.y < 405.0

  wait(1s)
  expect tab.is_visible("The owl has its eye on Zuri.")
  wait(3s)
  expect tab.texts(css(".story .move"))
    == ["The owl moved Zuri from violet to azure, which has room for 12 a beat."]
  expect tab.count(css(".tag.cramped")) == 0 and tab.count(css(".chart line")) == 1
}

test "the jam lasts while the owl sleeps, and a pause holds the totals still" {
  set_time_limit(16m)
  tab = open_world()
  eye = vec2(650, 43)
  expect color(tab, eye).r > color(tab, eye).b + 60
  tab.click("Owl")
  wait(8s)
  look(tab)
  expect tab.texts(css(".tag.cramped")) == ["Kibo", "Zuri"]
  expect tab.is_visible("The owl is asleep.")
  expect color(tab, eye).r < color(tab, eye).b + 60

  tab.click("Pause")
  paused = totals(tab)
  wait(2s)
  expect totals(tab) == paused

  tab.press("p")
  tab.press("o")
  tab.type("Speed", "Fast")
  wait(2s)
  expect totals(tab) != paused and tab.count(css(".story .move")) == 1
}

test "with no background work, the tree empties" {
  set_time_limit(16m)
  tab = open_world()
  tab.click("Background work")
  tab.type("Speed", "Fast")
  wait(22s)
  expect tab.is_visible("No transfer has passed 40 packets.")

  // That message shows whole, without scrolling.
  tab.resize(1150, 650)
  (panel, message) = (tab.bounding_box(css(".ledger")), tab.bounding_box(css(".ledger strong")))
  expect is_table_whole(tab) and message.y + message.height <= panel.y + panel.height
}

test "the world carries on where it was after the GPU is lost" {
  set_time_limit(16m)
  tab = open_world()
  before = totals(tab)
  tab.click("Pause")
  tab.lose_gpu()
  wait(9s)
  look(tab)
  expect totals(tab) == before and is_jade(color(tab, vec2(367, 560)))
}

test "the help gives the rules' numbers and the keys, which snip and mend" {
  set_time_limit(16m)
  tab = open_world()
  tab.click("How it works")
  expect tab.has_text(css("dialog"), "up to 12 packets a beat")
    and tab.has_text(css("dialog"), "more than 40 packets")
  expect tab.has_text(css("dialog"), "Snip the busiest cable")
  tab.click("Back to the tree")

  tab.press("s")
  look(tab)
  expect not shows_jam(tab)
  tab.click("Owl")
  wait(10s)
  expect tab.texts(css("tbody td:nth-child(6)"))[..2] == ["0", "0"]
  tab.press("m")
  wait(8s)
  expect not tab.texts(css("tbody td:nth-child(6)")).has("0")
}

test "on a phone the controls fit, and a finger can drag a job to a rack" {
  set_time_limit(16m)
  tab = open_world()
  tab.resize(390, 800)
  wait(500ms)
  racks = tab.bounding_boxes(css(".rack"))
  for box in tab.bounding_boxes(css("h1, .controls, .job, .chart, .story")) {
    expect box.x >= 0.0 and box.x + box.width <= 390.0 and box.y + box.height <= 800.0
    expect not racks.any(rack => rack.overlaps(box))
  }

  card = tab.bounding_box("Shuffle")
  tab.finger_down("Shuffle", 20.0, 20.0)
  tab.finger_move("Shuffle", racks[1].x + 8.0 - card.x, racks[1].y + 30.0 - card.y)
  tab.finger_up()
  expect tab.is_visible("Shuffle started on rack B.")
}

test "in a window that's half of a laptop's screen, the controls don't cover the racks" {
  set_time_limit(16m)
  tab = open_world()
  tab.resize(683, 650)
  wait(500ms)
  controls = tab.bounding_box(css(".controls"))
  expect not tab.bounding_boxes(css(".rack")).any(letter => letter.overlaps(controls))
}

test "in any window, all that can be pressed is in view and clear of the racks" {
  set_time_limit(16m)
  tab = open_world()
  tab.click("Pause")
  var spoiled = List<(Int, Int)>()
  for width in widths {
    for height in heights {
      tab.resize(width, height)
      wait(250ms)
      letters = tab.bounding_boxes(css(".rack"))
      fits = tab.bounding_boxes(css(".controls, .job, .chart, .ledger")).all(box => {
        is_in_view = box.x >= 0.0
          and box.x + box.width <= F64(width)
          and box.y >= 0.0
          and box.y + box.height <= F64(height)
        is_in_view and not letters.any(letter => letter.overlaps(box))
      })

      if not fits { spoiled.push((width, height)) }
    }
  }

  expect spoiled == []
}

test "on a phone the help opens at its top" {
  set_time_limit(16m)
  tab = open_world()
  (width, height) = each((390, 660), (844, 390))
  tab.resize(width, height)
  tab.click("How it works")
  expect tab.bounding_box(css("dialog h2")).y > tab.bounding_box(css("dialog")).y
}

test "with twelve elephants, each tag is clear and picks up its own, and the signs can be read" {
  set_time_limit(16m)
  tab = open_world()
  for button in ["Training", "Run Training on rack A", "Run Training on rack D"] {
    tab.press_in(button, "enter")
  }

  expect becomes_true(30s, () => tab.count(css(".tag")) == 12)
  tab.press("p")
  for (width, height) in [(1366, 768), (390, 800)] {
    tab.resize(width, height)
    wait(2s)
    tags = tab.bounding_boxes(css(".tag"))
    for k, tag in tags { expect not tags[..k].any(other => other.overlaps(tag)) }
    for k, name in tab.texts(css(".tag")) {
      tag = middle_of(tab.bounding_box(css(".tag", text: name)))
      tab.finger_down(css("canvas"), F64(tag.x), F64(tag.y))
      tab.finger_move(css("canvas"), F64(tag.x), F64(tag.y) + 20.0)
      signs = tab.bounding_boxes(css(".sign"))
      tab.finger_move(css("canvas"), signs[k % 4].x + 9.0, signs[k % 4].y + 9.0)
      expect tip_of(tab)[2].contains(name) and signs.size == 4
      others = tab.bounding_boxes(css(".sign, .tag, .panel"))
      for sign in signs {
        expect sign.width > 50.0 and others.count(other => other.overlaps(sign)) == 1
      }

      tab.cancel_touch()
    }
  }
}

test "the subtitle and the help invite a student to be the owl, and the help explains the red" {
  set_time_limit(16m)
  tab = open_world()
  expect tab.has_text(css("hgroup p"), "Be the owl! Drag an elephant to a trunk")
  tab.click("How it works")
  for words in ["Drag an elephant", "Enter picks up", "red even when every elephant has room"] {
    expect tab.has_text(css("dialog"), words)
  }
}

fn latest_line(tab: BrowserTab) -> Text { tab.texts(css(".story li:last-child")).join("") }

test "the Undo button takes back a drag once, and each line that it writes is shown and told" {
  set_time_limit(16m)
  tab = open_paused()
  drag_to(tab, "Amara", 3)
  expect trunks_of(tab)[2] == "amber"
  for line in ["You moved Amara back from amber to jade.", "There's no move to undo."] {
    tab.click("Undo")
    wait(250ms)
    expect trunks_of(tab) == ["violet", "violet", "jade", "azure"]
    expect latest_line(tab) == line and announced(tab) == line
  }

  before = heard(tab)
  tab.click("Undo")
  expect heard(tab) != before and announced(tab) == before.1
}

test "with the owl asleep, a move and a later undo are two of the student's marks on the chart" {
  set_time_limit(16m)
  tab = open_paused()
  tab.press("o")
  drag_to(tab, "Amara", 3)
  tab.click("Play")
  wait(6s)
  expect tab.count(css(".chart line.yours")) == 1
  tab.click("Undo")
  expect trunks_of(tab)[2] == "jade" and tab.count(css(".chart line.yours")) == 2
}

test "U does nothing during a drag, and afterward its line isn't hidden by the pointer's tip" {
  set_time_limit(16m)
  tab = open_paused()
  drag_to(tab, "Tembo", 3)
  story = tab.texts(css(".story li"))
  lift(tab, "Kibo", vec2(1200, 420))
  tab.press("u")
  expect tab.texts(css(".story li")) == story and announced(tab) == ""
  expect signs_of(tab).size == 4 and trunks_of(tab)[3] == "amber"
  point(tab, Stage {}.trunk(3))
  tab.pointer_up()
  expect latest_line(tab).starts_with("Kibo stays on violet.")

  point(tab, Stage {}.house(6))
  expect tip_of(tab)[0] == "Rack G"
  tab.press("u")
  expect trunks_of(tab) == ["violet", "violet", "jade", "azure"]
  expect latest_line(tab) == "You moved Tembo back from amber to azure."
}

test "by the keyboard alone, a move is undone and told, and the marker stays on its elephant" {
  set_time_limit(16m)
  tab = open_paused()
  mark(tab, "Amara")
  for key in ["enter", "left", "enter"] { tab.press(key) }
  expect trunks_of(tab)[2] == "amber"
  tab.press("u")
  wait(1s)
  expect trunks_of(tab)[2] == "jade" and tip_of(tab)[0] == "Amara, H → C by jade"
  expect tab.is_focused(css(".marker"))
  expect announced(tab) == "You moved Amara back from amber to jade."
}

test "while the keys carry an elephant, a click or a tap on Undo does nothing, as U does" {
  set_time_limit(16m)
  tab = open_world(has_touch_screen: true)
  tab.press("p")
  mark(tab, "Amara")
  for key in ["enter", "left", "enter", "enter"] { tab.press(key) }
  before = (latest_line(tab), announced(tab))
  tab.press("u")
  tab.click("Undo")
  tab.tap("Undo")
  expect (latest_line(tab), announced(tab)) == before
  expect signs_of(tab).size == 4 and trunks_of(tab)[2] == "amber"

  tab.press("escape")
  tab.tap("Undo")
  wait(250ms)
  expect announced(tab) == "You moved Amara back from amber to jade."
}

test "on a laptop or a phone, each control is in view and covers nothing, and the help lists U" {
  set_time_limit(16m)
  tab = open_world(has_touch_screen: each(false, true))
  for (width, height) in [(1366, 768), (390, 800), (360, 760), (320, 568), (568, 320)] {
    tab.resize(width, height)
    wait(250ms)
    boxes = tab.bounding_boxes(css("h1, .controls > *, .job, .rack"))
    expect boxes.size == 1 + 6 + 4 + 8
    for k, box in boxes {
      expect box.x >= 0.0 and box.x + box.width <= F64(width)
      expect box.y >= 0.0 and box.y + box.height <= F64(height)
      expect not boxes[..k].any(other => other.overlaps(box))
    }

    (pause, undo) = (tab.bounding_box("Pause"), tab.bounding_box("Undo"))
    expect undo.y == pause.y and (undo.x - pause.x - pause.width).abs() < 5.0
  }

  tab.click("How it works")
  expect tab.texts(css("dialog dl"))[0].contains("Undo your latest move U ")
}

fn covers(tab: BrowserTab, selector: Str, others: Str) -> Bool {
  box = tab.bounding_box(css(selector))
  tab.bounding_boxes(css(others)).any(other => other.overlaps(box))
}

test "the narrowest table shows its headings, each elephant's racks and a total of four digits" {
  set_time_limit(16m)
  tab = open_paused()
  for (width, height) in [(1180, 820), (1150, 650)] {
    tab.resize(width, height)
    wait(250ms)
    expect tab.texts(css("th")) == ["Elephant", "Racks", "Trunk", "Total", "Wants", "Gets"]
    expect tab.texts(css("tbody td:nth-child(2)")) == ["A → F", "B → D", "H → C", "E → G"]
    expect is_table_whole(tab)
  }

  tab.press("p")
  wait(54s)
  expect tab.texts(css("tbody td:first-child")).last() == "Amara" and totals(tab).last()?.size == 4
  expect is_table_whole(tab) and not covers(tab, ".ledger", ".job")
}

test "twelve rows show whole beside a scroll bar, and the last can be scrolled to" {
  set_time_limit(16m)
  tab = open_world()
  for button in ["Training", "Run Training on rack A", "Run Training on rack D"] {
    tab.press_in(button, "enter")
  }

  expect becomes_true(30s, () => tab.count(css(".tag")) == 12)
  tab.press("p")
  for width in [1150, 1366, 1920] {
    tab.resize(width, 768)
    wait(250ms)
    expect is_table_whole(tab)

    // The tests' browser draws no scroll bar, so this looks for the room that's kept for one.
    (panel, grid) = (tab.bounding_box(css(".ledger")), tab.bounding_box(css(".ledger table")))
    expect grid.x + grid.width + 15.0 <= panel.x + panel.width

    tab.scroll_by(css(".ledger > div"), 0.0, 1000.0)
    wait(500ms)
    last = tab.bounding_box(css("tr[aria-rowindex='13']"))
    expect panel.y < last.y and last.y + last.height <= panel.y + panel.height
    expect is_table_whole(tab)
    tab.scroll_by(css(".ledger > div"), 0.0, -1000.0)
  }
}

test "whoever is on the tree, in any window with a table, no panel cuts off or covers anything" {
  set_time_limit(16m)
  tab = open_world()
  tab.type("Speed", "Fast")
  tab.press_in("Training", "enter")
  var unseen = copy names.for_elephants, second = 0
  while not unseen.is_empty() {
    expect second < 90
    tab.press_in("Run Training on rack {names.of_rack(second % 8)}", "enter")
    tab.resize([1150, 1180, 1240, 1366, 1920][second % 5], [520, 650, 1024][second % 3])
    wait(1s)
    second += 1

    // The newest rows are at the bottom, and only those near the view are drawn.
    tab.scroll_by(css(".ledger > div"), 0.0, 1000.0)
    expect is_table_whole(tab) and not tab.overflows_horizontally(css(".panel, .panel p"))
    expect not covers(tab, ".ledger", ".chart, .story, .tip, .job, .controls")
    drawn = tab.texts(css("tbody td:first-child"))
    unseen.retain(name => not drawn.has(name))
  }
}

fn owl_line(tab: BrowserTab) -> Text { tab.texts(css(".owl-status")).join("") }

// How bright the sky is between the owl and Zuri, where the beam falls after two beats.
fn beam_light(tab: BrowserTab) -> Int {
  look(tab)
  owl = twin_after(8).owl
  color(tab, owl.at.mix(owl.quarry, 0.4)).g
}

fn paused_after_two_beats() -> BrowserTab {
  tab = open_world()
  wait(1500ms)
  tab.press("p")
  expect owl_line(tab) == "The owl has its eye on Zuri."
  tab
}

test "during a pause, a drop that gives Zuri room takes the owl's eye and beam off it" {
  set_time_limit(16m)
  tab = paused_after_two_beats()
  lit = beam_light(tab)
  drag_to(tab, "Kibo", 3)
  expect owl_line(tab) == "Every elephant has room." and beam_light(tab) < lit - 20
}

test "during a pause, the owl's eye and beam follow a snip and a mend, and its count goes on" {
  set_time_limit(16m)
  tab = paused_after_two_beats()
  lit = beam_light(tab)
  for key in ["tab", "down", "enter", "right", "enter"] { tab.press(key) }
  expect owl_line(tab) == "Kibo is cut off." and beam_light(tab) < lit - 20
  tab.press("m")
  expect owl_line(tab) == "The owl has its eye on Zuri." and beam_light(tab) > lit - 8

  // The next beats come after 0.2, 1.0 and 1.8 seconds.
  tab.press("p")
  wait(1500ms)
  expect trunks_of(tab)[1] == "violet"
  wait(500ms)
  expect trunks_of(tab)[1] == "azure"
}

test "during a pause, the figures over the chart follow each snip and mend, and its past stays" {
  set_time_limit(16m)
  tab = open_paused()
  past = tab.attribute(css("polygon.wanted"), "points")
  expect tab.is_visible("Elephants get 34 of the 48 they want each beat")
  for key in ["tab", "down", "enter", "right", "enter"] { tab.press(key) }
  expect tab.is_visible("Elephants get 34 of the 36 they want each beat")
  for key in ["right", "enter", "right", "enter"] { tab.press(key) }
  expect tab.is_visible("Elephants get 24 of the 24 they want each beat")
  expect tab.attribute(css("polygon.wanted"), "points") == past
  tab.press("m")
  expect tab.is_visible("Elephants get 34 of the 48 they want each beat")
}

fn house_in(window: Vec2, rack: tree.Rack) -> Vec2 {
  stage = Stage.fitting(window)
  stage.house(rack) / stage.pixels(1)
}

// The opening has room for three Training jobs.
fn open_full(has_touch_screen: Bool = false) -> BrowserTab {
  tab = open_world(has_touch_screen: has_touch_screen)
  tab.press("p")
  tab.press_in("Training", "enter")
  for rack in ["A", "B", "C"] { tab.press_in("Run Training on rack {rack}", "enter") }
  expect warnings(tab) == 0
  tab
}

test "on a phone, five refused jobs give one warning, and the job cards still take a tap" {
  set_time_limit(16m)
  tab = open_world(has_touch_screen: true)
  tab.resize(390, 800)
  tab.tap("Pause")
  wait(250ms)
  tab.tap("Training")
  for rack in 0..8 {
    house = house_in(vec2(390, 800), rack)
    tab.finger_down(css("canvas"), F64(house.x), F64(house.y))
    tab.finger_up()
    expect warnings(tab) == Int(rack >= 3)
  }

  expect tab.texts(css(".story li"))
    == ["A", "B", "C"].map(rack => "Training started on rack {rack}.")
  tab.tap("Search")
  expect tab.attribute("Search", "aria-pressed") == "true" and warnings(tab) == 1
}

test "a rack that's clicked 24 times has one warning, until five seconds after the last click" {
  set_time_limit(16m)
  tab = open_full()
  tab.resize(1366, 768)
  house = house_in(vec2(1366, 768), 7)
  for _ in 0..24 {
    wait(333ms)
    point(tab, house)
    expect tip_of(tab)[0] == "Rack H"
    click(tab, house)
    expect warnings(tab) == 1
  }

  wait(4900ms)
  expect warnings(tab) == 1
  wait(200ms)
  expect warnings(tab) == 0
}

// Asks for more work in one of the five ways that there are.
fn ask_for_work(tab: BrowserTab, way: Int, window: Vec2) {
  match way {
    0 => click(tab, house_in(window, 0))
    1 | 2 => {
      if way == 1 { tab.hover("Shuffle") } else { point(tab, house_in(window, 2)) }
      tab.pointer_down()
      point(tab, house_in(window, 5))
      tab.pointer_up()
    }
    3 => tab.press_in(css(".rack", text: "H"), "enter")
    else => tab.press_in(css(".marker"), "enter")
  }
}

test "in any window, however work is refused, one warning is told afresh and covers nothing" {
  set_time_limit(16m)
  tab = open_full()
  warning = css("[aria-live] *", text: refusal)
  var told: Text? = none
  for across, width in widths {
    for down, height in heights {
      tab.resize(width, height)
      wait(250ms)
      window = vec2(F32(width), F32(height))
      ask_for_work(tab, (across + down) % 5, window)
      expect warnings(tab) == 1
      box = tab.bounding_box(warning)
      expect box.x >= 0.0 and box.x + box.width <= F64(width) and box.y + box.height <= F64(height)
      others = tab.bounding_boxes(css(".controls, .rack, .job, .panel, .story"))
      expect not others.any(other => other.overlaps(box))

      // The outermost racks hang lowest.
      stage = Stage.fitting(window)
      expect box.y > F64(stage.rack(0).y / stage.pixels(1))

      expect tab.attribute(warning, "data-number") != told
      told = tab.attribute(warning, "data-number")
    }
  }
}
