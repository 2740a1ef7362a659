// The warning that the tree is full.
import shading { Vec2, vec2 }
import test_tabs { BrowserTab, css, wait }
import ../scene/stage { Stage }
import ../tree
import ./helpers {
  click, heights, is_clear_of, is_in_view, open_world, point, story_of, tip_of, tree_is_full,
  warnings, widths,
}

with test_tabs

fn house_in(window: Vec2, rack: tree.Rack) -> Vec2 {
  stage = Stage.fitting(window)
  stage.house(rack) / stage.pixels(1)
}

// The opening has room for three Training jobs.
fn open_full(has_touch_screen: Bool = false) -> BrowserTab {
  tab = open_world(has_touch_screen: has_touch_screen)
  tab.press("p")
  tab.press_in("Training", "enter")
  for rack in ["A", "B", "C"] { tab.press_in("Run Training on rack {rack}", "enter") }
  expect warnings(tab) == 0
  tab
}

// Asks for more work in one of the five ways that there are.
fn ask_for_work(tab: BrowserTab, way: Int, window: Vec2) {
  match way {
    0 => click(tab, house_in(window, 0))
    1 | 2 => {
      if way == 1 { tab.hover("Shuffle") } else { point(tab, house_in(window, 2)) }
      tab.pointer_down()
      point(tab, house_in(window, 5))
      tab.pointer_up()
    }
    3 => tab.press_in(css(".rack", text: "H"), "enter")
    else => tab.press_in(css(".marker"), "enter")
  }
}

test "on a phone, five refused jobs give one warning, and the job cards still take a tap" {
  set_time_limit(16m)
  tab = open_world(has_touch_screen: true)
  tab.resize(390, 800)
  tab.tap("Pause")
  wait(250ms)
  tab.tap("Training")
  for rack in 0..8 {
    house = house_in(vec2(390, 800), rack)
    tab.finger_down(css("canvas"), F64(house.x), F64(house.y))
    tab.finger_up()
    expect warnings(tab) == Int(rack >= 3)
  }

  expect story_of(tab) == ["A", "B", "C"].map(rack => "Training started on rack {rack}.")
  tab.tap("Search")
  expect tab.attribute("Search", "aria-pressed") == "true" and warnings(tab) == 1
}

test "a rack that's clicked 24 times has one warning, until five seconds after the last click" {
  set_time_limit(16m)
  tab = open_full()
  tab.resize(1366, 768)
  house = house_in(vec2(1366, 768), 7)
  for _ in 0..24 {
    wait(333ms)
    point(tab, house)
    expect tip_of(tab)[0] == "Rack H"
    click(tab, house)
    expect warnings(tab) == 1
  }

  wait(4900ms)
  expect warnings(tab) == 1
  wait(200ms)
  expect warnings(tab) == 0
}

test "in any window, however work is refused, one warning is told afresh and covers nothing" {
  set_time_limit(16m)
  tab = open_full()
  warning = css("[aria-live] *", text: tree_is_full)
  var told: Text? = none
  for across, width in widths {
    for down, height in heights {
      tab.resize(width, height)
      wait(250ms)
      window = vec2(F32(width), F32(height))
      ask_for_work(tab, (across + down) % 5, window)
      expect warnings(tab) == 1
      box = tab.bounding_box(warning)
      others = tab.bounding_boxes(css(".controls, .rack, .job, .panel, .story"))
      expect is_in_view(box, width, height) and is_clear_of(box, others)

      // The outermost racks hang lowest.
      stage = Stage.fitting(window)
      expect box.y > F64(stage.rack(0).y / stage.pixels(1))

      expect tab.attribute(warning, "data-number") != told
      told = tab.attribute(warning, "data-number")
    }
  }
}
