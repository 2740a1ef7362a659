// Where things are on the page, in windows of many sizes.
import test_tabs { css, wait }
import ./helpers {
  heights, is_clear_of, is_in_view, middle_of, open_world, paused_with_twelve_elephants, tip_of,
  widths,
}

with test_tabs

test "in any window, all that can be pressed is in view and clear of the racks" {
  set_time_limit(16m)
  tab = open_world()
  tab.click("Pause")
  var spoiled = List<(Int, Int)>()
  for width in widths {
    for height in heights {
      tab.resize(width, height)
      wait(250ms)
      letters = tab.bounding_boxes(css(".rack"))
      boxes = tab.bounding_boxes(css(".controls, .job, .chart, .ledger"))
      fits = boxes.all(box => is_in_view(box, width, height) and is_clear_of(box, letters))
      if not fits { spoiled.push((width, height)) }
    }
  }

  expect spoiled == []
}

test "on a laptop or a phone, each control is in view and covers nothing, and the help lists U" {
  set_time_limit(16m)
  tab = open_world(has_touch_screen: each(false, true))
  for (width, height) in [(1366, 768), (390, 800), (360, 760), (320, 568), (568, 320)] {
    tab.resize(width, height)
    wait(250ms)
    boxes = tab.bounding_boxes(css("h1, .controls > *, .job, .rack"))
    expect boxes.size == 1 + 6 + 4 + 8
    for k, box in boxes {
      expect is_in_view(box, width, height) and is_clear_of(box, boxes[..k])
    }

    (pause, undo) = (tab.bounding_box("Pause"), tab.bounding_box("Undo"))
    expect undo.y == pause.y and (undo.x - pause.x - pause.width).abs() < 5.0
  }

  tab.click("How it works")
  expect tab.texts(css("dialog dl"))[0].contains("Undo your latest move U ")
}

test "in a window that's half of a laptop's screen, the controls don't cover the racks" {
  set_time_limit(16m)
  tab = open_world()
  tab.resize(683, 650)
  wait(500ms)
  controls = tab.bounding_box(css(".controls"))
  expect is_clear_of(controls, tab.bounding_boxes(css(".rack")))
}

test "on a phone the controls fit, and a finger can drag a job to a rack" {
  set_time_limit(16m)
  tab = open_world()
  tab.resize(390, 800)
  wait(500ms)
  racks = tab.bounding_boxes(css(".rack"))
  for box in tab.bounding_boxes(css("h1, .controls, .job, .chart, .story")) {
    expect is_in_view(box, 390, 800) and is_clear_of(box, racks)
  }

  card = tab.bounding_box("Shuffle")
  tab.finger_down("Shuffle", 20.0, 20.0)
  tab.finger_move("Shuffle", racks[1].x + 8.0 - card.x, racks[1].y + 30.0 - card.y)
  tab.finger_up()
  expect tab.is_visible("Shuffle started on rack B.")
}

test "on a phone the help opens at its top" {
  set_time_limit(16m)
  tab = open_world()
  (width, height) = each((390, 660), (844, 390))
  tab.resize(width, height)
  tab.click("How it works")
  expect tab.bounding_box(css("dialog h2")).y > tab.bounding_box(css("dialog")).y
}

test "with twelve elephants, each tag is clear and picks up its own, and the signs can be read" {
  set_time_limit(16m)
  tab = paused_with_twelve_elephants()
  for (width, height) in [(1366, 768), (390, 800)] {
    tab.resize(width, height)
    wait(2s)
    tags = tab.bounding_boxes(css(".tag"))
    for k, tag in tags { expect is_clear_of(tag, tags[..k]) }
    for k, name in tab.texts(css(".tag")) {
      tag = middle_of(tab.bounding_box(css(".tag", text: name)))
      tab.finger_down(css("canvas"), F64(tag.x), F64(tag.y))
      tab.finger_move(css("canvas"), F64(tag.x), F64(tag.y) + 20.0)
      signs = tab.bounding_boxes(css(".sign"))
      tab.finger_move(css("canvas"), signs[k % 4].x + 9.0, signs[k % 4].y + 9.0)
      expect tip_of(tab)[2].contains(name) and signs.size == 4
      others = tab.bounding_boxes(css(".sign, .tag, .panel"))
      for sign in signs {
        expect sign.width > 50.0 and others.count(other => other.overlaps(sign)) == 1
      }

      tab.cancel_touch()
    }
  }
}
