// What the page's tests share. A helper that only one subject needs is at the top of its file.
import shading { Vec2, vec2 }
import test_tabs { BoundingBox, BrowserTab, TestColor, becomes_true, css, open_blank_tab, wait }
import ../scene/stage { Stage }
import ../tree
import ../world { World, run_steps }

// ## Opening the page

// The GPU is drawn in software, so it only draws when a test is about to look.
pub fn open_world(has_touch_screen: Bool = false) -> BrowserTab {
  tab = open_blank_tab()
  tab.add_gpu()
  if has_touch_screen { tab.add_touch_screen() }
  tab.set_frame_rate(4)
  tab.visit("/")
  look(tab)
  tab
}

// The background work is stopped too.
pub fn open_paused() -> BrowserTab {
  tab = open_world()
  press_keys(tab, ["p", "b"])
  tab
}

pub fn paused_with_twelve_elephants() -> BrowserTab {
  tab = open_world()
  for button in ["Training", "Run Training on rack A", "Run Training on rack D"] {
    tab.press_in(button, "enter")
  }

  expect becomes_true(30s, () => tab.count(css(".tag")) == 12)
  tab.press("p")
  tab
}

// The page's world is the same on every visit, so this twin knows where its animals are. `look`
// takes two frames.
pub fn twin_after(frames: Int) -> World {
  var twin = World()
  run_steps(edit twin, frames * 15)
  twin
}

// ## The picture

pub fn look(tab: BrowserTab) {
  tab.set_gpu_drawing(true)
  wait(500ms)
  tab.set_gpu_drawing(false)
}

// In a window of the usual size, the stage's units are pixels.
pub fn color(tab: BrowserTab, at: Vec2) -> TestColor {
  tab.color_at(css("canvas"), F64(at.x), F64(at.y))
}

pub fn brightness(seen: TestColor) -> Int { seen.r + seen.g + seen.b }

fn is_red(seen: TestColor) -> Bool { seen.r > 200 and seen.g < 130 and seen.b < 130 }

pub fn is_jade(seen: TestColor) -> Bool {
  seen.g > 190 and seen.g > seen.r + 60 and seen.g > seen.b + 20
}

// Branches sway, so this looks a little above and below the place too.
pub fn shows_near(tab: BrowserTab, at: Vec2, is_wanted: fn(TestColor) -> Bool) -> Bool {
  [0, -3, 3, -6, 6, -9, 9].any(down => is_wanted(color(tab, at + vec2(0, F32(down)))))
}

// These places are on the bough that's jammed in the opening. A spark may be passing any one.
pub fn shows_jam(tab: BrowserTab) -> Bool {
  [vec2(640, 540), vec2(660, 545), vec2(680, 549)].any(at => shows_near(tab, at, is_red))
}

// ## The pointer and the keys

pub fn point(tab: BrowserTab, at: Vec2) { tab.point_at(css("canvas"), F64(at.x), F64(at.y)) }

pub fn click(tab: BrowserTab, at: Vec2) {
  point(tab, at)
  tab.pointer_down()
  tab.pointer_up()
}

pub fn carry(tab: BrowserTab, name: Str, to: Vec2) {
  point(tab, middle_of(tab.bounding_box(css(".tag", text: name))))
  tab.pointer_down()
  point(tab, to)
}

pub fn drag_to(tab: BrowserTab, name: Str, trunk: tree.Trunk) {
  carry(tab, name, Stage {}.trunk(trunk))
  tab.pointer_up()
  wait(1s)
}

pub fn press_keys(tab: BrowserTab, keys: [Str]) {
  for key in keys { tab.press(key) }
}

pub fn press_times(tab: BrowserTab, key: Str, times: Int) {
  for _ in 0..times { tab.press(key) }
}

pub fn mark(tab: BrowserTab, name: Str) {
  tab.press("tab")
  while not tip_of(tab)[0].starts_with(name) { tab.press("left") }
}

// ## What the page says

// The table's cells under this heading, from the top down.
pub fn column(tab: BrowserTab, heading: Str) -> List<Text> {
  at = tab.texts(css("th")).find(heading) else panic("the table has no such heading")
  tab.texts(css("tbody td:nth-child({at + 1})"))
}

pub fn story_of(tab: BrowserTab) -> List<Text> { tab.texts(css(".story li")) }

pub fn latest_line(tab: BrowserTab) -> Text { story_of(tab).last() else "" }

pub fn tip_of(tab: BrowserTab) -> List<Text> { tab.texts(css(".tip > *")) }

pub fn signs_of(tab: BrowserTab) -> List<Text> { tab.texts(css(".sign")) }

pub fn announced(tab: BrowserTab) -> Text { tab.texts(css(".announcement")).join("") }

// A screen reader speaks whenever this changes, which it can do with the same words.
pub fn heard(tab: BrowserTab) -> (Text?, Text) {
  (tab.attribute(css(".announcement > *"), "data-number"), announced(tab))
}

pub const tree_is_full = "The tree is full. Let some transfers finish first."

pub fn warnings(tab: BrowserTab) -> Int { tab.screen().split_text(tree_is_full).list().size - 1 }

// ## Where things are

// These are on both sides of each size where the layout changes.
pub const widths = [320, 359, 360, 375, 519, 520, 568, 679, 680, 819, 820, 1150, 1920]
pub const heights = [320, 519, 520, 599, 600, 759, 760, 1024]

pub fn middle_of(box: BoundingBox) -> Vec2 {
  vec2(F32(box.x + box.width / 2.0), F32(box.y + box.height / 2.0))
}

pub fn is_in_view(box: BoundingBox, width: Int, height: Int) -> Bool {
  box.x >= 0.0
    and box.x + box.width <= F64(width)
    and box.y >= 0.0
    and box.y + box.height <= F64(height)
}

pub fn is_clear_of(box: BoundingBox, others: [BoundingBox]) -> Bool {
  not others.any(other => other.overlaps(box))
}

pub fn is_table_whole(tab: BrowserTab) -> Bool {
  tab.is_visible(css(".ledger")) and not tab.overflows_horizontally(css(".ledger, .ledger *"))
}
