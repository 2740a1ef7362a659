import shading { Vec2, vec2 }
import test_tabs { BrowserTab, TestColor, css, open_blank_tab, open_tab, wait }

with test_tabs

// The GPU is drawn in software, so it only draws when a test is about to look.
fn open_world() -> BrowserTab {
  tab = open_blank_tab()
  tab.add_gpu()
  tab.set_frame_rate(4)
  tab.visit("/")
  look(tab)
  tab
}

fn look(tab: BrowserTab) {
  tab.set_gpu_drawing(true)
  wait(500ms)
  tab.set_gpu_drawing(false)
}

// In a window of the usual size, the stage's units are pixels.
fn color(tab: BrowserTab, at: Vec2) -> TestColor {
  tab.color_at(css("canvas"), F64(at.x), F64(at.y))
}

fn brightness(seen: TestColor) -> Int { seen.r + seen.g + seen.b }

test "a browser without WebGPU is told so" {
  expect open_tab("/").is_visible("This page needs a browser that has WebGPU.")
}

test "the sun sets over dark ground, and two minutes later it's night" {
  set_time_limit(120s)
  tab = open_world()
  (sun, ground) = (vec2(640, 605), vec2(640, 790))
  expect color(tab, sun).r > 220 and brightness(color(tab, ground)) < 90
  wait(2m)
  look(tab)
  expect color(tab, sun).r < 110 and color(tab, sun).b > color(tab, sun).r
}
