import shading { vec2 }
import test_tabs { open_tab, wait }
import ./page_tests/helpers { color, column, is_jade, look, open_world }

with test_tabs

test "a browser without WebGPU is told so" {
  expect open_tab("/").is_visible("This page needs a browser that has WebGPU.")
}

test "the world carries on where it was after the GPU is lost" {
  set_time_limit(16m)
  tab = open_world()
  before = column(tab, "Total")
  tab.click("Pause")
  tab.lose_gpu()
  wait(9s)
  look(tab)
  expect column(tab, "Total") == before and is_jade(color(tab, vec2(367, 560)))
}
