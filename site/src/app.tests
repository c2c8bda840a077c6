import shading { vec2 }
import test_tabs { open_tab, wait }
import ./looking { is_water, visit }

with test_tabs

test "each puddle shines where it lies, on darker ground" {
  page = visit()
  for puddle in page.forest.puddles[..12] { expect is_water(page.color_at(puddle.at)) }
  expect not is_water(page.color_at(vec2(4.0, 4.0)))
}

test "without WebGPU, the page says so" {
  tab = open_tab("/")
  wait(100ms)
  expect tab.is_visible("This page needs a browser that has WebGPU.")
}
