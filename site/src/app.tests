import shading { vec2 }
import test_tabs { css, open_tab, wait }
import ./looking { family_shown, is_water, visit }

with test_tabs

test "each puddle shines where it lies, on darker ground" {
  page = visit()
  page.redraw()
  for puddle in page.forest.puddles[..12] { expect is_water(page.color_at(puddle.at)) }
  expect not is_water(page.color_at(vec2(4.0, 4.0)))
}

test "dragging and zooming bring a puddle close" {
  var page = visit()
  puddle = page.forest.puddles[3]
  page.zoom_in_on(puddle.at)
  for way in [vec2(1.0, 0.0), vec2(-1.0, 0.0), vec2(0.0, 1.0), vec2(0.0, -1.0)] {
    expect is_water(page.color_at(puddle.at + way * (puddle.radius * 0.6)))
    expect not is_water(page.color_at(puddle.at + way * (puddle.radius * 1.3)))
  }
}

test "each mother is drawn where she is, in her family's color" {
  var page = visit()
  page.play_for(8s)
  page.redraw()
  sitting = page.forest.frogs.filter(frog => frog.errand is :tasting(_))
  expect sitting.size >= 4
  for frog in sitting {
    flank = frog.to + frog.facing.perpendicular() * 2.5
    expect family_shown(page.color_at(flank)) == page.forest.family_of(frog.id)
  }
}

test "time stands still while it's paused, and passes at the speed that's chosen" {
  var page = visit()
  wait(5s)
  expect page.tab.texts(css(".time")) == ["Night 3 11 hours to dawn"]
  page.play_for(6s)
  expect page.tab.texts(css(".time")) == ["Night 3 9 hours to dawn"]
  page.tab.click("10×")
  wait(3s)
  expect page.tab.texts(css(".time")) == ["Day 3 9 hours to dusk"]
}

test "without WebGPU, the page says so" {
  tab = open_tab("/")
  wait(100ms)
  expect tab.is_visible("This page needs a browser that has WebGPU.")
}
