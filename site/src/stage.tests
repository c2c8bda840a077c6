import test_tabs { css, wait }
import ./life/floor
import ./testing/looking { Visit, visit }

with test_tabs

test "a right click drops no larva, and a left click does" {
  set_time_limit(480s)
  page = visit(1280, 800)
  (_, puddle) = page.empty_puddles()[0]
  page.tap(puddle.at)
  page.tab.click("Larvae")
  page.point_at(puddle.at)
  page.tab.right_click(css("canvas"))
  wait(1s)
  expect page.card().has("It has no larvae.")

  page.tap(puddle.at)
  expect page.card().has("It has 1 larva.")
}

// The ways to touch the forest that aren't a tap.
type Gesture = right_click | drag | wheel | two_fingers | interrupted_touch

fn Visit.make(self, gesture: Gesture, place: Vec2) {
  (canvas, pixel) = (css("canvas"), @camera.pixel_of(place))
  @point_at(place)
  match gesture {
    :right_click => @tab.right_click(canvas)
    :drag => {
      @tab.pointer_down()
      for x in [pixel.x + 40.0, pixel.x] { @tab.point_at(canvas, x, pixel.y) }
      @tab.pointer_up()
    }
    :wheel => for turn in [-20.0, 20.0] { @tab.scroll_by(canvas, 0.0, turn) }
    :two_fingers => {
      for finger in [1, 2] {
        @tab.finger_down(canvas, pixel.x + F32(finger), pixel.y, finger: finger)
      }

      for finger in [1, 2] { @tab.finger_up(finger: finger) }
    }
    :interrupted_touch => {
      @tab.finger_down(canvas, pixel.x, pixel.y)
      @tab.cancel_touch()
    }
  }

  wait(200ms)
}

test "each tool acts on a tap, and on no other gesture" {
  set_time_limit(480s)
  page = visit(1280, 800)
  (_, puddle) = page.empty_puddles()[0]
  page.tap(puddle.at)
  for tool in ["Dig", "Shade", "Larvae", "Net", "Fill"] {
    page.tab.click(tool)
    before = page.card()
    for gesture in Gesture.all {
      page.make(gesture, puddle.at)
      expect page.card() == before
    }

    page.tap(puddle.at)
    expect page.card() != before
  }
}

test "with the keyboard alone, a tool can be used on the puddle that's farthest out" {
  set_time_limit(480s)
  (width, height) = each((1280, 800), (320, 568))
  var page = visit(width, height)
  puddle = page.forest.puddles
      .filter(puddle => puddle.larvae.is_empty())
      .max_by(puddle => (puddle.at - floor.size / 2.0).length())
    else panic("every puddle has larvae")
  middle = page.camera.middle()
  page.tab.focus(css("canvas"))
  for _ in 0..15 { page.tab.press("+") }
  page.camera.zoom_at(middle, 100.0)

  // An arrow moves the floor by a fifth of the way from the edge to the middle.
  steps = (page.camera.pixel_of(puddle.at) - middle) / (middle / 5.0)
  for (count, less, more) in [(steps.x, "left", "right"), (steps.y, "up", "down")] {
    for _ in 0..count.abs().round().to_int_clamped(0, 1000) {
      page.tab.press(if count < 0.0 { less } else { more })
    }
  }

  for key in ["enter", "l", "enter"] { page.tab.press(key) }
  expect page.card()[1] == "Its water would last {puddle.hours_left(page.forest.now)} hours."
  expect page.card()[2] == "It has 1 larva."
  expect not page.is_covered(middle)
}
