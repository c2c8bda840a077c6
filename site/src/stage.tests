import test_tabs { css, wait }
import ./looking { Visit, visit }

with test_tabs

// All that the card says of the puddle that's being watched.
fn Visit.card(self) -> List<Text> { @tab.texts(css(".inspector h2, .facts li")) }

test "a right click drops no larva, and a left click does" {
  set_time_limit(480s)
  page = visit(1280, 800)
  (_, puddle) = page.empty_puddles()[0]
  page.tap(puddle.at)
  page.tab.click("Larvae")
  page.point_at(puddle.at)
  page.tab.right_click(css("canvas"))
  wait(1s)
  expect page.card().has("It has no larvae.")

  page.tap(puddle.at)
  expect page.card().has("It has 1 larva.")
}

// The ways to touch the forest that aren't a tap.
type Gesture = right_click | drag | wheel | two_fingers | interrupted_touch

fn Visit.make(self, gesture: Gesture, place: Vec2) {
  (canvas, pixel) = (css("canvas"), @camera.pixel_of(place))
  @point_at(place)
  match gesture {
    :right_click => @tab.right_click(canvas)
    :drag => {
      @tab.pointer_down()
      for x in [pixel.x + 40.0, pixel.x] { @tab.point_at(canvas, x, pixel.y) }
      @tab.pointer_up()
    }
    :wheel => for turn in [-20.0, 20.0] { @tab.scroll_by(canvas, 0.0, turn) }
    :two_fingers => {
      for finger in [1, 2] {
        @tab.finger_down(canvas, pixel.x + F32(finger), pixel.y, finger: finger)
      }

      for finger in [1, 2] { @tab.finger_up(finger: finger) }
    }
    :interrupted_touch => {
      @tab.finger_down(canvas, pixel.x, pixel.y)
      @tab.cancel_touch()
    }
  }

  wait(200ms)
}

test "each tool acts on a tap, and on no other gesture" {
  set_time_limit(480s)
  page = visit(1280, 800)
  (_, puddle) = page.empty_puddles()[0]
  page.tap(puddle.at)
  for tool in ["Dig", "Shade", "Larvae", "Net"] {
    page.tab.click(tool)
    before = page.card()
    for gesture in Gesture.all {
      page.make(gesture, puddle.at)
      expect page.card() == before
    }

    page.tap(puddle.at)
    expect page.card() != before
  }
}
