import test_tabs { BoundingBox, css, wait }
import ./life/floor
import ./testing/forests { meddled }
import ./testing/looking { Visit, first_toured, visit, visit_after_a_find, visit_both }
import ./panels/mother_card { pin_pixel }

with test_tabs

test "a right click drops no larva, and a left click does" {
  set_time_limit(480s)
  page = visit(1280, 800)
  (_, puddle) = page.empty_puddles()[0]
  page.tap(puddle.at)
  page.tab.click("Larvae")
  page.point_at(puddle.at)
  page.tab.right_click(css("canvas"))
  wait(1s)
  expect page.card().has("It has no larvae.")

  page.tap(puddle.at)
  expect page.card().has("It has 1 larva.")
}

// The ways to touch the forest that aren't a tap.
type Gesture = right_click | drag | wheel | two_fingers | interrupted_touch

fn Visit.make(self, gesture: Gesture, place: Vec2) {
  (canvas, pixel) = (css("canvas"), @camera.pixel_of(place))
  @point_at(place)
  match gesture {
    :right_click => @tab.right_click(canvas)
    :drag => {
      @tab.pointer_down()
      for x in [pixel.x + 40.0, pixel.x] { @tab.point_at(canvas, x, pixel.y) }
      @tab.pointer_up()
    }
    :wheel => for turn in [-20.0, 20.0] { @tab.scroll_by(canvas, 0.0, turn) }
    :two_fingers => {
      for finger in [1, 2] {
        @tab.finger_down(canvas, pixel.x + F32(finger), pixel.y, finger: finger)
      }

      for finger in [1, 2] { @tab.finger_up(finger: finger) }
    }
    :interrupted_touch => {
      @tab.finger_down(canvas, pixel.x, pixel.y)
      @tab.cancel_touch()
    }
  }

  wait(200ms)
}

test "each tool acts on a tap, and on no other gesture" {
  set_time_limit(480s)
  page = visit(1280, 800)
  (_, puddle) = page.empty_puddles()[0]
  page.tap(puddle.at)
  for tool in ["Dig", "Shade", "Larvae", "Net", "Fill"] {
    page.tab.click(tool)
    before = page.card()
    for gesture in Gesture.all {
      page.make(gesture, puddle.at)
      expect page.card() == before
    }

    page.tap(puddle.at)
    expect page.card() != before
  }
}

// The pixel where the camera settles the mother that the page opened with, once she's followed.
fn Visit.followed_mother(self) -> Vec2 {
  wait(5s)

  // Her first pin says where the camera has gone.
  id = first_toured()
  frog = @forest.frog_abroad(id) else panic("she isn't out")
  first = @forest.puddles[@forest.nursery.ledger.mother(id).finds[0].puddle]
  pin = @tab.bounding_box(css(".pin.floating", text: "1"))
  var camera = @camera
  camera.glide(frog.to, 2.4, 1.0)
  place = frog.place(F64(@forest.now))
  way = camera.pixel_of(place) - pin_pixel(camera, first, place)
  vec2(F32(pin.x + pin.width / 2.0), F32(pin.y + pin.height / 2.0)) + way
}

fn Visit.is_covered(self, pixel: Vec2) -> Bool {
  around = BoundingBox { x: pixel.x - 20.0, y: pixel.y - 20.0, width: 40.0, height: 40.0 }
  @tab.bounding_boxes(css(".panel, .hint, .side")).any(box => box.overlaps(around))
}

test "on a small phone, the mother who's followed isn't hidden under her own card" {
  set_time_limit(480s)
  page = visit_after_a_find(320, 568)
  page.tab.click("Follow")
  expect not page.is_covered(page.followed_mother())
}

const windows: List<(Int, Int)> = [
  (320, 480), (375, 553), (360, 640), (390, 800), (700, 720), (760, 1000), (768, 1024),
  (480, 320), (568, 320), (640, 360), (800, 390), (600, 580), (700, 500), (761, 481), (1280, 800),
]

test "in a window of any shape, no panel hides another, or the mother who's followed" {
  set_time_limit(480s)
  var page = visit_after_a_find()
  page.tab.click("Follow")
  page.tab.click("Larvae")  // It has the longest hint.
  var faults = List<Text>()
  for (width, height) in windows {
    page.tab.resize(width, height)
    page.camera.resize(vec2(F32(width), F32(height)))
    if page.is_covered(page.followed_mother()) { faults.push("{width}x{height} hides her") }

    boxes = page.tab.bounding_boxes(css(".panel, .hint"))
    expect boxes.size == 4
    for k, box in boxes {
      expect box.x >= 0.0 and box.x + box.width <= F64(width) and box.y + box.height <= F64(height)
      if boxes[..k].any(other => other.overlaps(box)) { faults.push("{width}x{height} overlaps") }
    }
  }

  expect faults == []
}

test "in a window of any shape, the verdict and the other forest's label show, and hide nothing" {
  set_time_limit(480s)
  var page = visit_both(meddled())
  page.tab.click("Left alone")
  page.tap(page.empty_puddles()[0].1.at)
  for (width, height) in windows {
    page.tab.resize(width, height)
    page.camera.resize(vec2(F32(width), F32(height)))
    (label, panel) = (page.tab.bounding_box(css(".side")), page.tab.bounding_box(css(".almanac")))
    expect label.height > 10.0 and label.x >= 0.0 and label.x + label.width <= F64(width)
    expect not page.tab.bounding_boxes(css(".inspector, .toolbar, .hint, .outcome"))
      .any(box => box.overlaps(label))
    expect not page.is_covered(page.camera.middle())

    for part in page.tab.bounding_boxes(css(".outcome > *")) {
      expect part.height > 10.0 and part.y + part.height <= panel.y + panel.height
      expect part.x + part.width <= panel.x + panel.width
    }
  }
}

test "with the keyboard alone, a tool can be used on the puddle that's farthest out" {
  set_time_limit(480s)
  (width, height) = each((1280, 800), (320, 568))
  var page = visit(width, height)
  puddle = page.forest.puddles
      .filter(puddle => puddle.larvae.is_empty())
      .max_by(puddle => (puddle.at - floor.size / 2.0).length())
    else panic("every puddle has larvae")
  middle = page.camera.middle()
  page.tab.focus(css("canvas"))
  for _ in 0..15 { page.tab.press("+") }
  page.camera.zoom_at(middle, 100.0)

  // An arrow moves the floor by a fifth of the way from the edge to the middle.
  steps = (page.camera.pixel_of(puddle.at) - middle) / (middle / 5.0)
  for (count, less, more) in [(steps.x, "left", "right"), (steps.y, "up", "down")] {
    for _ in 0..count.abs().round().to_int_clamped(0, 1000) {
      page.tab.press(if count < 0.0 { less } else { more })
    }
  }

  for key in ["enter", "l", "enter"] { page.tab.press(key) }
  expect page.card()[1] == "Its water would last {puddle.hours_left(page.forest.now)} hours."
  expect page.card()[2] == "It has 1 larva."
  expect not page.is_covered(middle)
}

test "in a window of any shape, every button of the toolbar is whole and can be tapped" {
  set_time_limit(480s)
  page = visit()
  for (width, height) in windows + [(320, 568)] {
    page.tab.resize(width, height)
    bar = page.tab.bounding_box(css(".toolbar"))
    buttons = page.tab.bounding_boxes(css(".toolbar button"))
    expect buttons.size == 14 and not page.tab.overflows_horizontally(css(".toolbar, .tool"))
    for k, box in buttons {
      expect bar.x <= box.x and box.x + box.width <= bar.x + bar.width
      expect min(box.width, box.height) >= 30.0
        and buttons[..k].all(other => not other.overlaps(box))
    }
  }

  for tool in ["Dig", "Fill", "Shade", "Larvae", "Net", "Watch"] {
    page.tab.tap(tool)
    expect page.tab.texts(css(".tool[aria-pressed=true]")) == [tool]
    boxes = page.tab.bounding_boxes(css(".panel, .hint"))
    expect boxes.size == 4
    for k, box in boxes {
      expect box.x >= 0.0 and box.x + box.width <= 320.0 and box.y + box.height <= 568.0
      expect boxes[..k].all(other => not other.overlaps(box))
    }
  }
}
