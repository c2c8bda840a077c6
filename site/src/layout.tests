// Tests that nothing on the page lies over anything else, by touch and by mouse.
import random { Rng }
import shading { Vec2, vec2 }
import test_tabs { BoundingBox, BrowserTab, css, open_tab, wait }
import ./life/calendar
import ./life/comparison { Comparison }
import ./life/floor
import ./life/forest { Forest }
import ./panels/mother_card { pin_pixel }
import ./testing/forests { infest_largest, meddled }
import ./testing/looking { Visit, first_toured, visit, visit_after_a_find, visit_both }

with test_tabs

const tools: List<Text> = ["Watch", "Dig", "Fill", "Shade", "Larvae", "Net"]

const windows: List<(Int, Int)> = [
  (320, 480), (375, 553), (360, 640), (390, 800), (700, 720), (760, 1000), (768, 1024),
  (480, 320), (568, 320), (640, 360), (800, 390), (600, 580), (700, 500), (761, 481), (1280, 800),
]

const small_windows: List<(Int, Int)> = [(320, 480), (320, 568), (480, 320), (568, 320), (640, 360)]

fn holds(outer: BoundingBox, inner: BoundingBox) -> Bool {
  outer.x <= inner.x
    and inner.x + inner.width <= outer.x + outer.width
    and outer.y <= inner.y
    and inner.y + inner.height <= outer.y + outer.height
}

fn are_apart(boxes: [BoundingBox]) -> Bool {
  for k, box in boxes {
    if boxes[..k].any(other => other.overlaps(box)) { return false }
  }

  true
}

// What's wrong with the page in a window of this size. A card has to be open.
fn faults_at(tab: BrowserTab, width: Int, height: Int) -> List<Text> {
  tab.resize(width, height)
  var faults = List<Text>()
  window = BoundingBox { x: 0.0, y: 0.0, width: F64(width), height: F64(height) }
  if tab.bounding_boxes(css(".panel, .hint")).size != 4 { faults.push("a panel is missing") }
  panels = tab.bounding_boxes(css(".panel, .hint, .side:not(:empty)"))
  if not are_apart(panels) { faults.push("one panel covers another") }
  if not panels.all(box => holds(window, box)) { faults.push("a panel is off the screen") }
  if tab.overflows_horizontally(css(".panel, .panel :is(p, dl, li, button)")) {
    faults.push("something is too wide for its place")
  }

  for panel in [".almanac", ".inspector", ".toolbar"] {
    frame = tab.bounding_box(css(panel))
    buttons = tab.bounding_boxes(css("{panel} button:not(.link)"))
    is_whole = buttons.all(box => holds(frame, box) and min(box.width, box.height) >= 24.0)
    if not (is_whole and are_apart(buttons)) { faults.push("a button of {panel} isn't whole") }
  }

  words = ".almanac :is(h1, h2, dt, dd, li, .time > *, .losses, .outcome > *)"
  if not are_apart(tab.bounding_boxes(css(words))) { faults.push("words run into each other") }
  faults.map(fault => "{width} by {height}: {fault}")
}

test "on a phone, the panels fit and keep clear of each other" {
  set_time_limit(480s)
  (width, height) = each((390, 800), (800, 390))
  expect faults_at(visit(width, height).tab, width, height) == []
}

// The pixel where the camera settles the mother that the page opened with, once she's followed.
fn Visit.followed_mother(self) -> Vec2 {
  wait(5s)

  // Her first pin says where the camera has gone.
  id = first_toured()
  frog = @forest.frog_abroad(id) else panic("she isn't out")
  first = @forest.puddles[@forest.nursery.ledger.mother(id).finds[0].puddle]
  pin = @tab.bounding_box(css(".pin.floating", text: "1"))
  var camera = @camera
  camera.glide(frog.to, 2.4, 1.0)
  place = frog.place(F64(@forest.now))
  way = camera.pixel_of(place) - pin_pixel(camera, first, place)
  vec2(F32(pin.x + pin.width / 2.0), F32(pin.y + pin.height / 2.0)) + way
}

test "on a small phone, the mother who's followed isn't hidden under her own card" {
  set_time_limit(480s)
  page = visit_after_a_find(320, 568)
  page.tab.click("Follow")
  expect not page.is_covered(page.followed_mother())
}

test "in a window of any shape, no panel hides another, or the mother who's followed" {
  set_time_limit(480s)
  var page = visit_after_a_find()
  page.tab.click("Follow")
  page.tab.click("Larvae")  // It has the longest hint.
  var faults = List<Text>()
  for (width, height) in windows {
    page.resize(width, height)
    if page.is_covered(page.followed_mother()) { faults.push("{width} by {height}: she's hidden") }
    faults += faults_at(page.tab, width, height)
  }

  expect faults == []
}

test "in a window of any shape, the verdict and the other forest's label show, and hide nothing" {
  set_time_limit(480s)
  var page = visit_both(meddled())
  page.tab.click("Left alone")
  page.tap(page.empty_puddles()[0].1.at)
  for (width, height) in windows {
    page.resize(width, height)
    (label, panel) = (page.tab.bounding_box(css(".side")), page.tab.bounding_box(css(".almanac")))
    expect label.height > 10.0 and label.x >= 0.0 and label.x + label.width <= F64(width)
    expect not page.tab.bounding_boxes(css(".inspector, .toolbar, .hint, .outcome"))
      .any(box => box.overlaps(label))
    expect not page.is_covered(page.camera.middle())

    for part in page.tab.bounding_boxes(css(".outcome > *")) {
      expect part.height > 10.0 and part.y + part.height <= panel.y + panel.height
      expect part.x + part.width <= panel.x + panel.width
    }
  }
}

test "in a window of any shape, every button of the toolbar is whole and can be tapped" {
  set_time_limit(480s)
  page = visit()
  for (width, height) in windows + [(320, 568)] {
    page.tab.resize(width, height)
    bar = page.tab.bounding_box(css(".toolbar"))
    buttons = page.tab.bounding_boxes(css(".toolbar button"))
    expect buttons.size == 14 and not page.tab.overflows_horizontally(css(".toolbar, .tool"))
    expect are_apart(buttons)
    expect buttons.all(box => holds(bar, box) and min(box.width, box.height) >= 30.0)
  }

  for tool in ["Dig", "Fill", "Shade", "Larvae", "Net", "Watch"] {
    page.tab.tap(tool)
    expect page.tab.texts(css(".tool[aria-pressed=true]")) == [tool]
    expect faults_at(page.tab, 320, 568) == []
  }
}

// Opens the card of a mother who has this many finds, and who's well clear of the panels.
fn watch_mother(take forests: Comparison, finds: Size, has_touch: Bool) -> Visit {
  page = visit_both(forests, 1280, 800, has_touch: has_touch)
  frog = page.forest.frogs
      .filter(
        frog => frog.is_out() and page.forest.nursery.ledger.mother(frog.id).finds.size == finds
      )
      .min_by(frog => (frog.place(F64(page.forest.now)) - floor.size / 2.0).length())
    else panic("nobody has that many finds")
  page.click(frog.place(F64(page.forest.now)))
  expect page.tab.count(css(".found")) == finds
  page
}

test "on a small screen, with any tool in hand, a mother's card and the time are clear" {
  set_time_limit(480s)
  var forests = Comparison(Forest(1))
  forests.run_for(10 * calendar.day + 4 * calendar.hour + 20)
  page = watch_mother(forests, 4, each(true, false))
  expect page.tab.texts(css(".time")) == ["Night 11 10 hours to dawn"]
  var faults = Set<Text>()
  for tool in tools {
    page.tab.click(tool)
    for (width, height) in small_windows {
      for fault in faults_at(page.tab, width, height) { faults.add(fault) }
    }
  }

  expect faults == Set()
}

// Any window from 320 by 480 or 480 by 320 upward, and most often a small one.
fn random_window(edit rng: Rng) -> (Int, Int) {
  (short, long) = (320 + rng.below(1 + rng.below(600)), 480 + rng.below(1 + rng.below(800)))
  if rng.below(2) == 0 { (short, long) } else { (long, short) }
}

test "in any window, by touch or mouse, nothing covers or crowds out anything else" {
  set_time_limit(1920s)

  // An old forest has the longest numbers.
  var forests = Comparison(Forest(1)), rng = random.new(1), faults = List<Text>()
  infest_largest(edit forests, 100)
  forests.run_for(110 * calendar.day + 4 * calendar.hour + 29)
  page = watch_mother(forests, 4, each(true, false))
  for is_of_puddle in [false, true] {
    if is_of_puddle {
      page.tab.resize(1280, 800)
      page.tab.click("Stop watching")
      page.use("Shade", page.empty_puddles()[0].1.at)
      page.use("Watch", page.empty_puddles()[0].1.at)
      page.tab.click("Left alone")
    }

    for k in 0..60 {
      page.tab.click(tools[k % tools.size])
      (width, height) = [(320, 480), (480, 320), (761, 481)].get(k) else random_window(edit rng)
      faults += faults_at(page.tab, width, height)
    }
  }

  expect faults == []
}

test "on a small screen, the notice that a tab isn't kept covers no panel, and can be answered" {
  set_time_limit(480s)
  var forests = Comparison(Forest(1))
  forests.run_for(7 * calendar.hour)
  page = watch_mother(forests, 2, each(true, false))
  open_tab("/").close()
  wait(4s)
  for (width, height) in small_windows {
    page.tab.resize(width, height)
    notice = page.tab.bounding_box(css(".toast"))
    expect not page.tab.bounding_boxes(css(".panel, .hint")).any(box => box.overlaps(notice))
    expect page.tab.bounding_boxes(css(".toast button")).all(button => holds(notice, button))
  }

  page.tab.tap("Keep this one")
  expect page.tab.count(css(".toast")) == 0 and page.tab.is_visible(css(".hint"))
}
