// Tests that nothing on the page lies over anything else, by touch and by mouse.
import random { Rng }
import test_tabs { BoundingBox, BrowserTab, css, open_tab, wait }
import ./life/calendar
import ./life/comparison { Comparison }
import ./life/floor
import ./life/forest { Forest }
import ./testing/forests { infest_largest }
import ./testing/looking { Visit, visit_both }

with test_tabs

const tools: List<Text> = ["Watch", "Dig", "Fill", "Shade", "Larvae", "Net"]

const small_windows: List<(Int, Int)> = [(320, 480), (320, 568), (480, 320), (568, 320), (640, 360)]

// Boxes that only touch may be out by a fraction of a pixel.
fn shrunk(box: BoundingBox) -> BoundingBox {
  BoundingBox { x: box.x + 0.5, y: box.y + 0.5, width: box.width - 1.0, height: box.height - 1.0 }
}

fn holds(outer: BoundingBox, box: BoundingBox) -> Bool {
  inner = shrunk(box)
  outer.x <= inner.x
    and inner.x + inner.width <= outer.x + outer.width
    and outer.y <= inner.y
    and inner.y + inner.height <= outer.y + outer.height
}

fn are_apart(boxes: [BoundingBox]) -> Bool {
  for k, box in boxes {
    if boxes[..k].any(other => other.overlaps(shrunk(box))) { return false }
  }

  true
}

// What's wrong with the page in a window of this size. A card has to be open.
fn faults_at(tab: BrowserTab, width: Int, height: Int) -> List<Text> {
  tab.resize(width, height)
  var faults = List<Text>()
  window = BoundingBox { x: 0.0, y: 0.0, width: F64(width), height: F64(height) }
  panels = tab.bounding_boxes(css(".panel, .hint, .side:not(:empty)"))
  if not are_apart(panels) { faults.push("one panel covers another") }
  if not panels.all(box => holds(window, box)) { faults.push("a panel is off the screen") }
  if tab.overflows_horizontally(css(".panel, .panel :is(p, dl, li, button)")) {
    faults.push("something is too wide for its place")
  }

  for panel in [".almanac", ".inspector", ".toolbar"] {
    frame = tab.bounding_box(css(panel))
    buttons = tab.bounding_boxes(css("{panel} button:not(.link)"))
    is_whole = buttons.all(box => holds(frame, box) and min(box.width, box.height) >= 24.0)
    if not (is_whole and are_apart(buttons)) { faults.push("a button of {panel} isn't whole") }
  }

  words = ".almanac :is(h1, h2, dt, dd, li, .time > *, .losses, .outcome > *)"
  if not are_apart(tab.bounding_boxes(css(words))) { faults.push("words run into each other") }
  faults.map(fault => "{width} by {height}: {fault}")
}

// Opens the card of a mother who has this many finds, and who's well clear of the panels.
fn watch_mother(take forests: Comparison, finds: Size, has_touch: Bool) -> Visit {
  page = visit_both(forests, 1280, 800, has_touch: has_touch)
  frog = page.forest.frogs
      .filter(
        frog => frog.is_out() and page.forest.nursery.ledger.mother(frog.id).finds.size == finds
      )
      .min_by(frog => (frog.place(F64(page.forest.now)) - floor.size / 2.0).length())
    else panic("nobody has that many finds")
  page.click(frog.place(F64(page.forest.now)))
  expect page.tab.count(css(".found")) == finds
  page
}

test "on a small screen, with any tool in hand, a mother's card and the time are clear" {
  set_time_limit(480s)
  var forests = Comparison(Forest(1))
  forests.run_for(10 * calendar.day + 4 * calendar.hour + 20)
  page = watch_mother(forests, 4, each(true, false))
  expect page.tab.texts(css(".time")) == ["Night 11 10 hours to dawn"]
  var faults = Set<Text>()
  for tool in tools {
    page.tab.click(tool)
    for (width, height) in small_windows {
      for fault in faults_at(page.tab, width, height) { faults.add(fault) }
    }
  }

  expect faults == Set()
}

// Any window from 320 by 480 or 480 by 320 upward, and most often a small one.
fn random_window(edit rng: Rng) -> (Int, Int) {
  (short, long) = (320 + rng.below(1 + rng.below(600)), 480 + rng.below(1 + rng.below(800)))
  if rng.below(2) == 0 { (short, long) } else { (long, short) }
}

test "in any window, by touch or mouse, nothing covers or crowds out anything else" {
  set_time_limit(1920s)

  // An old forest has the longest numbers.
  var forests = Comparison(Forest(1)), rng = random.new(1), faults = List<Text>()
  infest_largest(edit forests, 100)
  forests.run_for(110 * calendar.day + 4 * calendar.hour + 29)
  page = watch_mother(forests, 4, each(true, false))
  for is_of_puddle in [false, true] {
    if is_of_puddle {
      page.tab.resize(1280, 800)
      page.tab.click("Stop watching")
      page.use("Shade", page.empty_puddles()[0].1.at)
      page.use("Watch", page.empty_puddles()[0].1.at)
      page.tab.click("Left alone")
    }

    for k in 0..60 {
      page.tab.click(tools[k % tools.size])
      (width, height) = [(320, 480), (480, 320), (761, 481)].get(k) else random_window(edit rng)
      faults += faults_at(page.tab, width, height)
    }
  }

  expect faults == []
}

test "on a small screen, the notice that a tab isn't kept covers no panel, and can be answered" {
  set_time_limit(480s)
  var forests = Comparison(Forest(1))
  forests.run_for(7 * calendar.hour)
  page = watch_mother(forests, 2, each(true, false))
  open_tab("/").close()
  wait(4s)
  for (width, height) in small_windows {
    page.tab.resize(width, height)
    notice = page.tab.bounding_box(css(".toast"))
    expect not page.tab.bounding_boxes(css(".panel, .hint")).any(box => box.overlaps(notice))
    expect page.tab.bounding_boxes(css(".toast button")).all(button => holds(notice, button))
  }

  page.tab.tap("Keep this one")
  expect page.tab.count(css(".toast")) == 0 and page.tab.is_visible(css(".hint"))
}
