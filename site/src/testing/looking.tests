// Helpers for tests that look at the picture. The forest depends only on its seed and on what the
// viewer does, so a test runs a copy of its own to learn where things should be.
import shading { Vec2, Vec3, vec2, vec3 }
import test_tabs { BoundingBox, BrowserTab, TestColor, css, open_blank_tab, wait }
import ../keeping
import ../life/calendar
import ../life/comparison { Comparison }
import ../life/floor
import ../life/forest { Forest }
import ../life/puddle { Puddle }
import ../life/snapshot { Snapshot }
import ../rules/family { Family }
import ../rules/ledger { MotherId }
import ../scene/camera { Camera }
import ../scene/colors
import ../watching
import ./tabs { as_kept }

pub data Visit { tab: BrowserTab, forest: Forest, camera: Camera }

// Opens the page in a tab that has a GPU, and pauses it. Drawing is slow, so it's only turned on to
// take a look.
pub fn visit(width: Int = 920, height: Int = 575) -> Visit {
  visit_with(none, Forest.opening(), width, height)
}

// The same, in a browser that has kept this forest.
pub fn visit_kept(forest: Forest, width: Int = 920, height: Int = 575) -> Visit {
  visit_with(as_kept(forest), forest, width, height)
}

pub fn visit_both(
  forests: Comparison,
  width: Int = 920,
  height: Int = 575,
  has_touch: Bool = false,
) -> Visit {
  visit_with(Snapshot { forests }.write(), forests.own, width, height, has_touch: has_touch)
}

fn visit_with(
  kept: Text?,
  forest: Forest,
  width: Int,
  height: Int,
  has_touch: Bool = false,
) -> Visit {
  tab = open_blank_tab()
  if has_touch { tab.add_touch_screen() }
  tab.add_gpu()
  tab.resize(width, height)
  tab.set_frame_rate(5)
  tab.set_gpu_drawing(false)
  if kept is some(text) { tab.store(:local, keeping.forest_key, text) }
  tab.visit("/")
  wait(400ms)
  tab.click("Pause")

  var page = Visit { tab, forest, camera: Camera() }
  page.camera.resize(vec2(F32(width), F32(height)))
  page.catch_up()
  page
}

// The view isn't kept, so the camera starts afresh.
pub fn Visit.reload(edit self) {
  @tab.reload()
  wait(400ms)
  window = @camera.window
  @camera = Camera()
  @camera.resize(window)
}

pub fn Visit.resize(edit self, width: Int, height: Int) {
  @tab.resize(width, height)
  @camera.resize(vec2(F32(width), F32(height)))
}

// A speed's button also sets the forest going, so this pauses it again before any time has passed.
pub fn Visit.set_speed(self, speed: Str) {
  @tab.click(speed)
  @tab.click("Pause")
}

// Lets less than a day pass on the page, at the speed that's chosen there, and pauses it again.
pub fn Visit.play_for(edit self, time: Duration) {
  @tab.click("Play")
  wait(time)
  @tab.click("Pause")
  @catch_up()
}

pub fn Visit.play_until(edit self, is_ready: fn(Forest) -> Bool) {
  for _ in 0..100 {
    if is_ready(@forest) { return }
    @play_for(200ms)
  }

  panic("the moment never came")
}

// The mother whose card a first visit opens with.
pub fn first_toured() -> MotherId {
  watching.newcomer(Forest.opening(), floor.size / 2.0) else panic("nobody is searching")
}

// A first visit, once that mother has something on her card.
pub fn visit_after_a_find(width: Int = 920, height: Int = 575) -> Visit {
  var page = visit(width, height)
  id = first_toured()
  page.play_until(forest => not forest.nursery.ledger.mother(id).finds.is_empty())
  page
}

fn Visit.catch_up(edit self) {
  shown = (@tab.attribute(css("progress"), "value") else "").to_int() else panic("no time is shown")
  while @forest.now % calendar.day != shown { @forest.step() }
}

// Makes everything four times as large, and looks at a place.
pub fn Visit.zoom_in_on(edit self, place: Vec2) {
  for _ in 0..2 {
    @tab.click("Zoom in")
    @camera.zoom_at(@camera.window / 2.0, 2.0)
  }

  @look_at(place)
}

// Drags a place to the middle of the window, in strokes that are short enough to fit in it.
pub fn Visit.look_at(edit self, place: Vec2) {
  (middle, stroke) = (@camera.window / 2.0, (@camera.window / 2.0 - @camera.pixel_of(place)) / 8.0)
  for _ in 0..8 {
    @tab.point_at(css("canvas"), middle.x, middle.y)
    @tab.pointer_down()
    @tab.point_at(css("canvas"), middle.x + stroke.x, middle.y + stroke.y)
    @tab.pointer_up()
    @camera.drag(stroke)
  }

  @redraw()
}

pub fn Visit.redraw(self) {
  @tab.set_gpu_drawing(true)
  wait(200ms)
  @tab.set_gpu_drawing(false)
}

pub fn Visit.color_at(self, place: Vec2) -> TestColor {
  pixel = @camera.pixel_of(place)
  @tab.color_at(css("canvas"), pixel.x, pixel.y)
}

// By night, that is. Moonlit moss is bluish too, but has about as much green in it as blue.
pub fn is_water(color: TestColor) -> Bool {
  color.b > 75 and color.b > color.r + 25 and color.b > color.g + 12
}

// The family whose hue this is, if it's a strong one.
pub fn family_shown(color: TestColor) -> Family? {
  seen = without_gray(vec3(F32(color.r), F32(color.g), F32(color.b)))
  if seen.length() < 55.0 { return none }
  Family.all.first_where(family => {
    own = colors.color_of(family).to_srgb()
    seen.normalize_or_zero().dot(without_gray(vec3(own.r, own.g, own.b)).normalize_or_zero()) > 0.97
  })
}

fn without_gray(color: Vec3) -> Vec3 { color - (color.x + color.y + color.z) / 3.0 }

pub fn is_foam(color: TestColor) -> Bool { min(color.r, min(color.g, color.b)) > 190 }

pub fn is_black(color: TestColor) -> Bool { max(color.r, max(color.g, color.b)) < 50 }

// The colors at places that are spread evenly over a disk.
pub fn Visit.colors_around(self, center: Vec2, radius: F32, count: Size) -> List<TestColor> {
  golden_angle: F32 = 2.4
  List.filled_by(count, k => {
    distance = radius * ((F32(k) + 0.5) / F32(count)).sqrt()
    @color_at(center + shading.direction(F32(k) * golden_angle) * distance)
  })
}

// The colors at twelve places that are spread evenly round a circle.
pub fn Visit.colors_along(self, center: Vec2, radius: F32) -> List<TestColor> {
  List.filled_by(12, k => @color_at(center + shading.direction(F32(k) * 0.5236) * radius))
}

// The puddles that are near enough to the middle to be brought there, with their ids.
pub fn Visit.inner_puddles(self) -> List<(Int, Puddle)> {
  List
    .filled_by(@forest.puddles.size, id => (id, @forest.puddles[id]))
    .filter(((_, puddle)) => (puddle.at - floor.size / 2.0).length() < 480.0)
}

pub fn is_red(color: TestColor) -> Bool {
  color.r > 110 and color.r > 2 * color.g and color.r > 2 * color.b
}

// The inner puddles that have nothing in them and no frog near them, from the largest down.
pub fn Visit.empty_puddles(self) -> List<(Int, Puddle)> {
  @inner_puddles().filter(((id, puddle)) => {
    puddle.larvae.is_empty()
      and @forest.nursery.young_in(id) == 0
      and @forest.frogs.all(frog => not frog.is_out() or (frog.to - puddle.at).length() > 90.0)
  })
}

pub fn Visit.point_at(self, place: Vec2) {
  pixel = @camera.pixel_of(place)
  @tab.point_at(css("canvas"), pixel.x, pixel.y)
}

// Taps a place on the floor, and lets no time pass.
pub fn Visit.click(self, place: Vec2) {
  @point_at(place)
  @tab.pointer_down()
  @tab.pointer_up()
}

// Taps a place on the floor, and moves the pointer away so that it outlines nothing.
pub fn Visit.tap(self, place: Vec2) {
  @click(place)
  @tab.hover(css("h1"))
  wait(1s)
}

pub fn Visit.use(self, tool: Str, place: Vec2) {
  @tab.click(tool)
  @tap(place)
}

// The heading of the card that's open, and its lines about the puddle or the mother.
pub fn Visit.card(self) -> List<Text> {
  @tab.texts(css(".inspector h2, .facts li, .doing, .elsewhere"))
}

pub fn Visit.mark_of(self, night: Size) -> List<Text> {
  @tab.click("Compare the forests")
  @tab.click(css(".picker input:nth-child({night})"))
  mark = @tab.texts(css(".deeds"))
  @tab.click("Close")
  mark
}

pub fn is_leaf(color: TestColor) -> Bool {
  color.g > 100 and color.g > color.r + 30 and color.g > color.b + 30
}

// Whether a panel would hide a frog at this pixel.
pub fn Visit.is_covered(self, pixel: Vec2) -> Bool {
  around = BoundingBox { x: pixel.x - 20.0, y: pixel.y - 20.0, width: 40.0, height: 40.0 }
  @tab.bounding_boxes(css(".panel, .hint, .side")).any(box => box.overlaps(around))
}

// Whether a place is well inside the window.
pub fn Visit.is_in_view(self, place: Vec2) -> Bool {
  ((@camera.pixel_of(place) / @camera.window) - 0.5).max_abs_component() < 0.4
}

// Places near the middle of the floor that aren't in a puddle.
pub fn Visit.bare_spots(self) -> List<Vec2> {
  List
    .filled_by(400, k => vec2(700.0 + F32(k % 20) * 20.0, 350.0 + F32(k / 20) * 20.0))
    .filter(spot => floor.puddle_at(@forest.puddles, spot) is none)
}

pub fn Visit.clearing(self) -> Vec2 {
  @bare_spots()
      .filter_map(spot => floor.site_near(@forest.puddles, spot))
      .max_by(site => site.radius)?.at
    else panic("there's no clearing")
}
