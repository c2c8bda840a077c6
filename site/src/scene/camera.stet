// Which part of the floor the window shows.
import shading { Camera2d, Vec2, vec2 }
import ../life/floor

// The view may stray this far past the floor, so that a puddle at the edge can be brought out from
// under a panel.
pub const margin: F32 = 320.0

const least_zoom: F32 = 0.8
const most_zoom: F32 = 7.0

// In an upright window that's no wider than this, style.css lays the panels across the lower half.
const phone_width: F32 = 760.0

// `window` is in the page's pixels. At a `zoom` of 1.0, the floor just covers it.
pub type Camera {
  pub readonly center: Vec2 = floor.size / 2.0,
  pub readonly zoom: F32 = 1.0,
  pub readonly window: Vec2 = vec2(1280.0, 800.0),
}

pub fn Camera.new() -> Camera { Camera {} }

pub fn Camera.pixels_per_unit(self) -> F32 {
  max(@window.x / floor.size.x, @window.y / floor.size.y) * @zoom
}

pub fn Camera.view(self) -> Camera2d {
  size = @window / @pixels_per_unit()
  Camera2d { top_left: @center - size / 2.0, size }
}

pub fn Camera.place_under(self, pixel: Vec2) -> Vec2 {
  @view().top_left + pixel / @pixels_per_unit()
}

pub fn Camera.pixel_of(self, place: Vec2) -> Vec2 {
  (place - @view().top_left) * @pixels_per_unit()
}

// The pixel in the middle of what the panels leave clear.
pub fn Camera.middle(self) -> Vec2 {
  is_phone = @window.x <= min(@window.y, phone_width)
  vec2(@window.x / 2.0, @window.y / (if is_phone { 3.0 } else { 2.0 }))
}

pub fn Camera.resize(edit self, window: Vec2) {
  @window = window.max(vec2(1.0, 1.0))
  @look_at(@center)
}

pub fn Camera.look_at(edit self, place: Vec2) {
  inset = @view().size / 2.0 - margin
  @center = place.max(inset).min(floor.size - inset)
}

// The floor follows the pointer.
pub fn Camera.drag(edit self, pixels: Vec2) { @look_at(@center - pixels / @pixels_per_unit()) }

// Whatever is under `pixel` stays under it.
pub fn Camera.zoom_at(edit self, pixel: Vec2, factor: F32) {
  before = @place_under(pixel)
  @zoom = shading.clamp(@zoom * factor, least_zoom, most_zoom)
  @look_at(@center + before - @place_under(pixel))
}

// Moves a share of the way to a zoom, and to having a place in the middle.
pub fn Camera.glide(edit self, place: Vec2, zoom: F32, share: F32) {
  @zoom = shading.mix(@zoom, shading.clamp(zoom, least_zoom, most_zoom), share)
  @look_at(@center + (place - @place_under(@middle())) * share)
}

test "zooming keeps its place, and dragging stops a little past the edge" {
  var camera = Camera()
  camera.resize(vec2(920.0, 575.0))
  camera.zoom_at(vec2(100.0, 50.0), 4.0)
  expect camera.place_under(vec2(100.0, 50.0)) == vec2(200.0, 100.0)

  camera.drag(vec2(9000.0, 20.0))
  expect camera.view().top_left == vec2(-margin, 65.0)
}

test "the floor covers a window of any shape, without being stretched" {
  var camera = Camera()
  camera.resize(vec2(920.0, 575.0))
  expect camera.place_under(vec2(100.0, 50.0)) == vec2(200.0, 100.0)

  camera.resize(vec2(300.0, 1150.0))
  expect camera.pixel_of(vec2(920.0, 0.0)) == vec2(150.0, 0.0)
}
