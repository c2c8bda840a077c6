// Helpers for tests that look at the picture. The forest depends only on its seed and on what the
// viewer does, so a test runs a copy of its own to learn where things should be.
import shading { Vec2, vec2 }
import test_tabs { BrowserTab, TestColor, css, open_blank_tab, wait }
import ./life/forest { Forest }
import ./scene/camera { Camera }
import ./world

pub data Visit { tab: BrowserTab, forest: Forest, camera: Camera }

// Opens the page in a tab that has a GPU, at five frames a second.
pub fn visit(width: Int = 920, height: Int = 575) -> Visit {
  tab = open_blank_tab()
  tab.add_gpu()
  tab.resize(width, height)
  tab.set_frame_rate(5)
  tab.visit("/")
  wait(600ms)

  var camera = Camera()
  camera.resize(vec2(F32(width), F32(height)))
  Visit { tab, forest: world.opening_forest(), camera }
}

pub fn Visit.color_at(self, place: Vec2) -> TestColor {
  pixel = @camera.pixel_of(place)
  @tab.color_at(css("canvas"), pixel.x, pixel.y)
}

pub fn is_water(color: TestColor) -> Bool { color.b > 75 and color.b > color.r + 25 }
