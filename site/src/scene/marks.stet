// What's drawn for the viewer's sake, and isn't part of the forest.
import shading { Rgb, Vec2, rgb }
import ../life/floor
import ../life/forest { Forest }
import ../life/tool { Tool }
import ./glows { Glow }

pub const splash_seconds = 0.7
const chalk = rgb(0.75, 0.85, 0.9)

// The mark that a tool has just left. Its `age` is in seconds, and goes on while time is paused.
pub data Splash { at: Vec2, age: F64 = 0.0 }

pub fn Splash.glow(self) -> Glow {
  spread = F32(@age / splash_seconds)
  Glow {
    at: @at,
    radius: 8.0 + spread.sqrt() * 45.0,
    color: chalk * (1.0 - spread).powi(2),
    line: 3.0,
  }
}

// Outlines the puddle that a tap would act on, or else the one that it would dig.
pub fn aim(forest: Forest, tool: Tool?, at: Vec2) -> Glow? {
  if floor.puddle_at(forest.puddles, at) is some(id) {
    return circle(forest.puddles[id].at, forest.puddles[id].radius, chalk * 0.3)
  }

  if tool != :dig { return none }
  site = try floor.site_near(forest.puddles, at)
  Glow { at: site.at, radius: site.radius, color: chalk * 0.6, line: 1.5 }
}

// A circle that clears a puddle of this radius, and its ring.
fn circle(at: Vec2, radius: F32, color: Rgb) -> Glow {
  Glow { at, radius: radius * 1.2 + 8.0, color, line: 1.5 }
}
