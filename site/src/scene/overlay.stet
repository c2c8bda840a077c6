// The outlines, trails and splashes that are drawn for the viewer's sake, and aren't in the forest.
import shading { Rgb, Vec2, rgb }
import ../life/floor
import ../life/forest { Forest }
import ../life/tool { Tool }
import ../rules/ledger { MotherId }
import ../watching { Subject }
import ./colors { color_of }
import ./glows { Glow }

pub const splash_seconds = 0.7

// The radius of the circle round a mother, which holds her even in mid-hop.
pub const frog_room: F32 = 25.0

const dot_spacing: F32 = 8.0
const chalk = rgb(0.75, 0.85, 0.9)

// The ripple that a tool has just left. Its `age` is in seconds, and goes on while time is paused.
pub data Splash { at: Vec2, age: F64 = 0.0 }

pub fn Splash.glow(self) -> Glow {
  spread = F32(@age / splash_seconds)
  Glow {
    at: @at,
    radius: 8.0 + spread.sqrt() * 45.0,
    color: chalk * (1.0 - spread).powi(2),
    line: 3.0,
  }
}

// Outlines the frog or the puddle that a tap would act on, or else the puddle that it would dig.
pub fn aim(forest: Forest, tool: Tool?, at: Vec2, ticks: F64) -> Glow? {
  if tool is none
      and watching.under(forest, at, ticks) is some(:mother(id))
      and forest.frog_abroad(id) is some(frog) {
    return frog_circle(frog.place(ticks), chalk * 0.3)
  }

  if floor.puddle_at(forest.puddles, at) is some(id) {
    return circle(forest.puddles[id].at, forest.puddles[id].radius, chalk * 0.3)
  }

  if tool != :dig { return none }
  site = try floor.site_near(forest.puddles, at)
  Glow { at: site.at, radius: site.radius, color: chalk * 0.6, line: 1.5 }
}

pub fn around(watched: Subject, forest: Forest, ticks: F64) -> List<Glow> {
  match watched {
    :puddle(id) => [circle(forest.puddles[id].at, forest.puddles[id].radius, chalk)]
    :mother(id) => trail(forest, id, ticks)
  }
}

// Dots lead through the puddles that she has tasted, and on to a circle around her.
fn trail(forest: Forest, id: MotherId, ticks: F64) -> List<Glow> {
  mother = forest.nursery.ledger.mother(id)
  var stops = mother.finds.map(find => forest.puddles[find.puddle].at), glows = List<Glow>()
  if forest.frog_abroad(id) is some(frog) {
    glows.push(frog_circle(frog.place(ticks), chalk))
    if frog.errand is :seeking(_) | :tasting(_) { stops.push(frog.place(ticks)) }
  }

  for k in 1..stops.size {
    (from, way) = (stops[k - 1], stops[k] - stops[k - 1])
    for dot in 0..(way.length() / dot_spacing).to_int_clamped(0, 1000) {
      at = from + way.normalize_or_zero() * (F32(dot) * dot_spacing)
      glows.push(Glow { at, radius: 0.6, color: color_of(mother.family) * 0.8, line: 1.8 })
    }
  }

  glows
}

fn frog_circle(at: Vec2, color: Rgb) -> Glow { Glow { at, radius: frog_room, color, line: 1.5 } }

// A circle that clears a puddle of this radius, and its ring.
fn circle(at: Vec2, radius: F32, color: Rgb) -> Glow {
  Glow { at, radius: radius * 1.2 + 8.0, color, line: 1.5 }
}
