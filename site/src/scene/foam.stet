// Foam nests, which swell as they're whipped up and melt once their eggs have hatched.
import graphics { Fragment }
import shading { Quad, Rgb, Rgba, Vec2, black, noise, rgb, smoothstep, vec2, white }
import ../life/calendar
import ../life/forest { Forest }
import ../life/frog { whipping_ticks }
import ../life/nursery { Brood, foam_hours }
import ./colors { color_of }
import ./sky { Sky, shadow_way }
import ./water { cell_random }

const melting_hours: F32 = 8.0

// `tint` is the color of the eggs that show through it.
pub data Foam { at: Vec2, radius: F32, melted: F32, tint: Rgb, seed: F32 }

pub fn hours_since_hatching(brood: Brood, ticks: F64) -> F32 {
  F32(ticks - F64(brood.laid_at)) / F32(calendar.hour) - F32(foam_hours)
}

// A nest floats against the shore where it was laid, and follows the water in as that shrinks.
pub fn mooring(forest: Forest, brood: Brood) -> Vec2 {
  puddle = forest.puddles[brood.puddle]
  shore = puddle.water_radius() * water.stretch(puddle.at, brood.side)
  puddle.at + brood.side * max(shore - 6.0, 3.0)
}

// A nest's area goes with the number of eggs in it.
pub fn nests(forest: Forest, ticks: F64) -> List<Foam> {
  var foams = List<Foam>()
  for brood in forest.nursery.broods {
    melted = shading.saturate(hours_since_hatching(brood, ticks) / melting_hours)
    if melted == 1.0 { continue }
    mother = forest.nursery.ledger.mother(brood.mother)
    whipped = shading.saturate(F32(ticks - F64(brood.laid_at)) / F32(whipping_ticks))
    eggs = F32(mother.nests[brood.nest].laid) * whipped
    foams.push(Foam {
      at: mooring(forest, brood),
      radius: 3.0 + eggs.sqrt() * 1.25,
      melted,
      tint: color_of(mother.family),
      seed: F32(brood.laid_at % 500),
    })
  }

  foams
}

pub fn Foam.quad(self) -> Quad { Quad.square(@at, @radius * 1.15 + 4.0) }

pub fn Foam.color_at(self, pixel: Fragment, sky: Sky) -> Rgba {
  offset = pixel.position_2d() - @at
  (bubble, luck) = nearest_bubble(offset / 2.6 + @seed)

  // Its edge is made of bubbles, and as it melts they burst from the outside in.
  lumps = noise(offset * 0.2 + @seed) - 0.5
  reach = @radius * (1.0 + lumps * 0.35) * (1.0 - @melted * (0.6 + luck * 0.6))
  cover = sky.cover(offset.length() - reach + (bubble.length() - 0.4) * 2.6)
    * smoothstep(1.0, 0.85, @melted)

  // Single bubbles are too small to draw from far away.
  detail = smoothstep(1.1, 0.4, sky.pixel)
  dome = smoothstep(-0.4, 1.3, offset.dot(shadow_way) / @radius)
  hollow = smoothstep(-0.1, 0.7, bubble.dot(shadow_way) * 0.6 + bubble.length() * 0.6) * detail
  egg = smoothstep(0.3, 0.2, bubble.length()) * shading.step(0.7, luck) * (1.0 - @melted) * detail
  color = white.mix(rgb(0.42, 0.58, 0.72), dome * 0.55 + hollow * 0.45).mix(@tint, egg * 0.8)

  shadow = smoothstep(reach + 2.5, reach - 2.0, (offset - shadow_way * 1.5).length()) * 0.4
  alpha = max(cover, shadow * (1.0 - @melted))
  black.mix(color * sky.light().mix(white, 0.7), cover / max(alpha, 0.001)).with_alpha(alpha)
}

// Each square of a grid has one bubble. This gives the way from the nearest one's center, and a
// random number of its own.
fn nearest_bubble(at: Vec2) -> (Vec2, F32) {
  var nearest = vec2(9.0, 9.0), luck: F32 = 0.0
  for corner in 0..4 {
    cell = (at - 0.5).map(shading.floor) + vec2(F32(corner % 2), F32(corner / 2))
    (x, y) = (cell_random(cell, 0.0), cell_random(cell, 1.0))
    way = at - cell - 0.2 - vec2(x, y) * 0.6
    if way.length() < nearest.length() { (nearest, luck) = (way, shading.fract(x * 37.0)) }
  }

  (nearest, luck)
}
