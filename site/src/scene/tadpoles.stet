// Tadpoles. One is drawn for each that the ledger has, and the time alone says where it is.
import graphics { Fragment }
import math { tau }
import shading { Quad, Rgb, Rgba, Vec2, fract, random, rgb, smoothstep, vec2 }
import ../life/forest { Forest }
import ../life/nursery { maturity }
import ./colors { color_of }
import ./foam
import ./shapes { Pose, ellipse, limb, mirrored }
import ./sky { Sky }
import ./water

// How far its quad reaches, along it and across it.
const extent = vec2(3.9, 2.0)

// It has swum `spread` of the way out from its nest, and circles `center` within `reach`. `growth`
// runs from 0.0 for an egg to 1.0 for a froglet.
pub data Tadpole {
  center: Vec2,
  reach: F32,
  nest: Vec2,
  spread: F32,
  growth: F32,
  seed: F32,
  color: Rgb,
}

pub fn shoals(forest: Forest, ticks: F64) -> List<Tadpole> {
  var all = List<Tadpole>()
  for brood in forest.nursery.broods {
    if not brood.has_hatched() { continue }
    puddle = forest.puddles[brood.puddle]
    any_one = Tadpole {
      center: puddle.at,
      reach: max(puddle.water_radius() - 3.0, 0.5),
      nest: foam.mooring(forest, brood),
      spread: smoothstep(0.0, 1.5, foam.hours_since_hatching(brood, ticks)),
      growth: min(F32(brood.growth) / F32(maturity), 1.0),
      seed: 0.0,
      color: color_of(forest.family_of(brood.mother)),
    }

    for k in 0..forest.nursery.size_of(brood) {
      all.push(Tadpole { ..any_one, seed: random(brood.laid_at * 131 + brood.mother * 977 + k) })
    }
  }

  all
}

// Most of a shoal goes round the same way, each at its own distance and in little spurts.
fn Tadpole.place(self, time: F32) -> Vec2 {
  (a, b) = (fract(@seed * 61.0), fract(@seed * 907.0))
  way: F32 = if b < 0.2 { -1.0 } else { 1.0 }
  angle = @seed * tau + way * (time * (0.16 + b * 0.2) + (time * 1.3 + a * 50.0).sin() * 0.08)
  heading = shading.direction(angle)
  distance = @reach * (0.03 + a * 0.97).sqrt() * (0.86 + (time * 0.6 + b * 70.0).sin() * 0.12)
  @nest.mix(@center + heading * (distance * water.stretch(@center, heading)), @spread)
}

fn Tadpole.size(self) -> F32 { 0.6 + @growth * 1.1 }

pub fn Tadpole.quad(self, time: F32) -> Quad {
  at = @place(time)
  facing = (@place(time + 0.25) - at + vec2(0.001, 0.0)).normalize_or_zero()
  Pose { at, facing, size: @size() }.quad(extent.x, extent.y)
}

pub fn Tadpole.color_at(self, pixel: Fragment, sky: Sky) -> Rgba {
  at = (pixel.uv * 2.0 - 1.0) * extent
  wag = (sky.time * 11.0 + @seed * 99.0 + at.x * 1.5).sin() * min(at.x + 0.5, 0.0) * 0.2
  head = ellipse(at, vec2(0.1, 0.0), vec2(1.05, 0.8))
  tail = limb(at + vec2(0.0, wag), vec2(-0.7, 0.0), vec2(-3.4, 0.0), 0.38, 0.08)

  // The oldest have hind legs, and have begun to take on their family's color.
  age = smoothstep(0.75, 1.0, @growth)
  legs = limb(mirrored(at), vec2(-0.6, 0.4), vec2(-1.5, 0.4 + age * 0.8), 0.2 * age, 0.15 * age)
  dark = rgb(0.006, 0.008, 0.012).mix(@color * 0.3, age * smoothstep(0.0, -0.7, head))
  color = (@color * 0.6).mix(dark, smoothstep(-2.0, -0.6, at.x))
  (color * sky.light()).with_alpha(sky.cover(min(min(head, tail), legs + 1.0 - age) * @size()))
}

test "there's one for each of the ledger's young that has hatched" {
  var forest = Forest(1)
  forest.run_for(500)
  hatched = List.filled_by(forest.puddles.size, id => forest.nursery.tadpoles_in(id)).sum()
  expect 0 < hatched < forest.nursery.ledger.tally().developing
  expect shoals(forest, 500.0).size == hatched
}
