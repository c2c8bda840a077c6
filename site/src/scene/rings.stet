// The ring that each puddle keeps. It's shared out among the families by how many of their frogs
// have climbed out there, and is thicker the more there have been.
import graphics { Fragment }
import math { tau }
import shading { Quad, Rgb, Rgba, Vec2, fract, smoothstep }
import ../life/forest { Forest }
import ../rules/family { Family }
import ./colors { color_of }
import ./sky { Sky }
import ./water

const gap_from_shore: F32 = 3.5
const widest: F32 = 4.6

// One family's part of a ring, which runs clockwise from the top. `from` and `to` are in turns.
pub data Arc { center: Vec2, radius: F32, width: F32, from: F32, to: F32, color: Rgb }

pub fn arcs(forest: Forest) -> List<Arc> {
  var all = List<Arc>()
  for id, puddle in forest.puddles {
    if puddle.is_filled { continue }
    counts = forest.nursery.ledger.survivors_by_family(id)
    total = F32(counts.sum())
    width = min(0.8 + total.sqrt() * 0.2, widest)
    var from: F32 = 0.0
    for k, count in counts {
      if count == 0 { continue }
      to = from + F32(count) / total
      radius = puddle.radius + gap_from_shore
      all.push(Arc { center: puddle.at, radius, width, from, to, color: color_of(Family.all[k]) })
      from = to
    }
  }

  all
}

pub fn Arc.quad(self) -> Quad { Quad.square(@center, (@radius + @width + 2.0) * 1.22) }

pub fn Arc.color_at(self, pixel: Fragment, sky: Sky) -> Rgba? {
  offset = pixel.position_2d() - @center
  turn = fract(offset.x.atan2(-offset.y) / tau)
  if turn < @from or turn > @to { return none }

  off_line = (offset.length() / water.stretch(@center, offset) - @radius).abs() - @width * 0.5
  to_end = min(turn - @from, @to - turn) * tau * @radius
  gap = if @to - @from > 0.999 { 1.0 } else { smoothstep(0.2, 0.8, to_end) }
  (@color * (0.72 + sky.day * 0.15)).with_alpha(sky.cover(off_line) * gap)
}

test "each family's arc is its share of the survivors, and the arcs close the ring" {
  var forest = Forest(1)
  forest.run_for(4000)
  (all, ledger) = (arcs(forest), forest.nursery.ledger)
  for id, puddle in forest.puddles {
    total = Family.all.sum(family => ledger.survivors_of(id, family))
    ring = all.filter(arc => arc.center == puddle.at)
    expect if ring.last() is some(arc) { arc.to.is_near(1.0, 0.001) } else { total == 0 }
    for family in Family.all {
      turns = ring.filter(arc => arc.color == color_of(family)).sum(arc => arc.to - arc.from)
      expect (turns * F32(total) - F32(ledger.survivors_of(id, family))).abs() < 0.01
    }
  }
}
