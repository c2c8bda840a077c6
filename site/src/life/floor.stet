// The forest floor, and where its puddles lie. A frog is about 20 units long.
import random { Rng }
import shading { Vec2, vec2 }
import ../rules/mother { PuddleId }
import ./puddle { Puddle }

pub const size = vec2(1840.0, 1150.0)

pub const starting_puddles = 220
const smallest_radius: F32 = 13.0
const largest_radius: F32 = 42.0
const largest_dug: F32 = 30.0

// How far a new puddle may be nudged from where the viewer asked for it.
const nudge: F32 = 28.0

// A puddle isn't round, so its shore and its ring need this much more than its radius.
const shore_scale: F32 = 1.22
const ring_room: F32 = 6.0

// The room between two puddles may differ by this much, according to which it's measured from.
const rounding: F32 = 0.01

pub fn random_place(edit rng: Rng) -> Vec2 {
  (x, y) = rng.float32_pair()
  vec2(x, y) * size
}

// The largest puddles are placed first, while there's room for them. They tend to be deeper too.
pub fn scatter_puddles(edit rng: Rng) -> List<Puddle> {
  var puddles = List<Puddle>()
  while puddles.size < starting_puddles {
    bigness = (1.0 - F32(puddles.size) / F32(starting_puddles)).powi(2)
    radius = shading.mix(smallest_radius + 2.0, largest_radius, bigness)
    at = random_place(edit rng)
    if largest_fit(puddles, at) < radius { continue }
    depth = 1700 + rng.below(4200) + (bigness * 2400.0).to_int_clamped(0, 2400)
    puddles.push(Puddle(at, radius, depth))
  }

  puddles
}

// The radius of the largest puddle that would fit here, clear of the others and of the edge.
fn largest_fit(puddles: [Puddle], at: Vec2) -> F32 {
  to_edge = min(min(at.x, size.x - at.x), min(at.y, size.y - at.y))
  (min(to_edge, distance_to_puddles(puddles, at)) - ring_room) / shore_scale
}

pub fn distance_to_puddles(puddles: [Puddle], at: Vec2) -> F32 {
  var least = F32.infinity()
  for puddle in puddles {
    least = min(least, (puddle.at - at).length() - footprint(puddle))
  }

  least
}

pub data Site { at: Vec2, radius: F32 }

// Where a puddle could be dug. The floor is crowded, so this looks around for a better fit.
pub fn site_near(puddles: [Puddle], wanted: Vec2) -> Site? {
  (tries, golden_angle) = (40, F32(2.4))
  in_the_way = puddles.filter(puddle => not puddle.is_filled)
  sites = List.filled_by(tries, k => {
    at = wanted + shading.direction(F32(k) * golden_angle) * (nudge * (F32(k) / F32(tries)).sqrt())
    Site { at, radius: min(largest_fit(in_the_way, at), largest_dug) }
  })

  best = sites
    .filter(site => site.radius >= smallest_radius)
    .max_by(site => site.radius - (site.at - wanted).length() * 0.2)
  if best is not none { return best }

  // Those tries can all miss a snug place, but one where a puddle used to be is known to fit.
  for bed in puddles {
    if not bed.is_filled or not covers(bed, wanted) { continue }
    fit = largest_fit(in_the_way, bed.at)
    if fit > smallest_radius - rounding {
      return Site { at: bed.at, radius: min(fit, largest_dug) }
    }
  }

  none
}

fn footprint(puddle: Puddle) -> F32 { puddle.radius * shore_scale + ring_room }

fn covers(puddle: Puddle, at: Vec2) -> Bool { (puddle.at - at).length() < footprint(puddle) }

pub fn puddle_at(puddles: [Puddle], at: Vec2) -> PuddleId? {
  puddles.find_where(puddle => not puddle.is_filled and covers(puddle, at))
}

test "there are hundreds of puddles, which lie on the floor and don't touch" {
  var rng = random.new(each(1, 2, 3))
  puddles = scatter_puddles(edit rng)
  expect puddles.size >= 200
  for id, one in puddles {
    expect one.radius < one.at.x < size.x - one.radius
    expect one.radius < one.at.y < size.y - one.radius
    expect puddles[..id].all(other => (other.at - one.at).length() > other.radius + one.radius)
    expect puddle_at(puddles, one.at + vec2(one.radius, 0.0)) == id
  }
}

test "most bare ground has room for a puddle nearby, which touches no other" {
  var rng = random.new(1)
  puddles = scatter_puddles(edit rng)
  bare =
    List.filled_by(500, _ => random_place(edit rng)).filter(at => puddle_at(puddles, at) is none)
  sites = bare.filter_map(at => site_near(puddles, at))
  expect sites.size * 10 > bare.size * 7
  for site in sites {
    expect puddles.all(other => (other.at - site.at).length() > other.radius + site.radius)
  }
}

test "where any puddle has been filled in there's none, and there's room to dig another" {
  var rng = random.new(each(1, 2, 3))
  puddles = scatter_puddles(edit rng)
  for id, puddle in puddles {
    var after = copy puddles
    after[id].fill()
    expect puddle_at(after, puddle.at) is none and site_near(after, puddle.at) is not none
  }
}

test "however full the floor, any tap on a filled bed has room, unless one dug since lies over it" (
  seed: u8,
) {
  set_time_limit(120s)
  var rng = random.new(seed), puddles = scatter_puddles(edit rng), beds = List<(Puddle, Size)>()
  for k in 0..500 {
    at = random_place(edit rng)
    if puddle_at(puddles, at) is some(id) {
      if k < 400 { continue }
      puddles[id].fill()
      beds.push((puddles[id], puddles.size))
    } else if site_near(puddles, at) is some(site) {
      puddles.push(Puddle(site.at, site.radius, 1))
    }
  }

  // The smallest puddles are the snuggest.
  for id, puddle in copy puddles {
    if puddle.is_filled or puddle.radius > 14.0 { continue }
    puddles[id].fill()
    beds.push((puddles[id], puddles.size))
  }

  standing = puddles.filter(puddle => not puddle.is_filled)
  for (bed, dug_before) in beds {
    is_taken = puddles[dug_before..].any(later => {
      not later.is_filled and (later.at - bed.at).length() < footprint(later) + footprint(bed)
    })

    for reach in [F32(0.0), 0.1, 0.7, 1.2] {
      tap = bed.at + shading.direction(F32(rng.float() * 6.3)) * (bed.radius * reach)
      site = site_near(puddles, tap)
      expect is_taken or (site is not none and puddle_at(puddles, tap) is none)
      found = site else continue
      expect standing.all(other => {
        (other.at - found.at).length() > (other.radius + found.radius) * 1.22 + 11.9
      })
    }
  }
}
