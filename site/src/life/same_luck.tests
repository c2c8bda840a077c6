// Tests that run a forest that has been meddled in beside one that has not.
import shading { Vec2, vec2 }
import ../rules/ledger { MotherId }
import ../rules/mother { PuddleId }
import ./calendar
import ./floor
import ./forest { Forest }
import ./nursery { Brood }
import ./tool { Tool }

// The young in each puddle.
fn broods_by_puddle(forest: Forest) -> List<List<(Brood, Size)>> {
  var lists = List.filled(forest.puddles.size, List<(Brood, Size)>())
  for brood in forest.nursery.broods {
    lists[brood.puddle].push((brood, forest.nursery.size_of(brood)))
  }

  lists
}

// The puddles whose water, leaf, larvae or young differ, or that only the first forest has.
fn differences(touched: Forest, alone: Forest) -> List<Int> {
  (young, young_alone) = (broods_by_puddle(touched), broods_by_puddle(alone))
  List.filled_by(touched.puddles.size, id => id).filter(id => {
    alone.puddles.get(id) != touched.puddles[id] or young[id] != young_alone[id]
  })
}

// Where a mother has nests, where she's going, and where she may have been tasting a tick ago.
fn haunts(forest: Forest, id: MotherId) -> List<PuddleId> {
  mother = forest.nursery.ledger.mother(id)
  var puddles = mother.nests.map(nest => nest.puddle)
  frog = forest.frog_abroad(id) else return puddles
  if frog.errand is :seeking(puddle) | :going_back(puddle, _) { puddles.push(puddle) }
  if frog.began == forest.now and mother.finds.last() is some(find) { puddles.push(find.puddle) }
  puddles
}

fn fares_the_same(touched: Forest, alone: Forest, id: MotherId) -> Bool {
  (one, other) = (touched.nursery.ledger.mother(id), alone.nursery.ledger.mother(id))
  (one.carried, one.eggs) == (other.carried, other.eggs)
    and one.finds == other.finds
    and one.nests == other.nests
    and touched.frog_abroad(id) == alone.frog_abroad(id)
}

fn first_hiding_place(forest: Forest, id: MotherId) -> Vec2? {
  frog = try forest.frogs.first_where(frog => frog.id == id)
  if frog.wakes == forest.now { frog.from } else { none }
}

// Runs both forests, and expects each creature that parts from its twin to have just met a puddle
// that differs. Returns the mothers who have parted.
fn run_side_by_side(edit touched: Forest, edit alone: Forest, ticks: Size) -> Set<MotherId> {
  var parted = Set<MotherId>(), parted_flies = Set<Size>(), before = differences(touched, alone)
  for _ in 0..ticks {
    touched.step()
    alone.step()
    after = differences(touched, alone)
    differing = Set.of(before + after)
    before = after

    for id, _ in touched.nursery.ledger.mothers {
      if parted.has(id) or not alone.nursery.ledger.mothers.has(id) { continue }
      if fares_the_same(touched, alone, id) { continue }
      dug = first_hiding_place(alone, id).map(at => floor.puddle_at(touched.puddles, at))
      filled = first_hiding_place(touched, id).map(at => floor.puddle_at(alone.puddles, at))
      met = haunts(touched, id) + haunts(alone, id)
      expect met.any(puddle => differing.has(puddle))
        or (dug is some(some(puddle)) and puddle >= alone.puddles.size)
        or (filled is some(some(gone)) and touched.puddles[gone].is_filled)
        or (alone.frog_abroad(id)?.errand is some(:tasting(sought))
          and touched.puddles[sought].is_filled)
      parted.add(id)
    }

    if calendar.is_dawn(alone.now) { parted_flies.clear() }
    for fly in touched.dragonflies {
      twin = alone.dragonflies.first_where(other => other.number == fly.number) else continue
      if fly.number == 0 or fly == twin or not parted_flies.add(fly.number) { continue }
      expect differing.any(
        id => touched.puddles[id].at == fly.to or touched.puddles[id].at == twin.to
      )
    }
  }

  parted
}

type Touches = List<(Tool, u8, u8)> where 1 <= it.size <= 6

test "whatever is done elsewhere, each mother, brood and dragonfly fares the same until it meets it" (
  seed: u8,
  touches: Touches,
) {
  set_time_limit(120s)
  var alone = Forest(seed)
  alone.run_for(calendar.day + 2 * calendar.hour)
  var touched = copy alone
  for (tool, x, y) in touches {
    at = vec2(100.0 + F32(x) * 6.4, 100.0 + F32(y) * 3.7)
    nearest = try alone.puddles.min_by(puddle => (puddle.at - at).length())
    _ = tool.use(edit touched, if tool == :dig { at } else { nearest.at }) catch _ {}
  }

  parted = run_side_by_side(edit touched, edit alone, 2 * calendar.day)
  expect parted.size < 100
}

test "six larvae at dusk change the night only for the mothers who come to a puddle that differs" {
  var alone = Forest(1)
  alone.run_for(3 * calendar.day)
  var touched = copy alone
  hunted = try List.filled_by(alone.puddles.size, id => id).first_where(id => {
    alone.nursery.tadpoles_in(id) > 0 and alone.puddles[id].larvae.is_empty()
  })

  for _ in 0..6 { expect touched.drop_larva(hunted) }
  parted = run_side_by_side(edit touched, edit alone, calendar.night)
  expect 0 < alone.frogs.count(frog => parted.has(frog.id)) < 10
  expect alone.puddles[hunted].larvae.is_empty()
  expect touched.nursery.young_in(hunted) < alone.nursery.young_in(hunted)
}
