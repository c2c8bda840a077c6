// Whom or what the viewer is watching.
import shading { Vec2 }
import ./life/comparison { Comparison }
import ./life/floor
import ./life/forest { Forest }
import ./life/frog { Frog }
import ./rules/ledger { MotherId }
import ./rules/mother { PuddleId }

// A frog is small and quick, so a tap this near to her counts.
const reach: F32 = 24.0

// In choosing whom to show, each puddle that she has tasted counts as this much farther away.
const find_penalty: F32 = 120.0

pub type Subject = mother(MotherId) | puddle(PuddleId)

// A frog comes before the puddle that she's sitting by.
pub fn under(forest: Forest, at: Vec2, ticks: F64) -> Subject? {
  near = forest.frogs.filter(frog => frog.is_out() and (frog.place(ticks) - at).length() < reach)
  if near.min_by(frog => (frog.place(ticks) - at).length()) is some(frog) {
    return :mother(frog.id)
  }

  :puddle(try floor.puddle_at(forest.puddles, at))
}

// A mother who's near a place and early in her search, and so has most of her story ahead of her.
pub fn newcomer(forest: Forest, near: Vec2) -> MotherId? {
  forest.frogs
    .filter(frog => frog.errand is :seeking(_) | :tasting(_))
    .min_by(frog => {
      (frog.to - near).length()
        + F32(forest.nursery.ledger.mother(frog.id).finds.size) * find_penalty
    })?.id
}

// A mother is forgotten at the first dusk after the last of her young has met its fate.
pub fn Subject.exists(self, forest: Forest) -> Bool {
  self is not :mother(id) or forest.nursery.ledger.mothers.has(id)
}

// Whether its card stays open on a switch of forests. A mother's story may differ, so hers doesn't.
pub fn Subject.is_shared(self, forests: Comparison) -> Bool {
  self is :puddle(id) and forests.is_in_both(id)
}

// Where to point the camera. Once a mother has gone home, that's at her last nest.
pub fn Subject.place(self, forest: Forest, ticks: F64) -> Vec2? {
  match self {
    :puddle(id) => forest.puddles[id].at
    :mother(id) => {
      if forest.frog_abroad(id) is some(frog) { return frog.place(ticks) }
      forest.puddles[(try forest.nursery.ledger.mother(id).nests.last()).puddle].at
    }
  }
}

test "a tap finds a frog before her puddle, and nothing off the floor" {
  var forest = Forest(1)
  forest.run_for(100)
  frog =
    forest.frogs.first_where(frog => frog.errand is :tasting(_)) else panic("nobody is tasting")
  expect floor.puddle_at(forest.puddles, frog.to + frog.facing * 8.0) is not none
  expect under(forest, frog.to + frog.facing * 8.0, 100.0) == :mother(frog.id)
  expect under(forest, shading.vec2(-200.0, 0.0), 100.0) is none

  forest.run_for(400)
  expect under(forest, forest.puddles[7].at, 500.0) == :puddle(7)
  expect newcomer(forest, Vec2.zero()) is none
}
