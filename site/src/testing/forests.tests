// Forests for tests to start from, and ways to find things in them.
import shading { Vec2 }
import ../life/calendar
import ../life/comparison { Comparison }
import ../life/floor
import ../life/forest { Forest }
import ../life/frog { Frog }
import ../rules/mother { Find }

// The opening forest at the same hour of the first night that follows a shower, and that has no
// other for a day and a half. Which night that is changes with almost any rule.
pub fn dry_spell() -> Forest {
  var forest = Forest.opening()
  loop {
    var later = copy forest
    later.run_for(36 * calendar.hour)
    is_fresh = forest.now - forest.weather.ends < calendar.day
    if is_fresh and later.weather.ends == forest.weather.ends { return forest }
    forest.run_for(calendar.day)
  }
}

// A first visit, with every puddle but each 22nd filled in at once.
pub fn ten_puddles_on_night_3() -> Forest {
  var forest = Forest.opening()
  for id in 0..floor.starting_puddles {
    if id % 22 != 0 { expect forest.fill(id) }
  }

  forest
}

// Night 9, after larvae on Night 3, and a leaf and rain on Day 4. The rain counts for most.
pub fn meddled() -> Comparison {
  var forests = Comparison(Forest.opening())
  infest_largest(edit forests, 20)
  forests.run_for(calendar.day + 12 * calendar.hour)
  forests.use(:shade, forests.own.puddles[0].at)
  forests.call_rain()
  forests.run_for(4 * calendar.day + 12 * calendar.hour)
  forests
}

// Gives this many of the largest wet puddles all the larvae that they can hold.
pub fn infest_largest(edit forests: Comparison, count: Size) {
  for at in wet_places(forests.own)[..count] {
    for _ in 0..6 {
      forests.use(:larvae, at) catch :full_of_larvae {}
    }
  }
}

// Where the wet puddles lie, from the largest down.
pub fn wet_places(forest: Forest) -> List<Vec2> {
  forest.puddles
    .filter(puddle => not puddle.is_dry())
    .sorted_by(puddle => -puddle.radius)
    .map(puddle => puddle.at)
}

pub fn frog_named(forest: Forest, name: Str) -> Frog {
  forest.frogs.first_where(frog => forest.name_of(frog.id) == name) else panic("she isn't out")
}

// A mother near the middle who has just turned back for her first nest, and the find that it's in.
pub fn returning_mother(forest: Forest) -> (Frog, Find)? {
  for frog in forest.frogs {
    :going_back(puddle, _) = frog.errand else continue
    mother = forest.nursery.ledger.mother(frog.id)
    find = try mother.finds.first_where(find => find.puddle == puddle)
    is_central = (frog.to - floor.size / 2.0).length() < 400.0
    if is_central
        and mother.nests.is_empty()
        and find.larvae == 0
        and forest.puddles[puddle].larvae.is_empty() {
      return (frog, find)
    }
  }

  none
}
