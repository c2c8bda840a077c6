import ../rules/eggs { Fate }

// A forest in which a larva has just eaten, and that meal.
fn first_meal() -> (Forest, Passing) {
  var forest = Forest(1)
  loop {
    forest.step()
    if forest.nursery.passings.first_where(passing => passing.fate == :eaten) is some(meal) {
      return (forest, meal)
    }
  }
}

test "a ripple spreads from the jaws of a larva in that puddle, fades, and is gone within a second" {
  (forest, meal) = first_meal()
  puddle = forest.puddles[meal.brood.puddle]
  fresh = try strike(forest, meal, F64(meal.at), 5.0)
  later = try strike(forest, meal, F64(meal.at + 6), 5.0)
  expect poses(forest, 5.0).any(larva => {
    (larva.at - puddle.at).length() < puddle.water_radius()
      and (fresh.at - larva.at).dot(larva.facing) > size
      and (fresh.at - larva.at).length() < size * 1.5
  })

  expect fresh.color == blood and 0.0 < later.color.r < blood.r / 2.0
  expect later.at == fresh.at and later.radius > fresh.radius + 4.0
  expect strike(forest, meal, F64(meal.at + 10), 5.0) is none
}

test "there's no ripple for any other fate, or once the larvae have been netted" {
  var (forest, meal) = first_meal()
  for fate in [Fate.dried, :starved, :grown] {
    expect strike(forest, Passing { ..meal, fate }, F64(meal.at), 5.0) is none
  }

  expect forest.net_larvae(meal.brood.puddle) > 0
  expect strike(forest, meal, F64(meal.at), 5.0) is none
}
