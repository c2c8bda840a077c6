fn Forest.check_rules(self) {
  ledger = @nursery.ledger
  expect ledger.tally().total() == ledger.carried
  expect Family.all.sum(family => ledger.tally_of(family).total()) == ledger.carried

  // Every developing egg is in a brood, where it can be seen and can meet its fate.
  expect @nursery.broods.sum(brood => @nursery.size_of(brood)) == ledger.tally().developing
  for brood in @nursery.broods {
    expect ledger.mother(brood.mother).nests[brood.nest].puddle == brood.puddle
    expect calendar.is_night(brood.laid_at)
  }
}

test "for a week, every developing egg is in a brood that was laid by night" {
  var forest = Forest(1)
  for _ in 0..7 * 24 {
    forest.run_for(calendar.hour)
    forest.check_rules()
  }

  tally = forest.nursery.ledger.tally()
  expect tally.grown > 1000 and tally.dried > 0 and tally.starved > 0
  expect forest.nursery.ledger.mothers.size < 160
}

test "in one night, some mothers lay at once, some split their clutches and some go back" {
  var forest = Forest(each(1, 2)), went_back = Set<MotherId>()
  for _ in 0..calendar.day - 1 {
    forest.step()
    for frog in forest.frogs {
      if frog.errand is :going_back(_, _) { went_back.add(frog.id) }
    }
  }

  mothers = forest.nursery.ledger.mothers.values()
  expect mothers.size == 30 and forest.frogs.all(frog => frog.errand == :gone)
  expect mothers.any(mother => mother.finds.size == 1 and mother.eggs.unlaid == 0)
  expect mothers.any(mother => mother.nests.size >= 3)
  expect not went_back.is_empty()
}

test "a family with more adults sends out more mothers, and one with none still sends two" {
  var forest = Forest(1)
  forest.adults = [3000, 1500, 0, 0, 0]
  forest.run_for(calendar.day)
  expect Family.all.map(family => forest.mothers_of(family)) == [22, 12, 2, 2, 2]
}
