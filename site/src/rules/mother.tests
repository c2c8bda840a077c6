fn safe_find(puddle: PuddleId) -> Find {
  Find { puddle, larvae: 0, tadpoles: 0, room: 50, dry_risk: 0 }
}

test "a clutch is followed from the mother, through two nests, to each fate" {
  var mother = Mother("Alba", :hedger, 60)
  mother.remember(safe_find(7))
  mother.remember(safe_find(3))
  mother.lay(3, 30)
  mother.lay(7, 20)
  mother.settle(0, :eaten, 4)
  mother.settle(0, :starved, 2)
  mother.settle(0, :grown, 24)
  mother.settle(1, :dried, 5)

  expect mother.eggs
    == Tally { unlaid: 10, developing: 15, eaten: 4, dried: 5, starved: 2, grown: 24 }
  expect mother.eggs.lost() == 11
  expect mother.nests == [
    Nest { puddle: 3, laid: 30, developing: 0, grown: 24 },
    Nest { puddle: 7, laid: 20, developing: 15 },
  ]
}
