import shading { Vec2 }

const calm = Find { puddle: 30, larvae: 0, tadpoles: 0, room: 40, dry_risk: 0 }

expect found(Find { ..calm, room: 28 }) == "no larvae · no young, room for 28 · will last"

expect found(Find { ..calm, larvae: 1, tadpoles: 30, dry_risk: 50 })
  == "1 larva · 30 young, room for 40 · may dry"

expect found(Find { ..calm, dry_risk: 100 }) == "dry"

test "a find says what she counted, even after the puddle has dried" {
  var puddle = Puddle(Vec2.zero(), 35.3, 5500), mother = Mother("Alba", :wary, 50)
  mother.remember(puddle.taste(0, 101, 0))
  for now in 1..2000 { puddle.step(now, false) }
  expect unknown_to_her(mother.finds[0], puddle) == "It has dried out since."
  expect found(mother.finds[0]) == "no larvae · 101 young, room for 124 · will last"
}

test "what she finds of the water goes by the hours on the puddle's card" {
  (hours, words) = each((46, "will last"), (45, "should last"), (18, "drying fast"))
  var puddle = Puddle(Vec2.zero(), 20.0, 5500), now = 0
  while puddle.hours_left(now) != hours {
    now += 1
    puddle.step(now, false)
  }

  expect found(puddle.taste(0, 0, now)).ends_with(" · {words}")
}

expect progress_of(Nest { puddle: 0, laid: 30, developing: 30 }) == "30 laid"

expect progress_of(Nest { puddle: 0, laid: 30, developing: 5, grown: 21 })
  == "30 laid, 21 grown, 4 lost"

test "her story goes by her own numbers for the puddles" {
  var mother = Mother("Alba", :hedger, 50)
  mother.remember(calm)
  expect doing(mother, :seeking(8)) == "She's hopping to puddle 2."
  expect doing(mother, :going_back(30, 20)) == "She's going back to puddle 1."
  mother.lay(30, 20)
  expect doing(mother, :whipping(30, 20))
    == "She's splitting her clutch: 20 here, and 30 to carry on."
  expect doing(mother, :gone) == "She took 30 eggs home unlaid."
  mother.remember(Find { ..calm, puddle: 8 })
  mother.lay(8, 30)
  expect doing(mother, :gone) == "She laid all her eggs, in 2 nests."
}

test "a find that she'd rather have had is called too far, only while she's busy with a nest" {
  var mother = Mother("Alba", :hedger, 50)
  for find in [
    Find { ..calm, puddle: 1 },
    Find { ..calm, puddle: 2 },
    Find { ..calm, puddle: 3 },
    Find { ..calm, puddle: 4, room: 39 },
    Find { ..calm, puddle: 5, larvae: 1 },
  ] {
    mother.remember(find)
  }

  // She has a nest in the first, and knows that the second is gone.
  mother.lay(1, 20)
  mother.find_gone(2)
  (errand, too_far) = each(
    (Errand.going_back(5, 30), 2),
    (Errand.whipping(5, 30), 2),
    (Errand.whipping(4, 30), 1),
    (Errand.going_back(3, 30), 0),
    (Errand.tasting(5), 0),
    (Errand.leaving, 0),
  )
  expect mother.finds.filter(find => passed_over(mother, errand, find) is not none)
    == mother.finds[2..2 + too_far]
}

test "the viewer is told what has changed since she tasted" {
  var puddle = Puddle(Vec2.zero(), 20.0, 1)
  expect unknown_to_her(calm, puddle) is none
  expect puddle.add_larva(99)
  expect unknown_to_her(calm, puddle) == "It has 1 larva now."
  puddle.step(0, false)
  expect unknown_to_her(calm, puddle) == "It has dried out since."
  puddle.fill()
  expect unknown_to_her(calm, puddle) == "It has been filled in since."
}

test verdict {
  12_827 - 12_615, 3 => "212 more frogs than if left alone, since Night 3"
  -1200, 17          => "1,200 fewer frogs than if left alone, since Night 17"
  1, 1               => "1 more frog than if left alone, since Night 1"
  -1, 1              => "1 fewer frog than if left alone, since Night 1"
  0, 9               => "As many frogs as if left alone, since Night 9"
}

expect [1212, -30, 0].map(signed) == ["+1,212", "−30", "0"]

test meddling {
  []                             => "You didn't meddle."
  [(:dropped_larva, 6)]          => "You dropped 6 larvae."
  [(:dug, 1), (:called_rain, 1)] => "You dug 1 puddle and called for rain."
  [(:deepened, 2), (:netted, 1), (:called_rain, 3)] => "You deepened 2 puddles, netted 1 puddle and called for rain 3 times."
  [(:dug, 1), (:filled, 210)]    => "You dug 1 puddle and filled in 210 puddles."
  [(:shaded, 3), (:unshaded, 2)] => "You shaded 3 puddles and took away 2 leaves."
}
