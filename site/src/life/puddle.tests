fn puddle_of(depth: Depth) -> Puddle { Puddle(Vec2.zero(), 26.0, depth) }

fn dry_for(edit puddle: Puddle, days: Size) {
  for now in 0..days * calendar.day { puddle.step(now, false) }
}

test "shade more than halves what a day takes" {
  var sunny = puddle_of(5000), shaded = puddle_of(5000)
  shaded.toggle_shade()
  dry_for(edit sunny, 1)
  dry_for(edit shaded, 1)
  expect sunny.water == 2780 and shaded.water == 3980
}

// The hint for the Shade tool promises this.
test "shade slows the drying by day, and makes no difference by night" {
  for now in 0..calendar.day {
    var sunny = puddle_of(5000), shaded = puddle_of(5000)
    shaded.toggle_shade()
    sunny.step(now, false)
    shaded.step(now, false)
    expect if calendar.is_night(now) {
      shaded.water == sunny.water
    } else {
      shaded.water > sunny.water
    }
  }
}

test "a puddle that dries out loses its larvae, takes no more, and is filled again by a shower" {
  var puddle = puddle_of(2000)
  expect puddle.add_larva(9999)
  dry_for(edit puddle, 1)
  expect puddle.is_dry() and puddle.larvae.is_empty()
  expect not puddle.add_larva(9999)

  for now in 0..100 { puddle.step(now, true) }
  expect puddle.water == 2000
}

test "a taste tells of the larvae, the crowd and the risk of drying" {
  var puddle = puddle_of(2960)
  expect puddle.add_larva(9999) and puddle.add_larva(9999)
  expect puddle.hours_left(0) == 40
  expect puddle.taste(7, 12, 0)
    == Find { puddle: 7, larvae: 2, tadpoles: 12, room: 67, dry_risk: 20 }

  puddle.toggle_shade()
  expect puddle.taste(7, 12, 0).dry_risk == 0
  dry_for(edit puddle, 3)
  expect puddle.taste(7, 0, 0).dry_risk == 100
}

test "larvae leave when their time has come" {
  var puddle = puddle_of(2000)
  expect puddle.add_larva(10) and puddle.add_larva(30)
  expect puddle.release_larvae(10) == 1
  expect puddle.larvae == [30]
}

test "a puddle feeds fewer young as its water shrinks, and a mother finds that" {
  var puddle = puddle_of(2960)
  expect puddle.room() == 67

  // With a quarter of the water left, it has 0.25 ^ 0.6 of its area.
  dry_for(edit puddle, 1)
  expect puddle.water == 740 and puddle.taste(0, 0, 0).room == 29
}

test "a puddle that's filled in loses its water, leaf and larvae, and no shower brings it back" {
  var puddle = puddle_of(2000)
  puddle.toggle_shade()
  expect puddle.add_larva(9999)
  puddle.fill()
  for now in 0..100 {
    expect puddle.is_dry() and not puddle.is_shaded and puddle.larvae.is_empty()
    expect not puddle.add_larva(9999)
    puddle.step(now, true)
  }
}
