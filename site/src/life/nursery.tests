import ../rules/eggs { Tally }

// This has room for 90 tadpoles while it's full.
fn deep_puddle() -> Puddle { Puddle(Vec2.zero(), 30.0, 9000) }

// What has become of some nests, which were laid at once, in a puddle that stays as it is.
fn raise(nests: [Size], puddle: Puddle, hours: Size) -> Tally {
  var nursery = Nursery()
  for id, count in nests {
    nursery.admit(id, :wary, count)
    nursery.remember(id, puddle.taste(0, 0, 0))
    nursery.lay(id, 0, count, Vec2.zero(), 0)
  }

  for now in 0..=hours * calendar.hour { nursery.step(now, [puddle], Luck(1)) }
  expect nursery.young_in(0) == nursery.ledger.tally().developing
  nursery.ledger.tally()
}

fn with_larvae(count: Size) -> Puddle {
  var puddle = deep_puddle()
  for _ in 0..count { expect puddle.add_larva(1_000_000) }
  puddle
}

test "in a safe puddle every egg grows into a frog, but not before 34 hours" {
  expect raise([40], deep_puddle(), 34) == Tally { developing: 40 }
  expect raise([40], deep_puddle(), 44) == Tally { grown: 40 }
}

test "larvae can't reach eggs in foam, and then more larvae eat more tadpoles" {
  expect raise([40], with_larvae(6), 11) == Tally { developing: 40 }
  expect 17 <= raise([40], with_larvae(1), 50).eaten <= 25
  expect raise([40], with_larvae(4), 50) == Tally { eaten: 40 }
}

test "two broods share the larva's appetite between them" {
  expect 17 <= raise([20, 20], with_larvae(1), 50).eaten <= 25
}

test "foam outlasts a dry puddle, and tadpoles don't" {
  var dry = Puddle(Vec2.zero(), 30.0, 1)
  dry.step(0, false)
  expect raise([40], dry, 11) == Tally { developing: 40 }
  expect raise([40], dry, 12) == Tally { dried: 40 }
}

// The list of names is long enough only if mothers are forgotten this soon.
test "even the largest nest, laid at dawn and growing at its slowest, is gone by the fourth dusk" {
  var nursery = Nursery(), puddle = deep_puddle()
  nursery.admit(0, :hasty, Family.hasty.usual_clutch() + 10)
  nursery.remember(0, puddle.taste(0, 0, 0))
  nursery.lay(0, 0, nursery.ledger.carried, Vec2.zero(), calendar.night)
  for now in calendar.night..4 * calendar.day {
    nursery.step(now, [puddle], Luck(1))

    // This holds it to the least growth that `live_an_hour` claims.
    hours = (now - calendar.night) / calendar.hour
    for edit brood in nursery.broods {
      brood.growth = min(hours, foam_hours) * full_hour + max(hours - foam_hours, 0) * full_hour / 2
    }
  }

  expect nursery.ledger.tally() == Tally { grown: 78 }
}

test "a crowd grows slowly, and starves down to about what the puddle can feed" {
  expect raise([60, 60], deep_puddle(), 36).grown == 0
  end = raise([60, 60], deep_puddle(), 70)
  expect 85 <= end.grown <= 100 and end.starved == 120 - end.grown
}
