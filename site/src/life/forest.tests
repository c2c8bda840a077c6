import shading { vec2 }
import ../rules/choice
import ../rules/eggs { Fate, Tally }
import ../testing/doings { Doing, Place, carry_out }
import ../testing/forests { frog_named, ten_puddles_on_night_3 }
import ./comparison { Comparison }
import ./tool { Tool }

fn Forest.check_rules(self) {
  ledger = @nursery.ledger
  expect ledger.tally().total() == ledger.carried
  expect Family.all.sum(family => ledger.tally_of(family).total()) == ledger.carried

  // Every developing egg is in a brood, where it can be seen and can meet its fate.
  expect @nursery.broods.sum(brood => @nursery.size_of(brood)) == ledger.tally().developing
  for brood in @nursery.broods {
    expect ledger.mother(brood.mother).nests[brood.nest].puddle == brood.puddle
    expect calendar.is_night(brood.laid_at) and not @puddles[brood.puddle].is_filled
  }

  // The crowd that a mother tastes, and that a card shows, is all that the nests there still have.
  var crowds = List.filled(@puddles.size, 0)
  for _, mother in ledger.mothers {
    for nest in mother.nests { crowds[nest.puddle] += nest.developing }
  }

  for id, crowd in crowds { expect @nursery.young_in(id) == crowd }

  // A mother tastes a puddle, or lays in it, only from its shore.
  for frog in @frogs {
    if frog.errand is :tasting(id) | :whipping(id, _) {
      expect (frog.place(F64(@now)) - @puddles[id].at).length() < @puddles[id].radius + 5.1
    }
  }
}

test "for a week, every developing egg is in a brood that was laid by night" {
  var forest = Forest(1)
  for _ in 0..7 * 24 {
    forest.run_for(calendar.hour)
    forest.check_rules()
  }

  tally = forest.nursery.ledger.tally()
  expect tally.grown > 1000 and tally.eaten > 0 and tally.dried > 0 and tally.starved > 0
  expect forest.nursery.ledger.mothers.size < 240
}

// The froglets and the ripples are drawn from the passings.
test "each tick's passings are just what each family's totals gained in it" {
  var forest = Forest(1)
  for _ in 0..3 * calendar.day {
    before = Family.all.map(family => forest.nursery.ledger.tally_of(family))
    forest.step()
    for k, family in Family.all {
      after = forest.nursery.ledger.tally_of(family)
      fresh = forest.nursery.passings.filter(
        passing => passing.at == forest.now and passing.family == family
      )
      shown = Fate.all.map(fate => fresh.sum(passing => if passing.fate == fate {
        passing.count
      } else {
        0
      }))

      expect shown == [
        after.eaten - before[k].eaten,
        after.dried - before[k].dried,
        after.starved - before[k].starved,
        after.grown - before[k].grown,
      ]
    }
  }

  tally = forest.nursery.ledger.tally()
  expect tally.eaten > 0 and tally.dried > 0 and tally.starved > 0 and tally.grown > 0
}

test "at dusk, the only mothers left from earlier nights are those whose young are developing" {
  var forest = Forest(1)
  for _ in 0..5 {
    forest.run_for(calendar.day)
    for id, mother in forest.nursery.ledger.mothers {
      is_new = forest.frogs.any(frog => frog.id == id)
      has_just_finished = forest.nursery.passings.any(
        passing => passing.brood.mother == id and passing.at == forest.now
      )
      expect is_new or has_just_finished or mother.eggs.developing > 0
    }
  }
}

test "in a month of rain, no two mothers share a name, and none changes hers" {
  var forest = Forest(each(1, 2)), first_names = Map<MotherId, Text>()
  for hour in 0..30 * 24 {
    if hour % 24 == 0 { forest.call_rain() }
    forest.run_for(calendar.hour)
    holders =
      Set.of(forest.frogs.map(frog => frog.id) + forest.nursery.broods.map(brood => brood.mother))
    var held = Set<Text>()
    for id in holders {
      expect held.add(forest.name_of(id))
      expect first_names.get_or_insert(id, forest.name_of(id)) == forest.name_of(id)
    }
  }

  expect first_names.size > 1500
}

test "in one night, some mothers lay at once, some split their clutches and some go back" {
  var forest = Forest(each(1, 2)), went_back = Set<MotherId>()
  for _ in 0..calendar.day - 1 {
    forest.step()
    for frog in forest.frogs {
      if frog.errand is :going_back(_, _) { went_back.add(frog.id) }
    }
  }

  mothers = forest.nursery.ledger.mothers.values()
  expect mothers.size == 60 and forest.frogs.all(frog => frog.errand == :gone)
  expect mothers.any(mother => mother.finds.size == 1 and mother.eggs.unlaid == 0)
  expect mothers.any(mother => mother.nests.size >= 3)
  expect not went_back.is_empty()
}

test "a mother who splits her clutch always reaches another puddle with the rest" (seed: u8) {
  var forest = Forest(seed), carrying = Set<MotherId>(), splits = 0
  for _ in 0..3 * calendar.day {
    forest.step()
    for frog in forest.frogs {
      has_eggs = forest.nursery.ledger.mother(frog.id).eggs.unlaid > 0
      match frog.errand {
        :whipping(_, _) if has_eggs => if carrying.add(frog.id) { splits += 1 }
        :whipping(_, _) | :tasting(_) => _ = carrying.swap_remove(frog.id)
        :leaving => expect not carrying.has(frog.id)
        else => {}
      }
    }
  }

  expect splits >= 30
}

test "in a month, no mother turns for home by night with eggs and a taste to spare" {
  var forest = Forest(each(1..=4)), late_searches = 0
  for _ in 0..30 * calendar.day {
    forest.step()
    if not calendar.is_night(forest.now) { continue }
    for frog in forest.frogs {
      if frog.began != forest.now { continue }
      mother = forest.nursery.ledger.mother(frog.id)
      expect frog.errand != :leaving or mother.eggs.unlaid == 0 or mother.finds.size == 5
      if frog.errand is :seeking(_) and calendar.until_dawn(forest.now) <= 110 {
        late_searches += 1
      }
    }
  }

  expect late_searches > 0
}

// A frog's claims are about the puddles that she's handed, which could be out of date.
test "a find is the forest's puddle in that very tick, though the viewer keeps meddling" (
  seed: u8,
) {
  var forest = Forest(seed), rng = random.new(seed), tastes = 0
  for _ in 0..calendar.night {
    tasters = forest.frogs.filter(frog => frog.errand is :tasting(_))
    for frog in tasters {
      :tasting(id) = frog.errand else continue
      match rng.below(20) {
        0 => _ = forest.drop_larva(id)
        1 => _ = forest.net_larvae(id)
        2 => forest.toggle_shade(id)
        else => {}
      }
    }

    forest.step()
    for frog in tasters {
      if frog.ends != forest.now or calendar.is_dawn(forest.now) { continue }
      find = try forest.nursery.ledger.mother(frog.id).finds.last()
      expect frog.errand == :tasting(find.puddle)
      expect find == forest.puddles[find.puddle].taste(find.puddle, find.tadpoles, forest.now)
      tastes += 1
    }
  }

  expect tastes >= 60
}

test "a family with more adults sends out more mothers, and one with none still sends two" {
  var forest = Forest(1)
  forest.adults = [3000, 1500, 0, 0, 0]
  forest.run_for(calendar.day)
  expect Family.all.map(family => forest.mothers_of(family)) == [35, 18, 2, 2, 2]
  expect forest.history == [[12, 12, 12, 12, 12], [35, 18, 2, 2, 2]]
}

// It counts round those that haven't been filled in, since a tap can reach no others.
fn Forest.nth_puddle(self, k: u8) -> PuddleId {
  ids = List.filled_by(@puddles.size, id => Size(id)).filter(id => not @puddles[id].is_filled)
  ids[Int(k) % ids.size]
}

// A tap at random seldom finds a puddle, so half of these aim at one. The rest may be off the
// floor.
type Aim = puddle(u8) | ground(x: u8, y: u8)

Aim is Place {
  fn on(self, forest: Forest) -> Vec2 {
    match self {
      :puddle(k) => forest.puddles[forest.nth_puddle(k)].at
      :ground(x, y) => vec2(F32(x), F32(y)) * 8.0 - 50.0
    }
  }
}

// It's the tools that might lose an egg, so each turn begins with a tap.
test "whatever the viewer does, every egg is accounted for" (turns: List<(Tool, Aim, Doing<Aim>)>) {
  set_time_limit(120s)
  var forests = Comparison(Forest(3))
  forests.run_for(6 * calendar.hour)
  for (tool, aim, next) in turns {
    for doing in [Doing<Aim>.tap(tool, aim), next] {
      carry_out(doing, edit forests) catch _ {}
      forests.own.check_rules()
    }
  }
}

type TimeOfDay = Tick where it < calendar.day

test "until it rains, each puddle dries in the hour that was forecast" (start: TimeOfDay) {
  var forest = Forest(1)
  forest.run_for(start)
  for id in 0..forest.puddles.size by 2 { forest.toggle_shade(id) }
  forecasts = forest.puddles.map(puddle => puddle.hours_left(forest.now))

  var hours = 0
  while not forest.weather.is_raining(forest.now) {
    for id, puddle in forest.puddles { expect puddle.is_dry() == (hours >= forecasts[id]) }
    forest.run_for(calendar.hour)
    hours += 1
  }

  expect forecasts.any(forecast => forecast < hours)
}

test "a shower fills every puddle, shaded or not, and the forecast in its last moment comes true" {
  var forest = Forest(1)
  forest.run_for(calendar.night + 2 * calendar.hour)
  for id in 0..forest.puddles.size by 2 { forest.toggle_shade(id) }
  forest.call_rain()
  while forest.weather.is_raining(forest.now + 1) { forest.step() }
  expect forest.puddles.all(puddle => puddle.water == puddle.depth)

  forecasts = forest.puddles.map(puddle => puddle.hours_left(forest.now))
  for hours in 0..=24 {
    for id, puddle in forest.puddles { expect puddle.is_dry() == (hours >= forecasts[id]) }
    forest.run_for(calendar.hour)
  }

  expect forecasts.any(forecast => forecast <= 24)
}

fn forest_with_new_puddle(now: Tick) -> (Forest, PuddleId) {
  var forest = Forest(1)
  forest.run_for(now)
  var rng = random.new(2)
  loop {
    if forest.dig(floor.random_place(edit rng)) is some(id) { return (forest, id) }
  }
}

test "how long a puddle lasts depends on whether it's dug or deepened at dusk or at dawn" {
  (now, dug, shaded, deepened) = each((calendar.day, 66, 134, 100), (calendar.night, 54, 127, 97))
  var (forest, id) = forest_with_new_puddle(now)
  expect forest.puddles[id].hours_left(now) == dug
  forest.toggle_shade(id)
  expect forest.puddles[id].hours_left(now) == shaded
  forest.deepen(0)
  expect forest.puddles[0].hours_left(now) == deepened
}

test "a puddle that's dug at dawn has 44 hours left at dusk, and is dry when those are up" {
  var (forest, id) = forest_with_new_puddle(calendar.night)
  forest.run_for(10 * calendar.hour)
  expect forest.puddles[id].hours_left(forest.now) == 44

  // The forest would have a shower before then, so the puddle goes on by itself.
  var puddle = copy forest.puddles[id]
  last_hour = forest.now + 43 * calendar.hour
  for now in forest.now + 1..=last_hour { puddle.step(now, false) }
  expect puddle.hours_left(last_hour) == 1 and not puddle.is_dry()
  for now in last_hour + 1..=last_hour + calendar.hour { puddle.step(now, false) }
  expect puddle.is_dry()
}

test "a puddle can't be dug in another, or off the floor, and frogs find those that are dug" {
  var forest = Forest(1)
  expect forest.dig(forest.puddles[0].at) is none and forest.dig(vec2(-60.0, 300.0)) is none

  natural = forest.puddles.size
  var rng = random.new(2)
  for _ in 0..300 { _ = forest.dig(floor.random_place(edit rng)) }
  forest.run_for(calendar.night)
  expect forest.nursery.broods.any(brood => brood.puddle >= natural)
}

test "the net takes every larva, even one that has just been dropped" {
  var forest = Forest(1)
  expect forest.drop_larva(5) and forest.drop_larva(5)
  expect forest.net_larvae(5) == 2 and forest.puddles[5].larvae.is_empty()
}

test "a larva that's dropped by night flies off at dawn, three days on" {
  var forest = Forest(1)
  forest.deepen(5)
  expect forest.drop_larva(5)
  forest.run_for(3 * calendar.day + calendar.night - 1)
  expect forest.puddles[5].larvae.has(3 * calendar.day)

  forest.step()
  expect not forest.puddles[5].larvae.has(3 * calendar.day)
  expect forest.dragonflies.any(fly => fly.from == forest.puddles[5].at)
}

// The family that has raised the largest share of its eggs, over sixteen forests, after a month in
// which `meddle` is called each day. In one forest alone, luck often decides it.
fn best_family(meddle: fn(edit Forest)) -> Family? {
  var tallies = List.filled(family_count, Tally {})
  for seed in 1..=16 {
    var forest = Forest(seed)
    for _ in 0..30 {
      meddle(edit forest)
      forest.run_for(calendar.day)
    }

    for k, family in Family.all { tallies[k].add(forest.nursery.ledger.tally_of(family)) }
  }

  Family.all.max_by(family => F64(tallies[Int(family)].grown) / F64(tallies[Int(family)].total()))
}

fn Forest.net_all(edit self) {
  for id in 0..@puddles.size { _ = @net_larvae(id) }
}

test "the wary do best among larvae, the prudent in drought, and loners where only crowds matter" {
  set_time_limit(120s)
  expect best_family((edit forest) => {
    forest.call_rain()
    for id in 0..forest.puddles.size by 2 { _ = forest.drop_larva(id) }
  }) == :wary

  expect best_family((edit forest) => forest.net_all()) == :prudent
  expect best_family((edit forest) => {
    forest.call_rain()
    forest.net_all()
  }) == :loner
}

test "a mother has the same id and name, though another family has sent out fewer" {
  var usual = Forest(1), changed = Forest(1)
  changed.adults[Int(Family.wary)] = 0
  usual.run_for(calendar.day)
  changed.run_for(calendar.day)
  expect changed.mothers_of(:wary) == 2 and changed.frogs.size < usual.frogs.size
  for frog in changed.frogs {
    expect usual.family_of(frog.id) == changed.family_of(frog.id)
    expect usual.name_of(frog.id) == changed.name_of(frog.id)
  }
}

test "the last 60 nights are listed, each with the eggs of the mothers who came out on it" {
  var forest = Forest(1), carried = List<Int>()
  var nights = Map<MotherId, Int>(), latest = Map<MotherId, Tally>()
  for tonight in 1..=65 {
    ledger = forest.nursery.ledger
    for frog in forest.frogs { nights[frog.id] = tonight }
    carried.push(forest.frogs.sum(frog => ledger.mother(frog.id).carried))

    first = if tonight == 65 { 6 } else if tonight == 64 { 5 } else { max(tonight - 59, 1) }
    expect ledger.listed_nights() == List.filled_by(tonight - first + 1, k => Size(first + k))

    // A mother is last seen in the tick before the dusk that forgets her.
    forest.run_for(calendar.day - 1)
    for id, mother in forest.nursery.ledger.mothers { latest[id] = mother.eggs }
    var model = List.filled(tonight + 1, Tally {})
    for id, eggs in latest { model[nights[id]].add(eggs) }
    for night in first..=tonight {
      expect forest.nursery.ledger.tally_on(night) == model[night]
      expect model[night].total() == carried[night - 1]
    }

    forest.step()
  }
}

test "filling in a puddle loses its tadpoles and its foam at once, and changes no other egg" {
  var forest = Forest(1)
  forest.run_for(2 * calendar.day + 9 * calendar.hour)
  before = copy forest.nursery
  id = try before.broods.first_where(brood => {
    0 < before.tadpoles_in(brood.puddle) < before.young_in(brood.puddle)
      and Family.all.any(family => before.ledger.survivors_of(brood.puddle, family) > 0)
  })?.puddle

  (tally, young) = (before.ledger.tally(), before.young_in(id))
  expect forest.fill(id)
  forest.check_rules()
  expect forest.nursery.ledger.tally() == Tally {
    ..tally,
    developing: Size(tally.developing - young),
    dried: Size(tally.dried + young),
  }

  expect forest.nursery.broods == before.broods.filter(brood => brood.puddle != id)
  expect forest.nursery.ledger.survivors == before.ledger.survivors
}

// Where mothers are busy is where a fill is likeliest to go wrong.
test "whichever errands are cut short by filling in, nothing is tasted or laid there again" (
  seed: u8,
) {
  set_time_limit(120s)
  var forest = Forest(seed), rng = random.new(seed), disappointed = Set<MotherId>()
  var visitors = Map<PuddleId, Set<MotherId>>()
  for _ in 0..2 * calendar.day {
    frog = forest.frogs[rng.below(forest.frogs.size)]
    if frog.errand is :seeking(id) | :tasting(id) | :going_back(id, _) | :whipping(id, _)
        and not forest.puddles[id].is_filled
        and rng.below(2) == 0
        and forest.fill(id) {
      mothers = forest.nursery.ledger.mothers
      visitors[id] = Set.of(mothers.keys().filter(mother => mothers[mother].has_visited(id)))
    }

    forest.step()
    if forest.now % calendar.hour != 0 { continue }
    forest.check_rules()
    for id, mother in forest.nursery.ledger.mothers {
      for find in mother.finds { expect visitors.get(find.puddle)?.has(id) else true }
      expect mother.found_gone.all(
        puddle => visitors.has(puddle) and not mother.has_nest_in(puddle)
      )
      expect Set.of(mother.found_gone).size == mother.found_gone.size
      if not mother.found_gone.is_empty() { disappointed.add(id) }
    }
  }

  expect not disappointed.is_empty()
  for id, puddle in forest.puddles { expect puddle.is_filled == visitors.has(id) }
}

test "with ten puddles left, a month of mothers still search until dawn, and find names" {
  set_time_limit(120s)
  var forest = Forest(each(1, 2))
  for id in 0..floor.starting_puddles { expect forest.fill(id) == (id < 210) }
  for _ in 0..30 * calendar.day {
    forest.step()
    expect forest.nursery.ledger.mothers.size <= 240
    for frog in forest.frogs {
      if frog.errand != :leaving or frog.began != forest.now { continue }
      mother = forest.nursery.ledger.mother(frog.id)
      expect not calendar.is_night(forest.now) or mother.eggs.unlaid == 0 or mother.finds.size == 5
    }
  }

  forest.check_rules()
}

test "Elia lays every egg where she is, since the find that she rates higher is too far" {
  var forest = ten_puddles_on_night_3()
  forest.run_for(calendar.until_dawn(forest.now))
  elia = forest.nursery.ledger.mother(frog_named(forest, "Elia").id)
  expect elia.finds.map(find => choice.appeal(elia.family, find)) == [57, 55]
  expect elia.nests.map(nest => (nest.puddle, nest.laid)) == [(elia.finds[1].puddle, 58)]
}

test "in 30 nights with ten puddles, dawn catches no mother on her way back to a find" {
  set_time_limit(120s)
  var forest = ten_puddles_on_night_3(), caught = 0
  for _ in 0..30 {
    forest.run_for(calendar.until_dawn(forest.now) - 1)
    caught += forest.frogs.count(frog => frog.errand is :going_back(_, _))
    forest.run_for(1 + calendar.day - calendar.night)
  }

  expect caught == 0
}

// A frog's claim is about the way to a find's middle, and this is about the hop that she really
// makes. Puddles are filled in and dug under her, so that she has to choose from odd places too.
test "however few the puddles, a mother who sets off back to a find gets there by night" (
  seed: u8,
) {
  set_time_limit(120s)
  var forest = Forest(seed), rng = random.new(seed), journeys = 0
  for _ in 0..150 + rng.below(60) { expect forest.fill(forest.nth_puddle(u8.wrap(rng.next()))) }
  for _ in 0..2 * calendar.day {
    busy = copy forest.frogs[rng.below(forest.frogs.size)]
    if busy.errand is :seeking(id) | :tasting(id) | :going_back(id, _) | :whipping(id, _)
        and forest.has_puddle(id)
        and rng.below(8) == 0
        and forest.fill(id) {
      _ = forest.dig(forest.puddles[id].at)
    }

    forest.step()
    for frog in forest.frogs {
      if frog.errand is not :going_back(_, _) or frog.began != forest.now { continue }
      expect frog.ends - forest.now < calendar.until_dawn(forest.now)
      journeys += 1
    }
  }

  expect journeys >= 10
}
