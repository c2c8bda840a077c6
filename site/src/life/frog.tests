import random
import shading { vec2 }
import ../rules/family { Family }

// One frog, and a row of puddles that are far enough apart for her to try them in order.
data Outing { frog: Frog, puddles: List<Puddle>, nursery: Nursery, now: Tick }

fn outing(family: Family, depths: [Int], wakes: Tick = 0, clutch: Size = 40) -> Outing {
  var nursery = Nursery()
  nursery.admit(0, family, clutch)
  puddles =
    List.filled_by(depths.size, k => Puddle(vec2(-100.0 * F32(3.0).powi(k), 0.0), 30.0, depths[k]))
  Outing { frog: Frog(0, Vec2.zero(), wakes, wakes), puddles, nursery, now: wakes }
}

fn Outing.run_until(edit self, is_done: fn(Errand) -> Bool) {
  while not is_done(@frog.errand) {
    expect @now < calendar.day
    @frog.step(@now, @puddles, edit @nursery, Luck(1))
    @now += 1
  }
}

fn Outing.mother(self) -> read Mother { @nursery.ledger.mother(@frog.id) }

// Another mother has laid this many eggs in a puddle.
fn Outing.crowd(edit self, id: PuddleId, eggs: Size) {
  other = @nursery.ledger.mothers.size
  @nursery.admit(other, :wary, eggs)
  @nursery.remember(other, @puddles[id].taste(id, 0, 0))
  @nursery.lay(other, id, eggs, Vec2.zero(), 0)
}

test "she hops to the shore of the nearest puddle, tastes it, and lays there" {
  var night = outing(:hasty, [9000, 9000])
  night.run_until(errand => errand is :whipping(_, _))
  expect night.frog.errand == :whipping(0, 40)
  expect (night.frog.to - vec2(-65.0, 0.0)).length() < 0.01
  expect night.nursery.young_in(0) == 40

  night.run_until(errand => errand == :gone)
  expect night.mother().finds.size == 1 and night.mother().eggs.unlaid == 0
}

test "she goes back to a puddle that was safe, and lays though larvae have come since" {
  var night = outing(:wary, [9000, 100])
  night.run_until(errand => errand == :seeking(1))
  for _ in 0..5 { expect night.puddles[0].add_larva(9999) }

  night.run_until(errand => errand is :whipping(_, _))
  expect night.frog.errand == :whipping(0, 40)
  expect (night.frog.to - night.puddles[0].at).length() < 36.0
  expect night.mother().finds.map(find => (find.puddle, find.larvae)) == [(0, 0), (1, 0)]
}

test "larvae that come before she tastes send her on to the next puddle" {
  var night = outing(:wary, [9000, 9000])
  for _ in 0..5 { expect night.puddles[0].add_larva(9999) }
  night.run_until(errand => errand is :whipping(_, _))
  expect night.frog.errand == :whipping(1, 40)
}

test "she finds the tadpoles of a mother who came before her" {
  var night = outing(:hasty, [9000])
  night.crowd(0, 25)
  night.run_until(errand => errand == :gone)
  expect night.mother().finds[0].tadpoles == 25
}

test "the same water seems riskier to a mother who tastes it nearer to dawn" {
  // It would last 39 hours when the early one tastes it, and 33 when the late one does.
  (wakes, risk) = each((0, 23), (8 * calendar.hour, 44))
  var night = outing(:hasty, [2960], wakes: wakes)
  night.run_until(errand => errand == :gone)
  expect night.mother().finds[0].dry_risk == risk
}

test "dawn catches her on her way, and her eggs stay unlaid" {
  var night = outing(:hasty, [9000], wakes: calendar.night - searching_time - 1)
  night.puddles[0] = Puddle(vec2(900.0, 0.0), 30.0, 9000)
  night.run_until(errand => errand == :leaving)
  expect night.now == calendar.night + 1
  expect night.mother().finds.is_empty() and night.mother().eggs.unlaid == 40
}

test "she keeps no eggs back if it will be too late to search once her nest is made" {
  // She finishes tasting with four hours left, and the foam takes over an hour.
  var night = outing(:hedger, [9000, 9000], wakes: calendar.night - 153)
  night.run_until(errand => errand is :whipping(_, _))
  expect calendar.until_dawn(night.frog.began) == 4 * calendar.hour

  night.run_until(errand => errand == :gone)
  expect night.mother().nests.map(nest => nest.laid) == [40]
}

test "too late to search, she still splits her clutch with a find that she can get back to" {
  // She passes over the first puddle, and begins her nest in the second with four hours left.
  (distance, nests) = each((F32(200.0), [20, 20]), (F32(600.0), [40, 0]))
  var night = outing(:hedger, [9000, 9000, 9000])
  for id in 0..3 {
    night.puddles[id] = Puddle(vec2(-100.0 - distance * F32(id), 0.0), 30.0, 9000)
  }

  night.nursery.remember(night.frog.id, Find { ..night.puddles[0].taste(0, 0, 0), dry_risk: 80 })
  wakes = calendar.night - 4 * calendar.hour - tasting_ticks - hop_ticks
  night.frog = Frog(night.frog.id, night.puddles[1].at + vec2(40.0, 0.0), wakes, wakes)
  night.now = wakes
  night.run_until(errand => errand == :gone)
  expect night.mother().finds.map(find => find.puddle) == [0, 1]
  expect [night.nursery.young_in(1), night.nursery.young_in(0)] == nests
}

// A wary mother in a row of five puddles, which lie at `places`. She has come to the first few,
// which hold `found`, and will finish tasting the last of those with `ticks_left` of the night.
fn late_tasting(places: [F32], found: [Contents], ticks_left: Size, clutch: Size) -> Outing {
  wakes = calendar.night - ticks_left - tasting_ticks - hop_ticks
  var night = outing(:wary, List.filled(5, 9000), wakes: wakes, clutch: clutch)
  for id, x in places { night.puddles[id] = Puddle(vec2(x, 0.0), 30.0, 9000) }

  last = found.size - 1
  for id, contents in found {
    night.refill(id, contents)
    if id < last {
      night.nursery.remember(night.frog.id, night.puddles[id].taste(id, 0, 0))
    }
  }

  // With a find that would do, she wouldn't have set out so late, so she's put on her way.
  night.frog.travel(:seeking(last), night.frog.shore_of(night.puddles[last]), wakes)
  night.run_until(errand => errand == :tasting(last))
  night
}

// She has 52 eggs, and three hours before dawn she has just made her fourth find, of a dry bed. The
// second and third were dry too, and a fifth hollow is `distance` away.
fn after_four_finds(first: Contents, distance: F32) -> Outing {
  places = [F32(-200.0), -150.0, -100.0, -20.0, distance]
  var night = late_tasting(places, [first, :dry, :dry, :dry], 3 * calendar.hour, 52)
  night.run_until(errand => errand != :tasting(3))
  expect calendar.until_dawn(night.frog.began) == 3 * calendar.hour
  night
}

test "after four dry beds she tries a fifth hollow, and lays there unless dawn comes first" {
  // Dawn comes after she has tasted the nearest, as she tastes the next, and on her way to the
  // last.
  (distance, finds, unlaid) = each((F32(100.0), 5, 0), (F32(420.0), 4, 52), (F32(900.0), 4, 52))
  var night = after_four_finds(:dry, distance)
  expect night.frog.errand == :seeking(4)
  night.run_until(errand => errand == :gone)
  expect (night.mother().finds.size, night.mother().eggs.unlaid) == (finds, unlaid)
  expect night.nursery.young_in(4) == 52 - unlaid
}

test "that late, any find that's better than hopeless gets every egg, with no fifth visit" {
  var night = after_four_finds(:shallow, 100.0)
  expect night.frog.errand == :going_back(0, 52)
  night.run_until(errand => errand == :gone)
  expect night.mother().finds.size == 4 and night.nursery.young_in(0) == 52
}

test "of two perfect puddles she lays in the roomier, or stays where she is if they're alike" {
  (second, third, chosen) = each(
    (45, 130, Errand.whipping(2, 65)),
    (130, 45, Errand.going_back(1, 65)),
    (130, 130, Errand.whipping(2, 65)),
  )
  var night = outing(:prudent, [2570, 9000, 9000, 9000], clutch: 65)
  for (id, room) in [(1, second), (2, third)] {
    night.puddles[id] = Puddle(night.puddles[id].at, (F32(room) * 10.0 + 5.0).sqrt(), 9000)
  }

  night.run_until(errand => errand is :whipping(_, _) | :going_back(_, _))
  finds = night.mother().finds
  expect finds.map(find => choice.appeal(:prudent, find)) == [71, 100, 100]
  expect finds[1..].map(find => (find.room, find.tadpoles)) == [(second, 0), (third, 0)]
  expect night.frog.errand == chosen
}

test "with no puddles at all, she goes home" {
  var night = outing(:hedger, [])
  night.run_until(errand => errand == :gone)
  expect night.mother().eggs.unlaid == 40
}

// All that can differ between two puddles in the same place.
type Contents = deep | shallow | dry | shaded | hunted | crowded | wide

// Puts a puddle with these contents in place of another.
fn Outing.refill(edit self, id: PuddleId, contents: Contents) {
  (radius, depth) = match contents {
    :shallow | :shaded => (F32(30.0), 900)
    :dry => (30.0, 1)
    :wide => (42.0, 9000)
    else => (30.0, 9000)
  }

  var puddle = Puddle(@puddles[id].at, radius, depth)
  match contents {
    :dry => puddle.step(0, false)
    :shaded => puddle.toggle_shade()
    :hunted => for _ in 0..5 { expect puddle.add_larva(9999) }
    :crowded => @crowd(id, 90)
    else => {}
  }

  @puddles[id] = puddle
}

test "whatever is in the puddles that she isn't tasting, she goes the same way and lays the same" (
  family: Family,
  seed: u8,
) {
  var rng = random.new(seed), night = outing(family, List.filled(12, 9000))
  for id in 0..12 {
    night.puddles[id] = Puddle(vec2(F32(id % 4) - 1.5, F32(id / 4) - 1.0) * 110.0, 30.0, 9000)
    night.refill(id, Contents.all[rng.below(Contents.all.size)])
  }

  while night.frog.errand != :gone {
    night.now = night.frog.ends
    var twin = copy night
    for id in 0..12 {
      if night.frog.errand == :tasting(id) { continue }
      twin.refill(id, Contents.all[rng.below(Contents.all.size)])
    }

    night.frog.step(night.now, night.puddles, edit night.nursery, Luck(seed))
    twin.frog.step(twin.now, twin.puddles, edit twin.nursery, Luck(seed))
    expect twin.frog.errand == night.frog.errand and twin.mother() == night.mother()
  }
}

test "she wastes a visit on the nearest hollow though it's dry, hunted or crowded" {
  var night = outing(:wary, [9000, 9000])
  night.refill(0, each(Contents.dry, :hunted, :crowded))
  night.run_until(errand => errand == :gone)
  expect night.mother().finds.map(find => find.puddle) == [0, 1]
}

test "she doesn't pick a puddle that's been filled in, and goes home if there's no other" {
  var night = outing(:hasty, [9000, 9000]), barren = copy night
  night.puddles[0].fill()
  night.run_until(errand => errand != :hiding)
  expect night.frog.errand == :seeking(1)

  for edit puddle in barren.puddles { puddle.fill() }
  barren.run_until(errand => errand != :hiding)
  expect barren.frog.errand == :leaving
}

test "she hops on to a puddle that's filled in as she comes, and tries another at no cost in tastes" {
  var night = outing(:hasty, [9000, 9000])
  night.run_until(errand => errand == :seeking(0))
  arrives = night.frog.ends
  night.puddles[0].fill()
  night.run_until(errand => errand != :seeking(0))
  expect night.frog.errand == :seeking(1) and night.frog.began == arrives

  night.run_until(errand => errand == :gone)
  expect night.mother().finds.map(find => find.puddle) == [1] and night.nursery.young_in(1) == 40
}

test "she stops at once if the puddle is filled in as she tastes it, or whips up her nest" {
  (errand, finds, unlaid) = each((Errand.tasting(0), 0, 40), (Errand.whipping(0, 20), 1, 20))
  var night = outing(:hedger, [9000, 9000])
  night.run_until(now => now == errand)
  filled_at = night.now
  night.puddles[0].fill()
  night.run_until(now => now != errand)
  expect night.frog.errand == :seeking(1) and night.frog.began == filled_at
  expect (night.mother().finds.size, night.mother().eggs.unlaid) == (finds, unlaid)
}

test "she goes back to a find that's been filled in, lays nothing there, and takes the next best" {
  var night = outing(:wary, [9000, 2000]), untouched = copy night
  night.run_until(errand => errand == :seeking(1))
  night.puddles[0].fill()

  // It's too late to search by now, so she'd make do with these two however many there were.
  night.puddles.push(Puddle(vec2(-900.0, 0.0), 30.0, 9000))
  night.now = calendar.night - searching_time
  night.run_until(errand => errand is :going_back(_, _))
  untouched.run_until(errand => errand is :going_back(_, _))
  expect night.frog.errand == :going_back(0, 40) and night.frog.errand == untouched.frog.errand

  (finds, arrives) = (copy night.mother().finds, night.frog.ends)
  expect night.mother().found_gone == []
  night.run_until(errand => errand != :going_back(0, 40))
  expect night.frog.errand == :going_back(1, 40) and night.frog.began == arrives
  expect night.mother().found_gone == [0] and night.mother().finds == finds

  night.run_until(errand => errand == :gone)
  expect night.mother().nests.map(nest => (nest.puddle, nest.laid)) == [(1, 40)]
}

test "with her only hopeful find gone and no taste left, she takes her eggs home" {
  var night = outing(:wary, List.filled(10, 9000))
  for id in 0..5 {
    night.refill(id, if id == 0 { :deep } else { :dry })
    night.nursery.remember(night.frog.id, night.puddles[id].taste(id, 0, 0))
  }

  night.puddles[0].fill()
  night.run_until(errand => errand == :going_back(0, 40))
  night.run_until(errand => errand != :going_back(0, 40))
  expect night.frog.errand == :leaving and night.mother().eggs.unlaid == 40
}

test "she goes back only if she'd reach its middle before dawn, whatever its water is now" {
  (ticks_left, chosen) = each(
    (101, Errand.going_back(0, 40)),
    (100, Errand.whipping(4, 40)),
    (1, Errand.whipping(4, 40)),
  )

  // Her first find was perfect, and its middle is twenty hops from her last.
  places = [F32(500.0), -400.0, -300.0, -200.0, -35.0]
  var night = late_tasting(places, [:deep, :dry, :dry, :dry, :shallow], ticks_left, 40)
  night.refill(0, each(Contents.dry, :wide))
  night.run_until(errand => errand != :tasting(4))
  expect calendar.until_dawn(night.frog.began) == ticks_left and night.frog.errand == chosen

  night.run_until(errand => errand == :gone)
  expect night.mother().eggs.unlaid == 0
}
