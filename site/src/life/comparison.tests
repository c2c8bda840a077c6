import shading { vec2 }
import ../panels/wording
import ../testing/doings { Doing, Place, Spot, carry_out }
import ../testing/forests { infest_largest, wet_places }
import ./floor
import ./tool { Refusal }

fn Comparison.clearing(self) -> Vec2 {
  List
      .filled_by(100, k => vec2(400.0 + F32(k) * 10.0, 560.0))
      .filter_map(spot => floor.site_near(@own.puddles, spot))
      .first()?.at
    else panic("there's no clearing")
}

test "whatever the viewer does, the forest left alone is one that nobody has touched" (
  doings: List<Doing<Spot>>,
) {
  set_time_limit(120s)
  var forests = Comparison(Forest(3)), untouched = Forest(3), has_meddled = false
  for doing in doings {
    before = copy forests.own
    carry_out(doing, edit forests) catch _ { continue }
    match doing {
      :tap(_, _) | :rain => has_meddled = true
      :start_afresh => (untouched, has_meddled) = (before, false)
      :wait(ticks) => untouched.run_for(ticks)
    }

    expect forests.alone == untouched and (has_meddled or forests.own == untouched)
    expect forests.gain() == Family.all.sum(family => forests.gain_of(family))
  }
}

test "a called shower falls on the viewer's forest alone, and the next ten come to both" {
  var forests = Comparison(Forest.opening(seed: each(1..=4)))
  forests.run_for(calendar.day + 12 * calendar.hour)
  forests.use(:dig, forests.clearing())
  forests.call_rain()
  expect forests.marks_on(4) == [(:dug, 1), (:called_rain, 1)]
  for _ in 0..100 {
    expect forests.own.weather.is_raining(forests.own.now)
    expect not forests.alone.weather.is_raining(forests.alone.now)
    forests.step()
  }

  var showers = Set<Int>()
  while showers.size <= 10 {
    now = forests.own.now
    expect forests.own.weather.is_raining(now) == forests.alone.weather.is_raining(now)
    if forests.alone.weather.is_raining(now) { showers.add(forests.alone.weather.began) }
    forests.step()
  }
}

test "each kind of meddling marks its night, by day too, and a refused tap marks none" {
  var forests = Comparison(Forest.opening())
  puddle = try forests.own.puddles.first_where(puddle => puddle.larvae.is_empty())?.at
  for tool in [Tool.dig, :shade, :shade, :shade] { forests.use(tool, puddle) }
  expect forests.use(:net, puddle) fails Refusal.no_larvae
  for _ in 0..6 { forests.use(:larvae, puddle) }
  expect forests.use(:larvae, puddle) fails Refusal.full_of_larvae

  forests.run_for(21 * calendar.hour - 1)
  forests.use(:net, puddle)
  forests.step()
  forests.call_rain()
  expect forests.marks_on(2) == [] and forests.marks_on(4) == [(:called_rain, 1)]
  expect forests.marks_on(3)
    == [(:deepened, 1), (:shaded, 1), (:unshaded, 1), (:dropped_larva, 6), (:netted, 1)]
}

// With only three places, the same puddle is often touched again, or filled in and dug afresh.
type Haunt = first | second | third

Haunt is Place {
  fn on(self, forest: Forest) -> Vec2 { forest.puddles[Int(self)].at }
}

test "a mark that speaks of puddles counts each once a night, and any other counts every time" (
  turns: List<(Doing<Haunt>, Bool)>,
) {
  set_time_limit(120s)
  var forests = Comparison(Forest(3)), diary = List<(Size, Meddling, PuddleId?)>()
  forests.run_for(calendar.day - 100)
  for (doing, is_reopened_first) in turns {
    if is_reopened_first { forests = json.decode<Comparison>(json.encode(forests)) }
    night = Size(calendar.day_number(forests.own.now))
    match doing {
      :tap(tool, place) => {
        at = place.on(forests.own)
        var trial = copy forests.own
        outcome = tool.use(edit trial, at) catch _ {
          expect carry_out(doing, edit forests) fails _
          continue
        }

        touched = floor.puddle_at(forests.own.puddles, at) else trial.puddles.size - 1
        diary.push((night, outcome.meddling, touched))
      }
      :rain => diary.push((night, :called_rain, none))
      :start_afresh | :wait(_) => {}
    }

    carry_out(doing, edit forests)
  }

  for night in 1..=calendar.day_number(forests.own.now) {
    for kind in Meddling.all {
      entries = diary.filter(entry => entry.0 == night and entry.1 == kind)
      is_of_puddles = wording.meddling([(kind, 2)]).contains("2 puddles")
      expect forests.times(night, kind)
        == if is_of_puddles { Set.of(entries).size } else { entries.size }
    }
  }
}

test "a night keeps its marks for as long as it's listed, and they don't pile up" {
  var forests = Comparison(Forest(1))
  for _ in 1..=65 {
    forests.call_rain()
    listed = forests.own.nursery.ledger.listed_nights()
    expect listed.all(night => forests.times(night, :called_rain) == 1)
    expect forests.marks.size == listed.size
    forests.run_for(calendar.day)
  }
}

// The verdicts in twenty forests, a week after some meddling.
fn gains_after(meddle: fn(edit Comparison)) -> List<Int> {
  List.filled_by(20, k => {
    var forests = Comparison(Forest.opening(seed: k + 1))
    meddle(edit forests)
    forests.run_for(7 * calendar.day)
    forests.gain()
  })
}

test "one leaf seldom moves a week's frogs by 100, and twenty puddles of larvae cost frogs" {
  set_time_limit(120s)
  shaded = gains_after((edit forests) => forests.use(:shade, wet_places(forests.own)[0]))
  expect shaded.count(gain => gain.abs() < 100) >= 10 and shaded.any(gain => gain != 0)
  expect gains_after((edit forests) => infest_largest(edit forests, 20)).count(gain => gain < 0)
    >= 18
}

test "starting afresh copies the viewer's forest, and leaves it and its marks as they were" {
  var forests = Comparison(Forest.opening())
  infest_largest(edit forests, 20)
  forests.use(:shade, wet_places(forests.own)[0])
  forests.use(:dig, forests.clearing())
  forests.run_for(6 * calendar.day)
  expect forests.gain() < 0 and forests.since == 3

  before = copy forests
  forests.start_afresh()
  expect forests.own == before.own and forests.alone == before.own and forests.marks == before.marks
  expect forests.gain() == 0 and forests.since == 9
}

test "a puddle that's dug and filled in on the same day changes nothing in a week" {
  var forests = Comparison(Forest.opening(seed: each(1..=3)))
  forests.run_for(12 * calendar.hour)
  clearing = forests.clearing()
  for tool in [Tool.dig, :fill] { forests.use(tool, clearing) }
  expect forests.marks_on(3) == [(:dug, 1), (:filled, 1)]

  forests.run_for(7 * calendar.day)
  expect forests.own.nursery == forests.alone.nursery and forests.own.frogs == forests.alone.frogs
  expect forests.own.puddles[..floor.starting_puddles] == forests.alone.puddles
}

test "a filled puddle is only in the forest left alone, until the comparison starts afresh" {
  var forests = Comparison(Forest.opening())
  at = forests.own.puddles[7].at
  for tool in [Tool.fill, :dig] { forests.use(tool, at) }
  expect floor.puddle_at(forests.own.puddles, at) == 220 and forests.alone.has_puddle(7)
  expect [6, 7, 8, 220].map(id => forests.is_in_both(id)) == [true, false, true, false]

  forests.start_afresh()
  expect [6, 7, 8, 220].map(id => forests.is_in_both(id)) == [true, false, true, true]
  expect not forests.alone.has_puddle(7)
}

test "ten puddles have to be left, which are all that mothers use, and a dug one counts" {
  var forests = Comparison(Forest(each(1..=3)))
  places = forests.own.puddles.map(puddle => puddle.at)
  for at in places[10..] { forests.use(:fill, at) }
  before = copy forests
  expect forests.use(:fill, places[0]) fails Refusal.too_few
  expect forests == before and forests.marks_on(1) == [(:filled, 210)]

  for _ in 0..3 * calendar.day {
    forests.step()
    for frog in forests.own.frogs {
      expect frog.errand is not :seeking(id) | :tasting(id) | :whipping(id, _) or id < 10
    }

    for fly in forests.own.dragonflies { expect not places[10..].has(fly.to) }
  }

  expect forests.own.nursery.ledger.tally().grown > 0
  expect forests.alone.puddles.count(puddle => not puddle.is_filled) == 220
  forests.use(:dig, places[100])
  forests.use(:fill, places[0])
  expect forests.use(:fill, places[1]) fails Refusal.too_few
}
