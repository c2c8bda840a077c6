// Showers, which come just before dusk, from one to three days apart.
import json { Json }
import ./calendar { Tick }
import ./luck { Luck }

pub const shower_ticks = 100

// The latest shower lasts from `began` until `ends`, and the next is due at `next`.
pub type Weather { pub readonly began: Int, pub readonly ends: Int, pub readonly next: Int }

pub Weather is Json

// The forest starts as a shower is ending.
pub fn Weather.new() -> Weather {
  Weather { began: -shower_ticks, ends: 0, next: 2 * calendar.day - shower_ticks }
}

pub fn Weather.is_raining(self, now: Tick) -> Bool { @began <= now < @ends }

// If it's raining already, the shower goes on for longer.
pub fn Weather.start_shower(edit self, now: Tick) {
  if not @is_raining(now) { @began = now }
  @ends = now + shower_ticks
}

pub fn Weather.step(edit self, now: Tick, luck: Luck) {
  if now < @next { return }
  @start_shower(now)
  var dice = luck.dice(:shower, [@next])
  @next += (1 + dice.below(3)) * calendar.day
}

pub spec fn Weather.after(self, now: Tick, luck: Luck) -> Weather {
  var later = self
  later.step(now, luck)
  later
}

test "showers end at dusk, and are never more than three days apart" (luck: Luck) {
  var weather = Weather()
  for now in 0..10 * calendar.day {
    weather.step(now, luck)
    expect weather.ends % calendar.day == 0 and now - weather.began < 3 * calendar.day
  }
}

test "calling for rain during a shower makes it go on for longer" {
  var weather = Weather()
  weather.start_shower(200)
  weather.start_shower(260)
  expect weather.began == 200 and weather.is_raining(359) and not weather.is_raining(360)
}
