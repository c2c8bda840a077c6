// One puddle: its water, its shade and its dragonfly larvae.
import json { Json }
import shading { Vec2 }
import ../rules/mother { Find, Percent }
import ./calendar { Tick }

// Water is measured by how much of it evaporates in one tick of the night.
const sun_loss = 6
const shaded_loss = 2
const rain_gain = 90
pub const greatest_depth = 9000

pub const max_larvae = 6

// A brood needs about 34 hours. Water that would last `safe_hours` leaves time for a slow one, and
// water that won't last `doomed_hours` will be gone before the next shower could come.
const safe_hours = 46
const doomed_hours = 18

pub type Depth = Int where 1 <= it <= greatest_depth

// `larvae` has the time when each will be ready to fly. One that `is_filled` has been filled in
// with earth. It's only kept so that its id, which finds and nests may still have, is never
// another's.
pub type Puddle {
  pub readonly at: Vec2,
  pub readonly radius: F32,
  pub readonly depth: Depth,
  pub readonly water: Size,
  pub readonly is_shaded: Bool = false,
  pub readonly larvae: List<Tick> = [],
  pub readonly is_filled: Bool = false,
}
  claim @water <= @depth
  claim @larvae.size <= max_larvae and (@water > 0 or @larvae.is_empty())
  // Nothing is left of one that's been filled in, and nothing brings it back.
  claim not @is_filled or (@water == 0 and not @is_shaded and @larvae.is_empty())
  claim every method except [fill] { @is_filled == old @is_filled }

pub Puddle is Json

// A new puddle is full, since the ground is wet enough to seep into it.
pub fn Puddle.new(at: Vec2, radius: F32, depth: Depth) -> Puddle {
  Puddle { at, radius, depth, water: depth }
}

pub fn Puddle.is_dry(self) -> Bool { @water == 0 }

// From 0.0 when it's dry to 1.0 when it's brimming.
pub fn Puddle.fullness(self) -> F32 { F32(@water) / F32(@depth) }

// The water shrinks toward the middle as it dries.
pub fn Puddle.water_radius(self) -> F32 { @radius * @fullness().pow(0.3) }

// How many tadpoles it can feed.
pub fn Puddle.room(self) -> Size { (@water_radius().powi(2) / 10.0).to_int_clamped(1, 1000) }

fn Puddle.loss(self, is_night: Bool) -> Size {
  if is_night { 1 } else if @is_shaded { shaded_loss } else { sun_loss }
}

// How much water the ticks that follow `now` would take.
fn Puddle.loss_after(self, now: Tick, ticks: Size) -> Int {
  at_night = calendar.night_ticks_after(now, ticks)
  at_night * @loss(true) + (ticks - at_night) * @loss(false)
}

// The hours until it's dry, rounded up, if there's no rain after `now`.
pub fn Puddle.hours_left(self, now: Tick) -> Size {
  var hours = 0
  while @loss_after(now, hours * calendar.hour) < @water { hours += 1 }
  hours
}

fn Puddle.dry_risk(self, now: Tick) -> Percent {
  if @is_dry() { return 100 }
  ((safe_hours - @hours_left(now)) * 95 / (safe_hours - doomed_hours)).clamp(0, 95)
}

// What a mother would find here now. The puddle knows neither its own id nor who lives in it.
pub fn Puddle.taste(self, id: Size, tadpoles: Size, now: Tick) -> Find {
  claim (result.puddle, result.larvae, result.tadpoles) == (id, @larvae.size, tadpoles)
  claim result.room == @room()

  // She judges drying by the hours that the puddle's card shows.
  claim (result.dry_risk == 0) == (@hours_left(now) >= 46)
  claim (result.dry_risk == 95) == (not @is_dry() and @hours_left(now) <= 18)
  claim (result.dry_risk == 100) == @is_dry()

  Find { puddle: id, larvae: @larvae.size, tadpoles, room: @room(), dry_risk: @dry_risk(now) }
}

// Water that will last longer never seems riskier.
pub proof fn longer_is_safer(sooner: Puddle, later: Puddle, now: Tick) {
  require sooner.hours_left(now) <= later.hours_left(now)
  claim later.taste(0, 0, now).dry_risk <= sooner.taste(0, 0, now).dry_risk
}

pub fn Puddle.step(edit self, now: Tick, is_raining: Bool) {
  if @is_filled { return }
  change = if is_raining { rain_gain } else { -@loss(calendar.is_night(now)) }
  @water = (@water + change).clamp(0, @depth)
  if @water == 0 { @larvae.clear() }
}

// What a puddle becomes in the ticks that follow `now`, with no rain and no meddling.
spec fn after_drying(puddle: Puddle, now: Tick, ticks: Size) -> Puddle {
  require now + ticks <= Size.largest()
  claim result.is_shaded == puddle.is_shaded
  claim result.water == max(puddle.water - puddle.loss_after(now, ticks), 0)

  if ticks == 0 { return puddle }
  var later = after_drying(puddle, now, ticks - 1)
  later.step(now + ticks, false)
  later
}

// A puddle has water at each whole hour before the one that's forecast, and none from then on.
pub proof fn dries_when_forecast(puddle: Puddle, now: Tick, hours: Size) {
  require now + hours * calendar.hour <= Size.largest()
  claim after_drying(puddle, now, hours * calendar.hour).is_dry()
    == (hours >= puddle.hours_left(now))
}

pub fn Puddle.toggle_shade(edit self) {
  require not @is_filled

  @is_shaded = not @is_shaded
}

// Digs down to the greatest depth, where water seeps in.
pub fn Puddle.deepen(edit self) {
  require not @is_filled

  (@depth, @water) = (greatest_depth, greatest_depth)
}

pub fn Puddle.fill(edit self) {
  claim @is_filled

  (@is_filled, @water, @is_shaded) = (true, 0, false)
  @larvae.clear()
}

// Returns false if the puddle is dry, or has all the larvae that it can hold.
pub fn Puddle.add_larva(edit self, flies_at: Tick) -> Bool {
  if @is_dry() or @larvae.size == max_larvae { return false }
  @larvae.push(flies_at)
  true
}

// Removes every larva, and returns how many there were.
pub fn Puddle.net_larvae(edit self) -> Size {
  caught = @larvae.size
  @larvae.clear()
  caught
}

// Removes the larvae that are ready to fly by this time, and returns how many there were.
pub fn Puddle.release_larvae(edit self, by: Tick) -> Size {
  before = @larvae.size
  @larvae.retain(flies_at => flies_at > by)
  before - @larvae.size
}
