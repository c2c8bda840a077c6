// The forest's time, which is counted in ticks from the first dusk. A day begins with its night.

pub type Tick = Size

pub const ticks_per_second = 10
pub const hour = 30
pub const night = 14 * hour
pub const day = 24 * hour

pub fn is_night(now: Tick) -> Bool { now % day < night }

pub fn is_dusk(now: Tick) -> Bool { now % day == 0 }

pub fn is_dawn(now: Tick) -> Bool { now % day == night }

// This is 0 from dawn until dusk.
pub fn until_dawn(now: Tick) -> Size { max(night - now % day, 0) }

// How many of the ticks that follow `now` are at night.
pub fn night_ticks_after(now: Tick, ticks: Size) -> Int {
  night_ticks_before(now + ticks + 1) - night_ticks_before(now + 1)
}

fn night_ticks_before(tick: Int) -> Int { tick / day * night + min(tick % day, night) }

// The first night and the day after it are number 1.
pub fn day_number(now: Tick) -> Int { now / day + 1 }

expect is_night(0) and is_night(419) and not is_night(420) and is_night(720)
expect until_dawn(730) == 410 and until_dawn(500) == 0
expect night_ticks_after(0, 420) == 419 and night_ticks_after(420, 300) == 1
expect day_number(719) == 1 and day_number(720) == 2
