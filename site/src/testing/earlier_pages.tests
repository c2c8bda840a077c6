// What earlier pages kept. No later code can write these, so don't make them again.

// From when the page had only one forest. It's paused in the middle of Night 17.
pub const kept_before_comparing: Str = embed "night_17.txt"

// From before it had Fill. It's paused on Night 1, after four kinds of meddling.
pub const kept_before_filling: Str = embed "night_1.txt"

// From when its marks counted taps, and its mothers didn't count the way back. It's paused on Night
// 1 with ten puddles left, one of which has had ten taps, and a mother has just set off for a find
// that's too far.
pub const kept_with_ten_puddles: Str = embed "ten_puddles.txt"
