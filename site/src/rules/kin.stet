// How many mothers each family sends out. A family that raises more frogs sends more, which is how
// the viewer's meddling changes who lives in the forest.

// These wander in from other forests, so no family can die out.
pub const wanderers = 2

// The forest has room for this many more, once it has `plenty` of adults.
const places = 50
const plenty = 2000

pub fn mothers_from(adults: Size, other_adults: Size) -> Size {
  claim wanderers <= result <= wanderers + places

  wanderers + adults * places / max(adults + other_adults, plenty)
}

expect mothers_from(0, 5000) == 2 and mothers_from(0, 0) == 2
expect mothers_from(400, 0) == 12 and mothers_from(1000, 4000) == 12
expect mothers_from(5000, 0) == 52
