// How a mother decides. Nothing here can see the forest, so all that she has to go on is her
// outlook, and what she found in each puddle when she tasted it.
import ./family { Family }
import ./mother { Find, Mother, PuddleId, max_visits }

// A nest takes a lot of whipping up, so she doesn't leave herself fewer eggs than this to lay.
const smallest_nest = 10

// Each puddle that she tastes lowers her standard by this much.
const weariness = 14

// To lay in any puddle but the one that she's in, she has to go back to it.
pub type Choice = search | lay(find: Find, eggs: Size) | keep_eggs

// What the rest of the night leaves open to her. She `may_explore` if there's time to look for
// something better, and a puddle that she hasn't tried. `here` is the puddle that she has just
// tasted, if she's still at it, and `too_far` has the finds that she can't get back to before dawn.
pub data Outlook { may_explore: Bool, here: PuddleId?, too_far: List<PuddleId> }

// How full the puddle was, where 100 is as many tadpoles as it could feed.
fn crowding(find: Find) -> Int { min(find.tadpoles, find.room) * 100 / find.room }

// How good a puddle seems to a mother of this family, from 0 to 100.
pub fn appeal(family: Family, find: Find) -> Int {
  claim 0 <= result <= 100
  claim if find.larvae == 0 and find.tadpoles == 0 and find.dry_risk == 0 { result == 100 }

  if find.dry_risk == 100 { return 0 }
  danger = min(find.larvae, 5) * 32
  worry = danger * family.fear + crowding(find) * family.shyness + find.dry_risk * family.caution

  // Even a family that's careless of a larva or two is put off by a swarm.
  swarm = (find.larvae - 2).clamp(0, 4) * 12
  max(100 - worry / 10 - swarm, 0)
}

// No mother is drawn to more larvae, more tadpoles or a greater chance of drying out.
pub proof fn danger_never_appeals(family: Family, safer: Find, worse: Find) {
  require safer.larvae <= worse.larvae and safer.dry_risk <= worse.dry_risk
  require safer.tadpoles <= worse.tadpoles and safer.room == worse.room
  claim appeal(family, worse) <= appeal(family, safer)
}

// Each of the three dangers counts for something with every family, even when it's the only one.
pub proof fn every_danger_counts(family: Family, find: Find) {
  require find.larvae >= 1 or find.tadpoles * 10 >= find.room or find.dry_risk >= 5
  claim appeal(family, find) < 100
}

// She won't lay twice in one puddle, or in one that she knows is gone, or that seemed hopeless.
fn is_hopeful(mother: Mother, find: Find) -> Bool {
  not mother.has_nest_in(find.puddle)
    and not mother.found_gone.has(find.puddle)
    and appeal(mother.family, find) > 0
}

// The whole rule for which of her finds she can lay in.
fn can_use(mother: Mother, outlook: Outlook, find: Find) -> Bool {
  is_hopeful(mother, find) and not outlook.too_far.has(find.puddle)
}

// Whether she can look for something better than she has.
fn can_search(mother: Mother, outlook: Outlook) -> Bool {
  outlook.may_explore and mother.finds.size < max_visits
}

// The claims' own word for a find that's out of the question, however much it appeals.
spec fn is_ruled_out(mother: Mother, outlook: Outlook, find: Find) -> Bool {
  mother.has_nest_in(find.puddle)
    or mother.found_gone.has(find.puddle)
    or outlook.too_far.has(find.puddle)
}

pub fn choose(mother: Mother, outlook: Outlook) -> Choice {
  // She lays only eggs that she has, in the best of the finds that she can use.
  claim if result is :lay(chosen, eggs) {
    mother.finds.has(chosen)
      and not is_ruled_out(mother, outlook, chosen)
      and 1 <= eggs <= mother.eggs.unlaid
  }

  claim if result is :lay(chosen, _) {
    every other in mother.finds {
      is_ruled_out(mother, outlook, other)
        or appeal(mother.family, other) <= appeal(mother.family, chosen)
    }
  }

  // A tie goes to the find with the most spare room, then to where she is, and then to the
  // earliest.
  claim if result is :lay(chosen, _) {
    every k, other in mother.finds {
      is_tied = not is_ruled_out(mother, outlook, other)
        and other.puddle != chosen.puddle
        and appeal(mother.family, other) == appeal(mother.family, chosen)
      lead = (chosen.room - chosen.tadpoles) - (other.room - other.tadpoles)
      comes_first = outlook.here == chosen.puddle
        or (outlook.here != other.puddle and mother.finds[..k].has(chosen))
      not is_tied or lead > 0 or (lead == 0 and comes_first)
    }
  }

  // Late in the night, she searches only if she has nowhere to lay.
  claim if result is :search {
    mother.finds.size < 5
      and mother.eggs.unlaid > 0
      and (outlook.may_explore or every find in mother.finds {
        is_ruled_out(mother, outlook, find) or appeal(mother.family, find) == 0
      })
  }

  // She holds eggs back only if there are enough for a nest, and she has the time and somewhere
  // else to take them.
  claim if result is :lay(chosen, eggs) and eggs < mother.eggs.unlaid {
    eggs >= 10
      and mother.eggs.unlaid - eggs >= 10
      and outlook.may_explore
      and (mother.finds.size < 5 or any other in mother.finds {
        other.puddle != chosen.puddle
          and not is_ruled_out(mother, outlook, other)
          and appeal(mother.family, other) > 0
      })
  }

  // She never lays where it was dry or seemed hopeless, and never gives up while she has any hope.
  claim if result is :lay(chosen, _) { chosen.dry_risk < 100 }
  claim if result is :lay(chosen, _) { appeal(mother.family, chosen) > 0 }
  claim if result is :keep_eggs and mother.eggs.unlaid > 0 {
    mother.finds.size == 5 and every find in mother.finds {
      is_ruled_out(mother, outlook, find) or appeal(mother.family, find) == 0
    }
  }

  if mother.eggs.unlaid == 0 { return :keep_eggs }
  usable = mother.finds.filter(find => can_use(mother, outlook, find))
  best = usable.max_by(find => (merit(mother, find), outlook.here == find.puddle))
    else return if mother.finds.size < max_visits { :search } else { :keep_eggs }

  if can_search(mother, outlook) and appeal(mother.family, best) < standard(mother) {
    return :search
  }

  // She splits her clutch only if there's time to take the rest somewhere new, or to another find
  // that's at least half as good.
  good = usable.count(find => appeal(mother.family, find) * 2 >= appeal(mother.family, best))
  can_split = can_search(mother, outlook) or (outlook.may_explore and good > 1)
  :lay(best, if can_split { share(mother, best) } else { mother.eggs.unlaid })
}

// Whether she may keep eggs back from a nest in this puddle, given her outlook once it's made. She
// has to be able to search then, or to get back to whichever of her other hopeful finds she picks.
pub fn can_keep_eggs_back(mother: Mother, puddle: PuddleId, afterward: Outlook) -> Bool {
  others = mother.finds.filter(find => find.puddle != puddle and is_hopeful(mother, find))
  can_search(mother, afterward)
    or (not others.is_empty() and others.all(find => can_use(mother, afterward, find)))
}

// Whether she'd rather have had this find than the one that she chose. Only the way there can have
// kept her from it, so her card needs no record of where she was when she chose.
pub fn is_passed_over(mother: Mother, find: Find, chosen: Find) -> Bool {
  is_hopeful(mother, find) and merit(mother, find) > merit(mother, chosen)
}

pub proof fn only_distance_passes_over(mother: Mother, outlook: Outlook) {
  claim if choose(mother, outlook) is :lay(chosen, _) {
    every find in mother.finds {
      not is_passed_over(mother, find, chosen) or outlook.too_far.has(find.puddle)
    }
  }
}

// Its appeal, and then its spare room.
fn merit(mother: Mother, find: Find) -> (Int, Int) {
  (appeal(mother.family, find), find.room - find.tadpoles)
}

// The least appeal that would make her stop searching.
fn standard(mother: Mother) -> Int { Int(mother.family.standard) - weariness * mother.finds.size }

// How many eggs she leaves in a puddle when she has somewhere else to take the rest.
fn share(mother: Mother, find: Find) -> Size {
  spare_room = max(find.room * mother.family.packing / 100 - find.tadpoles, smallest_nest)
  fitting = min(spare_room, Int(mother.family.nest))
  if mother.eggs.unlaid - fitting < smallest_nest { mother.eggs.unlaid } else { fitting }
}
