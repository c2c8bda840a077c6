// One mother: what she has found, and where her eggs are. Other modules can change her only through
// these methods, so the rules here hold whatever they do.
import json { Json }
import ./eggs { Fate, Tally }
import ./family { Family }

pub const max_visits = 5

pub type PuddleId = Size
pub type Percent = Int where 0 <= it <= 100

// What a mother tasted in one puddle. `room` is how many tadpoles it could feed, and `dry_risk` is
// how likely it seemed to dry out before hers had grown, which is 100 if it was dry already.
pub data Find { puddle: PuddleId, larvae: Size, tadpoles: Size, room: Size, dry_risk: Percent }
  where room > 0

// Of the eggs that were `laid` here, `developing` are still in the puddle and `grown` have left it.
pub data Nest { puddle: PuddleId, laid: Size, developing: Size, grown: Size = 0 }

// `found_gone` has the puddles that she went back to, and found that they had been filled in.
pub type Mother {
  pub readonly name: Text,
  pub readonly family: Family,
  pub readonly carried: Size,
  pub readonly eggs: Tally,
  pub readonly finds: List<Find> = [],
  pub readonly nests: List<Nest> = [],
  pub readonly found_gone: List<PuddleId> = [],
}
  // She visits only a few puddles, and has nests in no others.
  claim @finds.size <= 5
  // allow(slow-guard): she has five finds at most.
  claim every nest in @nests { @finds.any(find => find.puddle == nest.puddle) }
  // She has one find for a puddle at most, and one nest in it.
  // allow(slow-guard): she has five finds at most.
  claim every k, find in @finds { @finds[..k].all(earlier => earlier.puddle != find.puddle) }
  // allow(slow-guard): she has five nests at most.
  claim every k, nest in @nests { @nests[..k].all(earlier => earlier.puddle != nest.puddle) }
  // Her nests never hold more eggs than she carried.
  claim @nests.sum(nest => nest.laid) + @eggs.unlaid == @carried
  claim every nest in @nests { nest.developing + nest.grown <= nest.laid }
  claim @nests.sum(nest => nest.developing) <= @carried
  // Each of her eggs is accounted for, and the account agrees with her nests.
  claim @eggs.total() == @carried
  claim @eggs.developing == @nests.sum(nest => nest.developing)
  claim @eggs.grown == @nests.sum(nest => nest.grown)
  // Whatever happens to her, her name, her clutch and her earlier finds stay as they were.
  claim every method { @has_kept(old self) }
  claim every method except [find_gone] { @found_gone == old @found_gone }

pub Mother is Json

pub spec fn Mother.has_kept(self, before: Mother) -> Bool {
  (@name, @family, @carried) == (before.name, before.family, before.carried)
    and @finds.size >= before.finds.size
    and @finds[..before.finds.size] == before.finds
}

pub fn Mother.new(name: Str, family: Family, clutch: Size) -> Mother {
  claim result.name == name and result.family == family and result.eggs == Tally { unlaid: clutch }
  claim result.carried == clutch and result.finds.is_empty() and result.nests.is_empty()
  claim result.found_gone.is_empty()

  Mother { name, family, carried: clutch, eggs: Tally { unlaid: clutch } }
}

pub fn Mother.has_visited(self, puddle: PuddleId) -> Bool {
  @finds.any(find => find.puddle == puddle)
}

pub fn Mother.has_nest_in(self, puddle: PuddleId) -> Bool {
  @nests.any(nest => nest.puddle == puddle)
}

pub fn Mother.can_taste(self, puddle: PuddleId) -> Bool {
  @finds.size < max_visits and not @has_visited(puddle)
}

pub fn Mother.can_lay(self, puddle: PuddleId, count: Size) -> Bool {
  @has_visited(puddle) and not @has_nest_in(puddle) and 1 <= count <= @eggs.unlaid
}

// She keeps a find just as it was, and never revises an earlier one.
pub spec fn Mother.has_remembered(self, before: Mother, find: Find) -> Bool {
  @finds == before.finds + [find]
    and (@name, @family, @carried, @eggs)
      == (before.name, before.family, before.carried, before.eggs)
    and @nests == before.nests
    and @found_gone == before.found_gone
}

pub fn Mother.remember(edit self, find: Find) {
  require @can_taste(find.puddle)
  proved require @can_taste(find.puddle)
  claim @has_remembered(old self, find)

  @finds.push(find)
}

// She knows of one more puddle that it's gone, and is otherwise as she was.
pub spec fn Mother.has_found_gone(self, before: Mother, puddle: PuddleId) -> Bool {
  @found_gone == before.found_gone + [puddle]
    and (@name, @family, @carried, @eggs)
      == (before.name, before.family, before.carried, before.eggs)
    and @finds == before.finds
    and @nests == before.nests
}

pub fn Mother.find_gone(edit self, puddle: PuddleId) {
  claim @has_found_gone(old self, puddle)

  @found_gone.push(puddle)
}

// She has one more nest, whose eggs were unlaid, and is otherwise as she was.
pub spec fn Mother.has_laid(self, before: Mother, puddle: PuddleId, count: Size) -> Bool {
  @nests == before.nests + [Nest { puddle, laid: count, developing: count }]
    and @eggs.has_laid(before.eggs, count)
    and (@name, @family, @carried) == (before.name, before.family, before.carried)
    and @finds == before.finds
    and @found_gone == before.found_gone
}

pub fn Mother.lay(edit self, puddle: PuddleId, count: Size) {
  require @can_lay(puddle, count)
  proved require @can_lay(puddle, count)
  claim @has_laid(old self, puddle, count)

  @nests.push(Nest { puddle, laid: count, developing: count })
  @eggs.unlaid -= count
  @eggs.developing += count
}

// She knows what she did, and her nests are the same, apart from how their young have fared.
pub spec fn Mother.has_only_waited(self, before: Mother) -> Bool {
  (@name, @family, @carried, @eggs.unlaid)
      == (before.name, before.family, before.carried, before.eggs.unlaid)
    and @finds == before.finds
    and @found_gone == before.found_gone
    and @nests.size == before.nests.size
    and every k, nest in @nests {
      nest.puddle == before.nests[k].puddle and nest.laid == before.nests[k].laid
    }
}

// That many of the young in one of her nests have met a fate, and no others have.
pub spec fn Mother.has_settled(self, before: Mother, nest: Size, fate: Fate, count: Size) -> Bool {
  @has_only_waited(before)
    and @eggs.has_settled(before.eggs, fate, count)
    and every k, now in @nests {
      settled = if k == nest { count } else { 0 }
      now.developing == before.nests[k].developing - settled
        and now.grown == before.nests[k].grown + (if fate == :grown { settled } else { 0 })
    }
}

pub fn Mother.settle(edit self, nest: Size, fate: Fate, count: Size) {
  require nest < @nests.size and count <= @nests[nest].developing
  claim @has_settled(old self, nest, fate, count)

  @nests[nest].developing -= count
  if fate == :grown { @nests[nest].grown += count }
  @eggs.settle(fate, count)
}
