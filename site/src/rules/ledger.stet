// Every egg that has come into the forest. The world keeps no other count of eggs, tadpoles or
// survivors, so all that it shows of them comes from here.
import ./eggs { Fate, Tally }
import ./family { Family }
import ./mother { Find, Mother, PuddleId }

pub const family_count = 5

pub type MotherId = Size

// `retired` has a tally for each family, of the mothers whose stories are over. `survivors` counts
// the frogs of each family that have climbed out of each puddle.
pub type Ledger {
  pub readonly mothers: Map<MotherId, Mother> = Map(),
  pub readonly carried: Size = 0,
  pub readonly survivors: Map<(PuddleId, Family), Size> = Map(),
  retired: List<Tally>,
  next_id: MotherId = 0,
} where retired.size == family_count
  claim every id, _ in @mothers { id < @next_id }
  // No egg appears or vanishes.
  claim @carried
    == @retired.sum(tally => tally.total()) + @mothers.values().sum(mother => mother.carried)
  claim @retired.sum(tally => tally.developing) == 0
  // Every grown frog is one puddle's survivor.
  claim @survivors.values().sum()
    == @retired.sum(tally => tally.grown) + @mothers.values().sum(mother => mother.eggs.grown)

pub fn Ledger.new() -> Ledger { Ledger { retired: List.filled(family_count, Tally {}) } }

// Nobody but this mother has come, gone or changed.
pub spec fn Ledger.changed_only(self, before: Ledger, id: MotherId) -> Bool {
  every other: MotherId {
    other == id or @mothers.get(other) == before.mothers.get(other)
  }
}

// Brings a new mother into the forest, which is the only way that eggs arrive.
pub fn Ledger.admit(edit self, family: Family, clutch: Size) -> MotherId {
  claim @carried == old @carried + clutch
  claim not (old @mothers).has(result) and @mothers.get(result) == Mother(family, clutch)
  claim @changed_only(old self, result)

  id = @next_id
  @mothers[id] = Mother(family, clutch)
  @carried += clutch
  @next_id += 1
  id
}

pub fn Ledger.mother(self, id: MotherId) -> read Mother {
  @mothers.get(id) else panic("there's no such mother")
}

pub fn Ledger.remember(edit self, id: MotherId, find: Find) {
  claim @carried == old @carried and @changed_only(old self, id)
  claim (old @mothers).has(id)
    and @mothers.has(id)
    and @mothers[id].has_remembered((old @mothers)[id], find)

  edit mother = @mothers.get(id) else panic("there's no such mother")

  // allow(slow-guard): she has five finds at most.
  mother.remember(find)
}

pub fn Ledger.lay(edit self, id: MotherId, puddle: PuddleId, count: Size) {
  claim @carried == old @carried and @changed_only(old self, id)
  claim (old @mothers).has(id)
    and @mothers.has(id)
    and @mothers[id].has_laid((old @mothers)[id], puddle, count)

  edit mother = @mothers.get(id) else panic("there's no such mother")

  // allow(slow-guard): she has five finds at most.
  mother.lay(puddle, count)
}

pub fn Ledger.settle(edit self, id: MotherId, nest: Size, fate: Fate, count: Size) {
  claim @carried == old @carried and @changed_only(old self, id)
  claim (old @mothers).has(id)
    and @mothers.has(id)
    and @mothers[id].has_settled((old @mothers)[id], nest, fate, count)

  edit mother = @mothers.get(id) else panic("there's no such mother")
  mother.settle(nest, fate, count)
  if fate == :grown {
    @survivors.get_or_insert((mother.nests[nest].puddle, mother.family), 0) += count
  }
}

// Forgets a mother but not her eggs. One whose young are still developing has to stay.
pub fn Ledger.retire(edit self, id: MotherId) {
  claim @carried == old @carried and @changed_only(old self, id)
  claim (old @mothers).has(id)
    and if (old @mothers)[id].eggs.developing > 0 {
      identical(self, old self)
    } else {
      not @mothers.has(id)
    }

  if @mother(id).eggs.developing > 0 { return }
  mother = @mothers.swap_remove(id) else panic("there's no such mother")
  @retired[Int(mother.family)].add(mother.eggs)
}

// Where all the eggs are now.
pub fn Ledger.tally(self) -> Tally {
  claim result.total() == @carried
  claim result.developing == @mothers.values().sum(mother => mother.eggs.developing)
  claim result.grown == @survivors.values().sum()

  eggs.add_up(@retired + @mothers.values().map(mother => mother.eggs))
}

pub fn Ledger.tally_of(self, family: Family) -> Tally {
  var sum = @retired[Int(family)]
  for _, mother in @mothers {
    if mother.family == family { sum.add(mother.eggs) }
  }

  sum
}

pub fn Ledger.survivors_of(self, puddle: PuddleId, family: Family) -> Size {
  @survivors.get((puddle, family)) else 0
}
