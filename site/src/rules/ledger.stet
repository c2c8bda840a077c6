// Every egg that has come into the forest. The world keeps no other count of eggs, tadpoles or
// survivors, so all that it shows of them comes from here.
import json { Json }
import ./eggs { Column, Fate, Tally }
import ./family { Family }
import ./mother { Find, Mother, PuddleId }
import ./names

pub const family_count = 5

pub type MotherId = Size

// Each night sets this many ids aside for a family, and as many names as it has mothers on average.
const ids_per_family = 60
const names_per_family = 12

// An id says which night a mother came on, her family, and her turn among its mothers. So she has
// the same id in two forests, however many others each has sent out.
pub fn id_of(night: Size, family: Family, turn: Size) -> MotherId {
  require night >= 1 and turn < ids_per_family
  claim night_of(result) == night

  ((night - 1) * family_count + Int(family)) * ids_per_family + turn
}

pub fn night_of(id: MotherId) -> Size { id / (family_count * ids_per_family) + 1 }

pub const remembered_nights = 60

// The eggs that one night's mothers `carried`, and where those of the ones who have `retired` went.
data Night { carried: Size = 0, retired: Tally = Tally {} }

// `retired` has a tally for each family, of the mothers whose stories are over. `survivors` counts
// the frogs of each family that have climbed out of each puddle. `nights` has the latest nights, by
// their numbers.
pub type Ledger {
  pub readonly mothers: Map<MotherId, Mother> = Map(),
  pub readonly carried: Size = 0,
  pub readonly survivors: Map<(PuddleId, Family), Size> = Map(),
  retired: List<Tally>,
  next_id: MotherId = 0,
  nights: Map<Size, Night> = Map(),
} where retired.size == family_count
  claim every id, _ in @mothers { id < @next_id }
  // No two mothers share a name.
  // allow(slow-guard): a forest has 240 mothers at most.
  claim every id, mother in @mothers {
    every other_id, other in @mothers { id == other_id or mother.name != other.name }
  }
  // No egg appears or vanishes.
  claim @carried
    == @retired.sum(tally => tally.total()) + @mothers.values().sum(mother => mother.carried)
  claim @retired.sum(tally => tally.developing) == 0
  // Every grown frog is one puddle's survivor.
  claim @survivors.values().sum()
    == @retired.sum(tally => tally.grown) + @mothers.values().sum(mother => mother.eggs.grown)
  // A family's survivors, in all the puddles, are as many as its own totals have grown.
  claim every family in Family.all {
    @survivors.map((key, count) => if key.1 == family { count } else { 0 }).sum()
      == @retired[Int(family)].grown + @mothers.values()
        .sum(mother => if mother.family == family { mother.eggs.grown } else { 0 })
  }
  // Nor does any egg appear in a night, or vanish from it.
  // allow(slow-guard): it has 60 nights at most.
  claim every number, night in @nights {
    night.carried
      == night.retired.total()
        + @mothers
          .map((id, mother) => if night_of(id) == number { mother.carried } else { 0 })
          .sum()
  }

pub Ledger is Json

// A family's eggs are those of its own mothers, whether or not they have retired.
pub spec fn Ledger.count_of(self, family: Family, column: Column) -> Int {
  @retired[Int(family)].under(column) + @mothers.values()
    .sum(mother => if mother.family == family { mother.eggs.under(column) } else { 0 })
}

// A night's eggs are those of its own mothers too.
pub spec fn Ledger.count_on(self, night: Size, column: Column) -> Int {
  @retired_on(night, column) + held_on(@mothers, night, column)
}

spec fn Ledger.retired_on(self, night: Size, column: Column) -> Int {
  @nights.get(night)?.retired.under(column) else 0
}

spec fn held_on(mothers: Map<MotherId, Mother>, night: Size, column: Column) -> Int {
  mothers.entry_list().sum(entry => share_of(entry.key, entry.value, night, column))
}

spec fn share_of(id: MotherId, mother: Mother, night: Size, column: Column) -> Int {
  if night_of(id) == night { mother.eggs.under(column) } else { 0 }
}

pub fn Ledger.new() -> Ledger {
  claim result.carried == 0 and result.mothers.is_empty() and result.survivors.is_empty()

  Ledger { retired: List.filled(family_count, Tally {}) }
}

// Nobody but this mother has come, gone or changed.
pub spec fn Ledger.changed_only(self, before: Ledger, id: MotherId) -> Bool {
  every other: MotherId {
    other == id or @mothers.get(other) == before.mothers.get(other)
  }
}

// No mother has come or gone, tasted or laid.
pub spec fn Ledger.has_only_waited(self, before: Ledger) -> Bool {
  @carried == before.carried and every id: MotherId {
    @mothers.has(id) == before.mothers.has(id)
      and (not @mothers.has(id) or @mothers[id].has_only_waited(before.mothers[id]))
  }
}

// Her family's totals have changed just as her own have, and no other family's have changed.
spec fn Ledger.totals_follow(self, before: Ledger, id: MotherId) -> Bool {
  require @mothers.has(id)

  (mother, earlier) = (@mothers[id], before.mothers.get(id)?.eggs else Tally {})
  every family: Family {
    every column: Column {
      change = if family == mother.family {
        mother.eggs.under(column) - earlier.under(column)
      } else {
        0
      }

      @count_of(family, column) == before.count_of(family, column) + change
    }
  }
}

// Her night's counts have changed just as her own have, and no other night's have changed.
spec fn Ledger.nights_follow(self, before: Ledger, id: MotherId) -> Bool {
  require @mothers.has(id)

  (mother, earlier) = (@mothers[id], before.mothers.get(id)?.eggs else Tally {})
  every night: Size {
    @nights.has(night) == before.nights.has(night) and every column: Column {
      change = if night == night_of(id) {
        mother.eggs.under(column) - earlier.under(column)
      } else {
        0
      }

      @count_on(night, column) == before.count_on(night, column) + change
    }
  }
}

// Lists a night before any of its mothers has come, and forgets the one that's 60 nights earlier.
pub fn Ledger.begin_night(edit self, number: Size) {
  require @mothers.all((id, _) => night_of(id) < number)
  claim identical(self, Ledger { ..old self, nights: @nights })
  claim @nights.get(number) == Night {}
  claim every other: Size {
    other == number
      or @nights.get(other) == if other > number - 60 { (old @nights).get(other) } else { none }
  }

  @nights.retain((earlier, _) => earlier > number - remembered_nights)
  @nights[number] = Night {}
}

// Brings a new mother into the forest, which is the only way that eggs arrive.
pub fn Ledger.admit(edit self, id: MotherId, family: Family, clutch: Size) {
  require id >= @next_id
  claim @carried == old @carried + clutch
  claim not (old @mothers).has(id)
    and @mothers.get(id) is some(mother)
    and mother == Mother(mother.name, family, clutch)
  claim @changed_only(old self, id)
  claim @mothers.has(id) and @totals_follow(old self, id) and @survivors == old @survivors
  claim @mothers.has(id) and @nights_follow(old self, id)

  @mothers[id] = Mother(@free_name(id), family, clutch)
  @carried += clutch
  @next_id = id + 1
  prove every number: Size {
    every column: Column {
      held_on(@mothers, number, column)
        == held_on(old @mothers, number, column)
          + (if number == night_of(id) { @mothers[id].eggs.under(column) } else { 0 })
    }
  }

  if edit @nights.get(night_of(id)) is some(night) { night.carried += clutch }
  prove every number: Size { @nights.has(number) == (old @nights).has(number) }
  prove every number: Size {
    every column: Column {
      @retired_on(number, column) == (old self).retired_on(number, column)
    }
  }
}

// The names are given in turn, so that one is long out of use when it comes round again. The turn
// goes by her id, so she has the same name in two forests unless another has taken it in one.
fn Ledger.free_name(self, id: MotherId) -> Text {
  claim every _, mother in @mothers { mother.name != result }

  first = id / ids_per_family * names_per_family + id % ids_per_family
  for skipped in 0..names.all.size {
    name = names.all[(first + skipped) % names.all.size]
    if @mothers.all((_, mother) => mother.name != name) { return name }
  }

  panic("every name is taken")
}

pub fn Ledger.mother(self, id: MotherId) -> read Mother {
  @mothers.get(id) else panic("there's no such mother")
}

pub fn Ledger.remember(edit self, id: MotherId, find: Find) {
  proved require @mothers.has(id) and @mothers[id].can_taste(find.puddle)
  claim @carried == old @carried and @changed_only(old self, id)
  claim (old @mothers).has(id)
    and @mothers.has(id)
    and @mothers[id].has_remembered((old @mothers)[id], find)
  claim @mothers.has(id) and @totals_follow(old self, id) and @survivors == old @survivors
  claim @mothers.has(id) and @nights_follow(old self, id)

  edit mother = @mothers.get(id) else panic("there's no such mother")

  // allow(slow-guard): she has five finds at most.
  mother.remember(find)
}

pub fn Ledger.find_gone(edit self, id: MotherId, puddle: PuddleId) {
  claim @carried == old @carried and @changed_only(old self, id)
  claim (old @mothers).has(id)
    and @mothers.has(id)
    and @mothers[id].has_found_gone((old @mothers)[id], puddle)
  claim @mothers.has(id) and @totals_follow(old self, id) and @survivors == old @survivors
  claim @mothers.has(id) and @nights_follow(old self, id)

  edit mother = @mothers.get(id) else panic("there's no such mother")
  mother.find_gone(puddle)
}

pub fn Ledger.lay(edit self, id: MotherId, puddle: PuddleId, count: Size) {
  proved require @mothers.has(id) and @mothers[id].can_lay(puddle, count)
  claim @carried == old @carried and @changed_only(old self, id)
  claim (old @mothers).has(id)
    and @mothers.has(id)
    and @mothers[id].has_laid((old @mothers)[id], puddle, count)
  claim @mothers.has(id) and @totals_follow(old self, id) and @survivors == old @survivors
  claim @mothers.has(id) and @nights_follow(old self, id)

  edit mother = @mothers.get(id) else panic("there's no such mother")

  // allow(slow-guard): she has five finds at most.
  mother.lay(puddle, count)
}

pub fn Ledger.settle(edit self, id: MotherId, nest: Size, fate: Fate, count: Size) {
  claim @carried == old @carried and @changed_only(old self, id)
  claim (old @mothers).has(id)
    and @mothers.has(id)
    and @mothers[id].has_settled((old @mothers)[id], nest, fate, count)
  claim @mothers.has(id) and @totals_follow(old self, id)
  claim @mothers.has(id) and @nights_follow(old self, id)

  // Those that have grown are credited to her nest's puddle and to her family, and nobody else is.
  claim @mothers.has(id) and nest < @mothers[id].nests.size and every key: (PuddleId, Family) {
    is_theirs = fate == :grown and key == (@mothers[id].nests[nest].puddle, @mothers[id].family)
    @survivors_of(key.0, key.1)
      == (old self).survivors_of(key.0, key.1) + (if is_theirs { count } else { 0 })
  }

  edit mother = @mothers.get(id) else panic("there's no such mother")
  mother.settle(nest, fate, count)
  if fate == :grown {
    @survivors.get_or_insert((mother.nests[nest].puddle, mother.family), 0) += count
  }
}

// Forgets a mother but not her eggs. One whose young are still developing has to stay.
pub fn Ledger.retire(edit self, id: MotherId) {
  claim @carried == old @carried and @changed_only(old self, id)
  claim (old @mothers).has(id)
    and if (old @mothers)[id].eggs.developing > 0 {
      identical(self, old self)
    } else {
      not @mothers.has(id)
    }

  claim @survivors == old @survivors
  claim every family: Family {
    every column: Column {
      @count_of(family, column) == (old self).count_of(family, column)
    }
  }

  claim every night, _ in old @nights {
    @nights.has(night) and every column: Column {
      @count_on(night, column) == (old self).count_on(night, column)
    }
  }

  if @mother(id).eggs.developing > 0 { return }
  mother = @mothers.swap_remove(id) else panic("there's no such mother")
  @retired[Int(mother.family)].add(mother.eggs)
  prove every number: Size {
    every column: Column {
      held_on(@mothers, number, column)
        == held_on(old @mothers, number, column)
          - (if number == night_of(id) { mother.eggs.under(column) } else { 0 })
    }
  }

  if edit @nights.get(night_of(id)) is some(night) { night.retired.add(mother.eggs) }
  prove every number, _ in old @nights {
    every column: Column {
      @retired_on(number, column)
        == (old self).retired_on(number, column)
          + (if number == night_of(id) { mother.eggs.under(column) } else { 0 })
    }
  }
}

// Where all the eggs are now.
pub fn Ledger.tally(self) -> Tally {
  claim result.total() == @carried
  claim result.developing == @mothers.values().sum(mother => mother.eggs.developing)
  claim result.grown == @survivors.values().sum()
  claim every column: Column {
    result.under(column) == Family.all.sum(family => @count_of(family, column))
  } by {
    families_add_up(@mothers.values(), column)
  }

  eggs.add_up(@retired + @mothers.values().map(mother => mother.eggs))
}

proof fn families_add_up(mothers: [Mother], column: Column) {
  claim mothers.sum(mother => mother.eggs.under(column)) == Family.all.sum(family => {
    mothers.sum(mother => if mother.family == family { mother.eggs.under(column) } else { 0 })
  })

  if mothers.size > 0 { families_add_up(mothers[..mothers.size - 1], column) }
}

pub fn Ledger.tally_of(self, family: Family) -> Tally {
  claim every column: Column { result.under(column) == @count_of(family, column) }

  var sum = @retired[Int(family)]
  for _, mother in @mothers {
    if mother.family == family { sum.add(mother.eggs) }
  }

  sum
}

// The numbers of the nights that are listed, from the earliest.
pub fn Ledger.listed_nights(self) -> List<Size> { @nights.keys() }

// What has become so far of the eggs that a listed night's mothers carried.
pub fn Ledger.tally_on(self, night: Size) -> Tally {
  require @nights.has(night)
  claim result.total() == @nights[night].carried
  claim every column: Column { result.under(column) == @count_on(night, column) }

  var sum = eggs.add_up(@mothers.map((id, mother) => if night_of(id) == night {
    mother.eggs
  } else {
    Tally {}
  }))

  sum.add(@nights[night].retired)
  sum
}

pub fn Ledger.survivors_of(self, puddle: PuddleId, family: Family) -> Size {
  claim result == if @survivors.has((puddle, family)) { @survivors[(puddle, family)] } else { 0 }

  @survivors.get((puddle, family)) else 0
}

// How many frogs of each family have climbed out of a puddle, in the order of Family.all.
pub fn Ledger.survivors_by_family(self, puddle: PuddleId) -> List<Size> {
  Family.all.map(family => @survivors_of(puddle, family))
}
