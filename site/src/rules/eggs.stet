// Counting eggs.

// What can become of an egg once it has been laid.
pub type Fate = eaten | dried | starved | grown

// Where some eggs are now. Those that are developing are in foam, or have hatched into tadpoles.
pub data Tally {
  unlaid: Size = 0,
  developing: Size = 0,
  eaten: Size = 0,
  dried: Size = 0,
  starved: Size = 0,
  grown: Size = 0,
}

// With this, one claim can cover each of a tally's counts.
pub spec type Column = unlaid | developing | eaten | dried | starved | grown

pub spec fn Tally.under(self, column: Column) -> Int {
  match column {
    :unlaid => @unlaid
    :developing => @developing
    :eaten => @eaten
    :dried => @dried
    :starved => @starved
    :grown => @grown
  }
}

pub fn Tally.lost(self) -> Int { @eaten + @dried + @starved }

pub fn Tally.total(self) -> Int {
  claim result == @unlaid + @developing + @eaten + @dried + @starved + @grown

  @unlaid + @developing + @lost() + @grown
}

// That many eggs have moved from unlaid to developing, and no others have moved.
pub spec fn Tally.has_laid(self, before: Tally, count: Size) -> Bool {
  @unlaid == before.unlaid - count
    and @developing == before.developing + count
    and (@eaten, @dried, @starved, @grown)
      == (before.eaten, before.dried, before.starved, before.grown)
}

// That many eggs have moved from developing to their fate, and no others have moved.
pub spec fn Tally.has_settled(self, before: Tally, fate: Fate, count: Size) -> Bool {
  @unlaid == before.unlaid
    and @developing == before.developing - count
    and @eaten == before.eaten + (if fate == :eaten { count } else { 0 })
    and @dried == before.dried + (if fate == :dried { count } else { 0 })
    and @starved == before.starved + (if fate == :starved { count } else { 0 })
    and @grown == before.grown + (if fate == :grown { count } else { 0 })
}

pub fn Tally.settle(edit self, fate: Fate, count: Size) {
  require count <= @developing
  claim @has_settled(old self, fate, count)

  @developing -= count
  match fate {
    :eaten => @eaten += count
    :dried => @dried += count
    :starved => @starved += count
    :grown => @grown += count
  }
}

pub fn Tally.add(edit self, other: Tally) {
  @unlaid += other.unlaid
  @developing += other.developing
  @eaten += other.eaten
  @dried += other.dried
  @starved += other.starved
  @grown += other.grown
}

pub fn add_up(tallies: [Tally]) -> Tally {
  claim result.total() == tallies.sum(tally => tally.total())
  claim result.unlaid == tallies.sum(tally => tally.unlaid)
  claim result.developing == tallies.sum(tally => tally.developing)
  claim result.grown == tallies.sum(tally => tally.grown)
  claim every column: Column {
    result.under(column) == tallies.sum(tally => tally.under(column))
  }

  var sum = Tally {}
  for done, next in tallies {
    invariant sum.total() == tallies[..done].sum(tally => tally.total())

    sum.add(next)
  }

  sum
}
