// Counting eggs.

// What can become of an egg once it has been laid.
pub type Fate = eaten | dried | starved | grown

// Where some eggs are now. Those that are developing are in foam, or have hatched into tadpoles.
pub data Tally {
  unlaid: Size = 0,
  developing: Size = 0,
  eaten: Size = 0,
  dried: Size = 0,
  starved: Size = 0,
  grown: Size = 0,
}

pub fn Tally.lost(self) -> Int { @eaten + @dried + @starved }

pub fn Tally.total(self) -> Int {
  claim result == @unlaid + @developing + @eaten + @dried + @starved + @grown

  @unlaid + @developing + @lost() + @grown
}

pub fn Tally.with_fate(self, fate: Fate) -> Size {
  match fate {
    :eaten => @eaten
    :dried => @dried
    :starved => @starved
    :grown => @grown
  }
}

// Moves eggs from developing to their fate.
pub fn Tally.settle(edit self, fate: Fate, count: Size) {
  require count <= @developing
  claim @unlaid == old @unlaid and @developing == old @developing - count
  claim every other: Fate {
    @with_fate(other) == (old self).with_fate(other) + (if other == fate { count } else { 0 })
  }

  @developing -= count
  match fate {
    :eaten => @eaten += count
    :dried => @dried += count
    :starved => @starved += count
    :grown => @grown += count
  }
}

pub fn Tally.add(edit self, other: Tally) {
  @unlaid += other.unlaid
  @developing += other.developing
  @eaten += other.eaten
  @dried += other.dried
  @starved += other.starved
  @grown += other.grown
}

pub fn add_up(tallies: [Tally]) -> Tally {
  claim result.total() == tallies.sum(tally => tally.total())
  claim result.unlaid == tallies.sum(tally => tally.unlaid)
  claim result.developing == tallies.sum(tally => tally.developing)
  claim result.grown == tallies.sum(tally => tally.grown)

  var sum = Tally {}
  for done, next in tallies {
    invariant sum.total() == tallies[..done].sum(tally => tally.total())

    sum.add(next)
  }

  sum
}
