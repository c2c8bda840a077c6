// A tally's six counts, in the order that the charts and tables show them.
import ../rules/eggs { Tally }

pub table Part | title: Str {
  unlaid       | "Unlaid"
  developing   | "Developing"
  eaten        | "Eaten"
  dried        | "Dried"
  starved      | "Starved"
  grown        | "Grown"
}

pub fn Part.count_in(self, tally: Tally) -> Size {
  match self {
    :unlaid => tally.unlaid
    :developing => tally.developing
    :eaten => tally.eaten
    :dried => tally.dried
    :starved => tally.starved
    :grown => tally.grown
  }
}
