// The five families of frogs. They all weigh the same three dangers, but not equally.

// `fear`, `shyness` and `caution` say how much a mother minds larvae, crowds and drying out, and
// `standard` is how good a puddle has to seem before she stops looking. Given the choice, she fills
// a puddle to `packing` percent of its room, and leaves no more than `nest` eggs in it.
pub table Family | fear: u8 | shyness: u8 | caution: u8 | standard: u8 | packing: u8 | nest: u8 {
  wary           | 9        | 3           | 3           | 132          | 130         | 60
  loner          | 2        | 9           | 2           | 132          | 90          | 60
  prudent        | 1        | 2           | 9           | 132          | 130         | 60
  hedger         | 5        | 4           | 5           | 95           | 100         | 20
  hasty          | 4        | 3           | 4           | 60           | 250         | 90
}

// What a hasty mother saves on searching, she spends on eggs.
pub fn Family.usual_clutch(self) -> Size {
  if self == :hasty { 68 } else { 55 }
}
