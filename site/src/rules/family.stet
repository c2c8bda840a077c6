// The five families of frogs. They all weigh the same three dangers, but not equally.

// `fear`, `shyness` and `caution` say how much a mother minds larvae, crowds and drying out.
// `standard` is how good a puddle has to seem before she stops looking, and `largest_nest` is the
// most eggs that she likes to leave in one place.
pub table Family | fear: u8 | shyness: u8 | caution: u8 | standard: u8 | largest_nest: u8 {
  wary           | 9        | 2           | 3           | 120          | 60
  loner          | 3        | 9           | 3           | 120          | 40
  prudent        | 3        | 2           | 9           | 120          | 60
  hedger         | 5        | 4           | 5           | 85           | 20
  hasty          | 4        | 3           | 4           | 60           | 90
}
