// The numbers under a chart that has a column for each night.

pub view NightNumbers(last: Int, count: Size) {
  <div class="night-numbers" aria-hidden="true">
    for night in last - count + 1..=last {
      <span>
        if night % spacing(count) == 0 { "{night}" }
      </span>
    }
  </div>
}

// How many nights apart the numbers have to be, to fit on a phone.
table spacing(count: Size) -> Int {
  0..=9   => 1
  10..=18 => 2
  19..=45 => 5
  else    => 10
}
