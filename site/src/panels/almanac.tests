import test_tabs { css, open_tab }
import ../life/comparison { Comparison }
import ../life/forest { Forest }
import ../rules/family { Family }
import ../testing/tabs { open_on }

with test_tabs

test "the almanac shows where the forest's eggs are, and the counts add up" {
  tab = open_tab("/")
  ledger = Forest.opening().nursery.ledger
  tally = ledger.tally()
  expect tab.texts(css(".almanac dt")) == ["Unlaid", "Developing", "Lost", "Grown"]
  shown = tab.texts(css(".almanac dd")).filter_map(text => text.replace(",", "").to_int())
  expect shown == [tally.unlaid, tally.developing, tally.lost(), tally.grown]
  expect tab.is_visible("{shown.sum().with_commas()} eggs so far")
}

test "the families are listed with their mothers, and can be compared" {
  tab = open_tab("/")
  forest = Forest.opening()
  expect tab.texts(css(".families b")) == Family.all.map(family => "{forest.mothers_of(family)}")

  tab.click("Compare the forests")
  expect tab.count(css(".history > div")) == 3
  expect tab.texts(css(".history + .night-numbers span")) == ["1", "2", "3"]
  cells = tab.texts(css(".records tbody tr > *")).chunks(10).list()
  expect cells.map(row => row[0]) == ["Wary", "Loner", "Prudent", "Hedger", "Hasty"]
  for k, family in Family.all {
    own = forest.nursery.ledger.tally_of(family)
    numbers = [
      own.total(),
      own.unlaid,
      own.developing,
      own.eaten,
      own.dried,
      own.starved,
      own.grown,
    ]
    expect cells[k][1..8] == numbers.map(number => number.with_commas())
  }

  tab.click("Close")
  expect tab.count(css(".history")) == 0
}

test "the families' chart keeps clear of the line above it, and its numbers lie under their nights" {
  set_time_limit(480s)
  var forests = Comparison(Forest.opening())
  forests.run_for(70 * calendar.day)
  tab = open_on(forests)
  tab.resize(each(320, 1280), 800)
  tab.click("Compare the forests")
  (line, chart) = (tab.bounding_box(css("p:has(+ .history)")), tab.bounding_box(css(".history")))
  expect chart.y - (line.y + line.height) >= 8.0

  // The sixty columns are Nights 14 to 73.
  expect tab.texts(css(".history + .night-numbers")) == ["20 30 40 50 60 70"]
  columns = tab.bounding_boxes(css(".history > div"))
  for night in 20..=70 by 10 {
    number = tab.bounding_box(css(".history + .night-numbers span", text: "{night}"))
    expect columns[night - 14].x < number.x + number.width / 2.0 < columns[night - 13].x
  }
}
