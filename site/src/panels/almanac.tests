import test_tabs { css, open_tab }
import ../rules/family { Family }

with test_tabs

test "the almanac shows where the forest's eggs are, and the counts add up" {
  tab = open_tab("/")
  ledger = world.opening_forest().nursery.ledger
  tally = ledger.tally()
  expect tab.texts(css(".almanac dt")) == ["Unlaid", "Developing", "Lost", "Grown"]
  shown = tab.texts(css(".almanac dd")).filter_map(text => text.replace(",", "").to_int())
  expect shown == [tally.unlaid, tally.developing, tally.lost(), tally.grown]
  expect tab.is_visible("{shown.sum().with_commas()} eggs so far")
}

test "the families are listed with their mothers, and can be compared" {
  tab = open_tab("/")
  forest = world.opening_forest()
  expect tab.texts(css(".families b")) == Family.all.map(family => "{forest.mothers_of(family)}")

  tab.click("Compare the families")
  expect tab.count(css(".history > div")) == 3
  cells = tab.texts(css(".records tbody tr > *")).chunks(10).list()
  expect cells.map(row => row[0]) == ["Wary", "Loner", "Prudent", "Hedger", "Hasty"]
  for k, family in Family.all {
    own = forest.nursery.ledger.tally_of(family)
    numbers = [
      own.total(),
      own.unlaid,
      own.developing,
      own.eaten,
      own.dried,
      own.starved,
      own.grown,
    ]
    expect cells[k][1..8] == numbers.map(number => "{number}")
  }

  tab.click("Close")
  expect tab.count(css(".history")) == 0
}
