import test_tabs { BrowserTab, css, open_tab, wait }
import ../life/comparison { Comparison }
import ../life/forest { Forest }
import ../testing/forests { meddled }
import ../testing/looking { visit }
import ../rules/family { Family }
import ../testing/tabs { kept_forests, open_on, verdict }

with test_tabs

fn numbers_in_column(tab: BrowserTab, column: Int) -> List<Int> {
  tab.texts(css(".records tbody tr > :nth-child({column})"))
    .filter_map(text => text.replace(",", "").replace("−", "-").to_int())
}

fn differences(tab: BrowserTab) -> List<Int> { numbers_in_column(tab, 10) }

test "the families' differences add up to the verdict, from either side" {
  forests = meddled()
  tab = open_on(forests)
  if each(true, false) { tab.click("Left alone") }
  tab.click("Compare the forests")
  expect differences(tab) == Family.all.map(family => {
    forests.own.nursery.ledger.tally_of(family).grown
      - forests.alone.nursery.ledger.tally_of(family).grown
  })

  words = "{differences(tab).sum().with_commas()} more frogs than if left alone, since Night 3"
  expect tab.texts(css(".verdict")) == [words, words]
}

test "comparing from now is asked for first, and only a yes copies the viewer's forest" {
  forests = meddled()
  tab = open_on(forests)
  before = verdict(tab)
  if each(true, false) { tab.click("Left alone") }
  for button in ["Compare the forests", "Compare from now"] { tab.click(button) }
  expect tab.is_focused("Cancel") and tab.has_text(css("dialog:not(.comparison)"), "from Night 9.")
  if each(true, false) { tab.press("escape") } else { tab.click("Cancel") }
  expect tab.count(css("dialog")) == 1 and verdict(tab) == before and kept_forests(tab) == forests

  for button in ["Compare from now", "Start the comparison again"] { tab.click(button) }
  expect verdict(tab) == "As many frogs as if left alone, since Night 9"
  expect tab.count(css("dialog")) == 1 and differences(tab) == [0, 0, 0, 0, 0]
  kept = kept_forests(tab)
  expect kept.own == forests.own and kept.alone == forests.own and kept.times(4, :shaded) == 1
}

test "comparing from now makes a tab the one that's kept" {
  first = open_on(meddled())
  second = open_on(Comparison(Forest.opening()))
  for button in ["Compare the forests", "Compare from now", "Start the comparison again"] {
    expect kept_forests(second).since == 3
    first.click(button)
  }

  second.click("Pause")
  expect kept_forests(second).since == 9
}

test "the families can be sorted by survival, and sorting again turns that round" {
  tab = open_tab("/")
  tab.click("Compare the forests")
  for order in [
    "Loner 29% Hasty 37% Prudent 43% Wary 46% Hedger 48%",
    "Hedger 48% Wary 46% Prudent 43% Hasty 37% Loner 29%",
  ] {
    tab.click("Survival")
    expect tab.texts(css(".records tbody tr > :is(:first-child, :nth-child(9))")).join(" ") == order
  }
}

test "the families can be sorted by any of their counts" {
  tab = open_tab("/")
  tab.click("Compare the forests")
  for k, title in ["Eggs", "Unlaid", "Developing", "Eaten", "Dried", "Starved", "Grown"] {
    before = numbers_in_column(tab, k + 2)
    tab.click(css(".records th button", text: title))
    expect before.size == 5 and numbers_in_column(tab, k + 2) == before.sorted()
  }
}

test "the question about comparing from now names the night that the forest has run on to" {
  set_time_limit(480s)
  page = visit()
  for button in ["10×", "Compare the forests", "Compare from now"] { page.tab.click(button) }
  question = css("dialog:not(.comparison)")
  expect page.tab.has_text(question, "will start again from Night 3.")
  wait(8s)
  expect page.tab.has_text(question, "will start again from Night 4.")
}
