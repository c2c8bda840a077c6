import test_tabs { BrowserTab, css }
import ../comparing { meddled, open_on, verdict }
import ../keeping { kept_forests }
import ../life/comparison { Comparison }
import ../rules/family { Family }

with test_tabs

fn differences(tab: BrowserTab) -> List<Int> {
  tab.texts(css(".records tbody tr > :last-child"))
    .filter_map(text => text.replace(",", "").replace("−", "-").to_int())
}

test "the families' differences add up to the verdict, from either side" {
  forests = meddled()
  tab = open_on(forests)
  if each(true, false) { tab.click("Left alone") }
  tab.click("Compare the forests")
  expect differences(tab) == Family.all.map(family => {
    forests.own.nursery.ledger.tally_of(family).grown
      - forests.alone.nursery.ledger.tally_of(family).grown
  })

  words = "{differences(tab).sum().with_commas()} more frogs than if left alone, since Night 3"
  expect tab.texts(css(".verdict")) == [words, words]
}

test "comparing from now is asked for first, and only a yes copies the viewer's forest" {
  forests = meddled()
  tab = open_on(forests)
  before = verdict(tab)
  if each(true, false) { tab.click("Left alone") }
  for button in ["Compare the forests", "Compare from now"] { tab.click(button) }
  expect tab.is_focused("Cancel") and tab.has_text(css("dialog:not(.comparison)"), "from Night 9.")
  if each(true, false) { tab.press("escape") } else { tab.click("Cancel") }
  expect tab.count(css("dialog")) == 1 and verdict(tab) == before and kept_forests(tab) == forests

  for button in ["Compare from now", "Start the comparison again"] { tab.click(button) }
  expect verdict(tab) == "As many frogs as if left alone, since Night 9"
  expect tab.count(css("dialog")) == 1 and differences(tab) == [0, 0, 0, 0, 0]
  kept = kept_forests(tab)
  expect kept.own == forests.own and kept.alone == forests.own and kept.times(4, :shaded) == 1
}

test "comparing from now makes a tab the one that's kept" {
  first = open_on(meddled())
  second = open_on(Comparison(world.opening_forest()))
  for button in ["Compare the forests", "Compare from now", "Start the comparison again"] {
    expect kept_forests(second).since == 3
    first.click(button)
  }

  second.click("Pause")
  expect kept_forests(second).since == 9
}
