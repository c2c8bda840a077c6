// Tests of the page's two forests.
import test_tabs { BrowserTab, css, open_blank_tab, open_tab }
import ./keeping
import ./life/calendar
import ./life/comparison { Comparison, fill_with_larvae }
import ./life/snapshot { Snapshot, kept_before_comparing }
import ./world

with test_tabs

pub fn verdict(tab: BrowserTab) -> Text { tab.texts(css(".almanac .verdict")).join("|") }

// A tab with no GPU, whose forests therefore stand still.
pub fn open_on(forests: Comparison) -> BrowserTab {
  tab = open_blank_tab()
  tab.store(:local, keeping.forest_key, Snapshot { forests }.write())
  tab.visit("/")
  tab
}

// Night 9, after larvae on Night 3, and a leaf and rain on Day 4. The rain counts for most.
pub fn meddled() -> Comparison {
  var forests = Comparison(world.opening_forest())
  fill_with_larvae(edit forests, 20)
  forests.run_for(calendar.day + 12 * calendar.hour)
  forests.use(:shade, forests.own.puddles[0].at)
  forests.call_rain()
  forests.run_for(4 * calendar.day + 12 * calendar.hour)
  forests
}

test "the verdict is the difference in frogs grown, and starts again with a new forest" {
  forests = meddled()
  gain = forests.own.nursery.ledger.tally().grown - forests.alone.nursery.ledger.tally().grown
  tab = open_on(forests)
  expect verdict(tab) == "{gain.with_commas()} more frogs than if left alone, since Night 3"

  for label in ["Help", "Start a new forest", "Start over"] { tab.click(label) }
  expect verdict(tab) == "As many frogs as if left alone, since Night 1"
  kept = keeping.kept_forests(tab)
  expect kept.alone == kept.own and kept.times(4, :called_rain) == 0
}

test "a first visit is compared from Night 3" {
  expect verdict(open_tab("/")) == "As many frogs as if left alone, since Night 3"
}

test "a forest that an earlier page kept opens with no warning, and is compared from that night" {
  tab = open_blank_tab()
  tab.store(:local, keeping.forest_key, kept_before_comparing)
  tab.visit("/")
  expect tab.texts(css(".toasts [data-kind]")) == [] and tab.is_visible("Play")
  expect tab.texts(css(".time")) == ["Night 17 7 hours to dawn"]
  expect tab.texts(css(".almanac dd")) == ["3,705", "3,269", "27,668", "20,081"]
  expect verdict(tab) == "As many frogs as if left alone, since Night 17"
  expect keeping.kept_forests(tab) == snapshot.read(kept_before_comparing)?.forests

  tab.click("Compare the families")
  expect tab.count(css(".history > div")) == 17
}
