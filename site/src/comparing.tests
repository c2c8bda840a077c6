// Tests of the page's two forests.
import test_tabs { BrowserTab, css, open_blank_tab, open_tab, wait }
import ./keeping
import ./life/calendar
import ./life/comparison { Comparison }
import ./life/forest { Forest }
import ./life/snapshot
import ./life/tool { Refusal }
import ./testing/earlier_pages { kept_before_comparing }
import ./testing/forests { meddled }
import ./testing/looking { Visit, visit, visit_both }
import ./rules/family { Family }
import ./testing/tabs { kept_forests, open_on, verdict }

with test_tabs

test "the verdict is the difference in frogs grown, and starts again with a new forest" {
  forests = meddled()
  gain = forests.own.nursery.ledger.tally().grown - forests.alone.nursery.ledger.tally().grown
  tab = open_on(forests)
  expect verdict(tab) == "{gain.with_commas()} more frogs than if left alone, since Night 3"

  for button in ["Help", "Start a new forest", "Start over"] { tab.click(button) }
  expect verdict(tab) == "As many frogs as if left alone, since Night 1"
  kept = kept_forests(tab)
  expect kept.alone == kept.own and kept.times(4, :called_rain) == 0
}

test "a first visit is compared from Night 3" {
  expect verdict(open_tab("/")) == "As many frogs as if left alone, since Night 3"
}

test "a forest that an earlier page kept opens with no warning, and is compared from that night" {
  tab = open_blank_tab()
  tab.store(:local, keeping.forest_key, kept_before_comparing)
  tab.visit("/")
  expect tab.texts(css(".toasts [data-kind]")) == [] and tab.is_visible("Play")
  expect tab.texts(css(".time")) == ["Night 17 7 hours to dawn"]
  expect tab.texts(css(".almanac dd")) == ["3,705", "3,269", "27,668", "20,081"]
  expect verdict(tab) == "As many frogs as if left alone, since Night 17"
  expect kept_forests(tab) == snapshot.read(kept_before_comparing)?.forests

  tab.click("Compare the forests")
  expect tab.count(css(".history > div")) == 17
}

const label = "The forest left alone"

fn counts(tab: BrowserTab) -> List<Text> { tab.texts(css(".almanac dd, .almanac .families b")) }

fn counts_of(forest: Forest) -> List<Text> {
  tally = forest.nursery.ledger.tally()
  eggs = [tally.unlaid, tally.developing, tally.lost(), tally.grown]
  eggs.map(count => count.with_commas()) + Family.all.map(family => "{forest.mothers_of(family)}")
}

test "the button and the key switch the counts and the label, and not the verdict or the dialog" {
  forests = meddled()
  tab = open_on(forests)
  var from_each_side = List<Text>()
  for forest in [forests.own, forests.alone, forests.own] {
    expect counts(tab) == counts_of(forest) and tab.is_visible(label) == (forest == forests.alone)
    tab.click("Compare the forests")
    from_each_side.push("{verdict(tab)} {tab.texts(css("dialog"))[0]}")
    tab.click("Close")
    if each(true, false) { tab.click("Left alone") } else { tab.press("a") }
  }

  expect counts_of(forests.own) != counts_of(forests.alone) and Set.of(from_each_side).size == 1
}

test "a new forest is shown from the viewer's side" {
  tab = open_tab("/")
  for button in ["Left alone", "Help", "Start a new forest", "Start over"] { tab.click(button) }
  expect not tab.is_visible(label)
}

test "a dug puddle and a called shower aren't in the other forest, where no tool does anything" {
  set_time_limit(480s)
  var forests = Comparison(Forest.opening())
  forests.run_for(calendar.day + 12 * calendar.hour)
  var page = visit_both(forests, 1280, 800)
  clearing = page.clearing()
  page.zoom_in_on(clearing)
  page.tab.hover(css("h1"))
  page.redraw()
  bare = page.colors_around(clearing, 12.0, 6)

  page.tab.click("Dig")
  page.tap(clearing)
  page.tab.click("Rain")
  page.tab.click("Watch")
  page.tap(clearing)
  expect page.card().has("It isn't there in the forest left alone.")
  page.redraw()
  dug = page.colors_around(clearing, 12.0, 6)
  for k, color in dug { expect color.b > bare[k].b + 25 }
  kept = kept_forests(page.tab)
  expect kept.own.weather.is_raining(kept.own.now)
    and not kept.alone.weather.is_raining(kept.own.now)

  page.tab.press("a")
  page.redraw()
  expect page.card() == [] and page.colors_around(clearing, 12.0, 6) == bare

  page.tab.click("Dig")
  expect page.tab.texts(css(".hint")) == ["This tool does nothing in the forest left alone."]
  for attempt in 0..3 {
    expect not page.tab.is_visible(Refusal.left_alone.message)
    match attempt {
      0 => page.tap(clearing)
      1 => page.tab.press("r")
      else => page.tab.click("Rain")
    }

    expect page.tab.is_visible(Refusal.left_alone.message)
    expect not page.tab.bounding_box(css(".toast")).overlaps(page.tab.bounding_box(css(".side")))
    wait(4s)
  }

  expect kept_forests(page.tab) == kept
  expect kept.times(4, :dug) == 1 and kept.times(4, :called_rain) == 1

  // The view hasn't moved, so the puddle is where it was.
  page.tab.press("a")
  page.redraw()
  expect page.colors_around(clearing, 12.0, 6) == dug
}

test "a puddle's card stays open on a switch, and tells of both forests, and a mother's closes" {
  set_time_limit(480s)
  var forests = Comparison(Forest.opening())
  forests.run_for(21 * calendar.hour)
  var page = visit_both(forests, 1280, 800)
  page.play_until(forest => forest.frogs.any(frog => frog.errand is :seeking(_)))
  page.play_for(200ms)
  expect page.tab.is_visible(css(".inspector .egg-counts"))
  page.tab.press("a")
  wait(1s)
  expect page.card() == []
  page.tab.press("a")

  // Its tadpoles are nearly grown, so some will climb out tonight unless they're eaten.
  nursery = page.forest.nursery
  (id, puddle) = try page.inner_puddles()
    .filter(((_, puddle)) => puddle.larvae.is_empty() and puddle.water > 1000)
    .max_by(((id, _)) => nursery.broods.sum(brood => {
      if brood.puddle == id and brood.growth > 2600 { nursery.size_of(brood) } else { 0 }
    }))

  page.tap(puddle.at)
  page.tab.click("Larvae")
  for _ in 0..6 { page.click(puddle.at) }
  page.tab.click("Left alone")
  page.set_speed("10×")
  page.play_for(4s)

  kept = kept_forests(page.tab)
  (grown, grown_alone) = (
    Family.all.sum(family => kept.own.nursery.ledger.survivors_of(id, family)),
    Family.all.sum(family => kept.alone.nursery.ledger.survivors_of(id, family)),
  )
  room = kept.own.puddles[id].room()
  expect kept.alone == page.forest and 1 < grown < grown_alone
  expect page.card()[2..] == [
    "It has no larvae.",
    "It can feed {room} young, and has {kept.alone.nursery.young_in(id)}.",
    "{grown_alone} frogs have climbed out of it.",
    "In your forest, {grown} frogs have climbed out of it.",
  ]

  page.tab.press("a")
  expect page.card()[2..] == [
    "It has 6 larvae.",
    "It can feed {room} young, and has {kept.own.nursery.young_in(id)}.",
    "{grown} frogs have climbed out of it.",
    "In the forest left alone, {grown_alone} frogs have climbed out of it.",
  ]
}

test "switching doesn't make a tab the one that's kept" {
  first = open_on(meddled())
  second = open_on(Comparison(Forest.opening()))
  first.click("Left alone")
  first.press("r")
  wait(10s)
  expect kept_forests(second).own == Forest.opening()
}

test "the README's example runs as it's shown" {
  set_time_limit(480s)
  page = visit()
  expect verdict(page.tab) == "As many frogs as if left alone, since Night 3"
  page.use("Shade", page.empty_puddles()[0].1.at)
  page.tab.click("Rain")
  expect page.mark_of(3) == ["You shaded 1 puddle and called for rain."]

  page.tab.click("10×")
  wait(30s)
  expect verdict(page.tab).ends_with(" frogs than if left alone, since Night 3")
}
