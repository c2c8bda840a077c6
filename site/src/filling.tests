// Tests of the Fill tool on the page.
import shading { Vec2, vec2 }
import test_tabs { TestColor, css, wait }
import ./life/calendar
import ./life/comparison { Comparison }
import ./life/floor
import ./life/forest { Forest }
import ./life/puddle { Puddle }
import ./life/tool { Refusal, Tool }
import ./testing/forests { returning_mother }
import ./testing/looking { Visit, is_foam, is_red, is_water, visit, visit_both }
import ./panels/wording
import ./rules/family { Family }
import ./rules/mother { PuddleId }
import ./scene/frogs
import ./scene/rings
import ./scene/tadpoles
import ./testing/tabs { kept_forests, verdict }

with test_tabs

// A first visit, paused on Day 3.
fn visit_on_day_3() -> Visit {
  var page = visit()
  page.set_speed("10×")
  page.play_for(4s)
  expect page.tab.has_text(css(".time"), "Day 3")
  page
}

// The page has to be set to 10×.
fn Visit.play_for_days(edit self, days: Size) {
  for _ in 0..2 * days { @play_for(3600ms) }
}

// The picture where a puddle lies, out to the edge of its ring.
fn Visit.picture_of(self, puddle: Puddle) -> List<TestColor> {
  @redraw()
  @colors_around(puddle.at, puddle.radius * 1.2 + 6.0, 30)
}

fn has_ring(forest: Forest, id: PuddleId) -> Bool {
  Family.all.any(family => forest.nursery.ledger.survivors_of(id, family) > 0)
}

test "a puddle that's dug and filled in again leaves a mark, and makes no difference" {
  set_time_limit(480s)
  var page = visit_on_day_3()
  clearing = page.clearing()
  site = try floor.site_near(page.forest.puddles, clearing)
  place = Puddle(site.at, site.radius, 1)
  page.use("Watch", clearing)
  bare = page.picture_of(place)
  page.use("Dig", clearing)
  page.use("Watch", clearing)
  expect page.card()[0] == "A puddle Follow" and page.picture_of(place) != bare

  page.use("Fill", clearing)
  expect page.card() == [] and page.picture_of(place) == bare
  page.use("Watch", clearing)
  expect page.card() == [] and page.mark_of(3) == ["You dug 1 puddle and filled in 1 puddle."]

  page.play_for_days(7)
  expect page.tab.has_text(css(".time"), "Day 10")
  expect verdict(page.tab) == "As many frogs as if left alone, since Night 3"
}

// A wet puddle that has larvae, no young and no ring, and that no dragonfly is making for.
fn hunted_puddle(forest: Forest) -> PuddleId {
  List.filled_by(floor.starting_puddles, id => Size(id)).first_where(id => {
    puddle = forest.puddles[id]
    (puddle.at - floor.size / 2.0).length() < 400.0
      and not puddle.larvae.is_empty()
      and forest.nursery.young_in(id) == 0
      and not has_ring(forest, id)
      and forest.dragonflies.all(fly => fly.to != puddle.at)
  }) else panic("there's no such puddle")
}

// That puddle lies in moss. By day, a leaf is brighter than this, and water and mud aren't green.
fn is_moss(color: TestColor) -> Bool { color.r < color.g < 140 and color.g > color.b + 15 }

test "a shaded puddle with larvae is gone from the picture, and a week and a shower leave it bare" {
  set_time_limit(480s)
  var page = visit_on_day_3()
  id = hunted_puddle(page.forest)
  puddle = copy page.forest.puddles[id]
  page.tab.click("Stop watching")
  page.zoom_in_on(puddle.at)
  expect page.colors_around(puddle.at, puddle.radius * 0.7, 90).any(is_red)
  page.use("Shade", puddle.at)
  expect page.picture_of(puddle).any(color => color.g > 150 and color.g > color.b + 50)

  page.use("Fill", puddle.at)
  expect page.picture_of(puddle).all(is_moss)
  expect not page.colors_around(puddle.at, puddle.radius * 0.7, 90).any(is_red)

  // The test's own copy is watched at every tick, and the page has to end up with the same.
  page.tab.click("Rain")
  var forests = kept_forests(page.tab)
  page.play_for_days(7)
  while forests.own.now < page.forest.now {
    forests.step()
    expect forests.own.frogs.all(
      frog => frog.errand != :seeking(id) and frog.errand != :tasting(id)
    )
    expect forests.own.dragonflies.all(fly => fly.to != puddle.at)
  }

  expect page.picture_of(puddle).all(is_moss)
  for tool in ["Shade", "Larvae", "Net", "Fill"] {
    expect not page.tab.is_visible("There's no puddle there.")
    page.use(tool, puddle.at)
    expect page.tab.is_visible("There's no puddle there.")
    wait(4s)
  }

  expect kept_forests(page.tab) == forests and page.mark_of(10) == ["You didn't meddle."]
}

// Day 10, a week after that puddle was shaded and filled in.
fn a_week_after_filling() -> (Visit, Puddle) {
  var forests = Comparison(Forest.opening())
  forests.run_for(13 * calendar.hour + 10)
  puddle = copy forests.own.puddles[hunted_puddle(forests.own)]
  for tool in [Tool.shade, :fill] { forests.use(tool, puddle.at) }
  forests.call_rain()
  forests.run_for(7 * calendar.day)
  page = visit_both(forests)
  page.use("Watch", puddle.at)
  (page, puddle)
}

test "the forest left alone still has it, and its card closes on a switch, as no other's does" {
  set_time_limit(480s)
  (page, puddle) = a_week_after_filling()
  bare = page.picture_of(puddle)
  page.tab.press("a")
  expect page.picture_of(puddle) != bare
  page.tap(puddle.at)
  expect page.card().last() == "It isn't there in your forest."
  page.tab.press("a")
  expect page.card() == []

  // One comes before it in the list of puddles, and one after.
  forests = kept_forests(page.tab)
  others = page.inner_puddles().filter(((_, other)) => not other.is_filled)
  for (id, other) in [others[0], others[others.size - 1]] {
    page.tap(other.at)
    for forest in [forests.own, forests.alone, forests.own, forests.alone] {
      grown = Family.all.sum(family => forest.nursery.ledger.survivors_of(id, family))
      expect page.card().has("{grown.with_noun("frog has", "frogs have")} climbed out of it.")
      expect page.card().last()?.starts_with("In ") == true
      page.tab.press("a")
    }
  }
}

test "what's dug there is a new puddle" {
  set_time_limit(480s)
  (page, puddle) = a_week_after_filling()
  page.use("Dig", puddle.at)
  page.use("Watch", puddle.at)
  dug = kept_forests(page.tab).own.puddles[floor.starting_puddles]
  expect dug.water == dug.depth
  expect page.card() == [
    "A puddle Follow",
    "Its water would last {dug.hours_left(page.forest.now)} hours.",
    "It has no larvae.",
    "It can feed {dug.room()} young, and has 0.",
    "0 frogs have climbed out of it.",
    "It isn't there in the forest left alone.",
  ]
}

test "a small puddle that's dug and filled in can be dug again at its middle" {
  set_time_limit(480s)
  page = visit(1280, 800)
  for (tool, x, y) in [
    ("Dig", F32(860.0), F32(200.0)), ("Fill", 863.0, 186.0), ("Dig", 863.0, 186.0),
  ] {
    page.use(tool, page.camera.place_under(vec2(x, y)))
  }

  expect page.mark_of(3) == ["You dug 2 puddles and filled in 1 puddle."]
  puddles = kept_forests(page.tab).own.puddles.filter(puddle => not puddle.is_filled)
  (others, dug) = (puddles[..floor.starting_puddles], puddles[floor.starting_puddles])
  expect others.all(other => (other.at - dug.at).length() > (other.radius + dug.radius) * 1.22)
}

test "it's still bare after a reload, and is bare in both forests once they're compared afresh" {
  set_time_limit(480s)
  var (page, puddle) = a_week_after_filling()
  bare = page.picture_of(puddle)
  page.reload()
  page.tap(puddle.at)
  expect page.card() == [] and page.picture_of(puddle) == bare
  expect page.mark_of(3) == ["You filled in 1 puddle, shaded 1 puddle and called for rain."]

  // Its card is open in the forest left alone, which is about to lose it.
  page.tab.press("a")
  page.tap(puddle.at)
  expect page.card() != []
  for button in ["Compare the forests", "Compare from now", "Start the comparison again", "Close"] {
    page.tab.click(button)
  }

  for _ in 0..2 {
    expect page.card() == [] and page.picture_of(puddle) == bare
    page.tap(puddle.at)
    page.tab.press("a")
  }
}

test "Fill does nothing in the forest left alone, and says why" {
  set_time_limit(480s)
  page = visit()
  before = kept_forests(page.tab)
  for key in ["a", "f"] { page.tab.press(key) }
  page.tap(page.empty_puddles()[0].1.at)
  expect page.tab.is_visible(Refusal.left_alone.message)
  wait(4s)
  expect kept_forests(page.tab) == before and page.mark_of(3) == ["You didn't meddle."]
}

test "a puddle's foam, tadpoles, froglets and ring go with it, and its young show as lost at once" {
  set_time_limit(480s)
  var forest = Forest.opening()
  while nursery_with_everything(forest) is none { forest.run_for(10) }
  page = visit_both(Comparison(forest))
  id = try nursery_with_everything(page.forest)
  (puddle, ticks) = (page.forest.puddles[id], F64(page.forest.now))
  (tally, young) = (page.forest.nursery.ledger.tally(), page.forest.nursery.young_in(id))
  expect page.picture_of(puddle).any(is_foam)

  page.use("Fill", puddle.at)
  expect not page.picture_of(puddle).any(color => is_foam(color) or is_water(color))
  expect page.tab.texts(css(".almanac dd"))
    == [Int(tally.unlaid), tally.developing - young, tally.lost() + young, tally.grown].map(
      count => count.with_commas()
    )

  filled = kept_forests(page.tab).own
  expect rings.arcs(filled) == rings.arcs(page.forest).filter(arc => arc.center != puddle.at)
  expect tadpoles.shoals(filled, ticks).all(tadpole => tadpole.center != puddle.at)
  expect frogs.froglets(filled, ticks).size < frogs.froglets(page.forest, ticks).size
}

// A puddle near the middle that has a fresh nest, tadpoles, and froglets climbing out.
fn nursery_with_everything(forest: Forest) -> PuddleId? {
  forest.nursery.broods.first_where(brood => {
    2 * calendar.hour < forest.now - brood.laid_at < 8 * calendar.hour
      and forest.nursery.size_of(brood) >= 40
      and forest.nursery.tadpoles_in(brood.puddle) > 0
      and (forest.puddles[brood.puddle].at - floor.size / 2.0).length() < 400.0
      and forest.nursery.passings.any(
        passing => passing.fate == :grown and passing.brood.puddle == brood.puddle
      )
  })?.puddle
}

test "in a new forest, 210 puddles can be filled in, and then one more for each that's dug" {
  set_time_limit(1920s)
  var page = visit(1920, 1200)
  for button in ["Help", "Start a new forest", "Start over", "Fill", "Zoom out"] {
    page.tab.click(button)
  }

  page.camera.zoom_at(page.camera.middle(), 0.5)
  page.forest = kept_forests(page.tab).own

  // They go from the bottom right, so that the few under the main panel are among the last ten.
  places = page.forest.puddles.map(puddle => puddle.at).sorted_by(at => -at.x - at.y * 0.2)
  for at in places[..210] { page.click(at) }
  last = try places[210..].max_by(at => at.y)
  page.click(last)
  expect page.tab.is_visible("Only ten puddles are left, and the mothers need them.")
  expect page.mark_of(1) == ["You filled in 210 puddles."]

  page.set_speed("10×")
  page.play_for_days(3)
  forests = kept_forests(page.tab)
  finds = forests.own.nursery.ledger.mothers.values().flat_map(mother => mother.finds)
  expect finds.size > 0
    and finds.all(find => places[210..].has(forests.own.puddles[find.puddle].at))
  expect forests.alone.puddles.count(puddle => not puddle.is_filled) == 220

  page.use("Dig", places[100])
  page.use("Fill", last)
  expect not page.tab.is_visible(Refusal.too_few.message)
  page.tap(places[100])
  expect page.tab.is_visible(Refusal.too_few.message)
  expect page.mark_of(4) == ["You dug 1 puddle and filled in 1 puddle."]
}

test "a mother's card keeps her find of a filled puddle, and says when she finds it gone" {
  set_time_limit(480s)
  var forest = Forest.opening()
  while returning_mother(forest) is none { forest.step() }
  var page = visit_both(Comparison(forest), 1280, 800)
  (frog, find) = try returning_mother(page.forest)
  mother = copy page.forest.nursery.ledger.mother(frog.id)
  row = ".finds li:nth-child({(try mother.finds.find(find)) + 1})"
  page.click(frog.place(F64(page.forest.now)))
  page.tab.click("Follow")  // This stops the camera from going to her.
  page.use("Fill", page.forest.puddles[find.puddle].at)
  expect page.tab.texts(css(".inspector h2")) == ["{mother.name} Follow"]
  expect page.tab.texts(css(".found")) == mother.finds.map(wording.found)
  expect page.tab.texts(css("{row} .news")) == ["It has been filled in since."]
  expect page.tab.has_text(css(".doing"), "She's going back")

  page.play_until(later => later.now >= frog.ends)
  expect page.tab.texts(css("{row} .found")) == [wording.found(find)]
  expect page.tab.texts(css("{row} .news")) == ["She went back, and found it filled in."]
  expect page.tab.count(css("{row} .nest")) == 0
}
