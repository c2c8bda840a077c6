import shading { Vec2, vec2 }
import test_tabs { TestColor, css, open_tab, wait }
import ./scene/overlay
import ./testing/forests { dry_spell }
import ./testing/looking {
  Visit, family_shown, is_black, is_foam, is_leaf, is_red, is_water, visit, visit_kept,
}
import ./life/calendar
import ./life/floor
import ./life/forest { Forest }
import ./life/nursery { Passing }
import ./life/puddle { Puddle }
import ./rules/family { Family }
import ./scene/air
import ./scene/colors
import ./scene/frogs
import ./scene/glows { Glow }
import ./scene/larvae
import ./scene/parasols
import ./scene/plants
import ./scene/sky { Sky }
import ./testing/tabs { kept_forests }

with test_tabs

test "each puddle shines where it lies, on darker ground" {
  set_time_limit(480s)
  page = visit()
  page.redraw()
  for (_, puddle) in page.empty_puddles()[..12] { expect is_water(page.color_at(puddle.at)) }
  expect not is_water(page.color_at(vec2(4.0, 4.0)))
}

test "dragging and zooming bring a puddle close" {
  set_time_limit(480s)
  var page = visit()
  (_, puddle) = page.empty_puddles()[0]
  page.zoom_in_on(puddle.at)
  for way in [vec2(1.0, 0.0), vec2(-1.0, 0.0), vec2(0.0, 1.0), vec2(0.0, -1.0)] {
    expect is_water(page.color_at(puddle.at + way * (puddle.radius * 0.6)))
    expect not is_water(page.color_at(puddle.at + way * (puddle.radius * 1.4)))
  }
}

test "each mother is drawn where she is, in her family's color" {
  set_time_limit(480s)
  var page = visit()
  page.play_for(8s)
  page.redraw()
  sitting = page.forest.frogs.filter(frog => frog.errand is :tasting(_))
  expect sitting.size >= 4
  for frog in sitting {
    back = page.colors_around(frog.to + frog.facing * 2.0, 4.0, 5)
    expect back.any(color => family_shown(color) == page.forest.family_of(frog.id))
  }
}

test "a new nest is white foam, at the shore where it was laid" {
  set_time_limit(480s)
  var page = visit()
  page.play_for(16s)
  page.redraw()
  fresh = page.forest.nursery.broods.filter(brood => {
    age = page.forest.now - brood.laid_at
    2 * calendar.hour < age < 8 * calendar.hour and page.forest.nursery.size_of(brood) >= 40
  })

  expect fresh.size >= 5
  for brood in fresh {
    puddle = page.forest.puddles[brood.puddle]
    expect page.colors_around(puddle.at + brood.side * (puddle.water_radius() - 6.0), 4.0, 3)
      .any(is_foam)
  }
}

test "tadpoles swim in the puddles that have them, and in no others" {
  set_time_limit(480s)
  var page = visit()
  nursery = page.forest.nursery
  large =
    page.inner_puddles().filter(((_, puddle)) => puddle.radius > 20.0 and puddle.larvae.is_empty())
  (_, busy) = large.max_by(((id, _)) => nursery.tadpoles_in(id)) else panic("no puddles")
  (_, empty) = large.first_where(((id, _)) => nursery.young_in(id) == 0) else panic("none is empty")

  page.zoom_in_on(busy.at)
  expect page.colors_around(busy.at, busy.radius * 0.7, 60).count(is_black) >= 2
  page.look_at(empty.at)
  expect page.colors_around(empty.at, empty.radius * 0.7, 30).all(is_water)
}

// The families whose colors are crossed on the way out from a puddle, in four directions.
fn Visit.ring_of(self, puddle: Puddle) -> List<Family> {
  var seen = Set<Family>()
  for way in [vec2(0.7, -0.7), vec2(0.7, 0.7), vec2(-0.7, 0.7), vec2(-0.7, -0.7)] {
    for step in 0..10 {
      distance = (puddle.radius + 3.5) * (0.8 + F32(step) * 0.045)
      if family_shown(@color_at(puddle.at + way * distance)) is some(family) { seen.add(family) }
    }
  }

  Family.all.filter(family => seen.has(family))
}

test "a puddle's ring has the colors of its survivors, and one with none has no ring" {
  set_time_limit(480s)
  var page = visit()
  ledger = page.forest.nursery.ledger
  quiet = page.inner_puddles().filter(((id, puddle)) => {
    page.forest.nursery.young_in(id) == 0
      and page.forest.frogs.all(frog => not frog.is_out() or (frog.to - puddle.at).length() > 90.0)
  })

  (id, ringed) = quiet.max_by(
    ((id, _)) => Family.all.sum(family => ledger.survivors_of(id, family))
  ) else panic("no puddles")
  (_, bare) = quiet.first_where(
    ((other, _)) => Family.all.all(family => ledger.survivors_of(other, family) == 0)
  ) else panic("none is bare")

  page.zoom_in_on(ringed.at)
  raised = Family.all.filter(family => ledger.survivors_of(id, family) > 0)
  expect page.ring_of(ringed) == raised and not raised.is_empty()
  page.look_at(bare.at)
  expect page.ring_of(bare) == []
}

test "larvae are red shapes in the water" {
  set_time_limit(480s)
  var page = visit()
  (_, hunted) =
    page.inner_puddles().max_by(((_, puddle)) => puddle.larvae.size) else panic("no puddles")
  page.zoom_in_on(hunted.at)
  expect page.colors_around(hunted.at, hunted.radius * 0.7, 60).any(is_red)
}

test "by day the floor is warm and bright, dragonflies hover, and froglets leave the water" {
  set_time_limit(480s)
  var page = visit()
  page.redraw()
  by_night = page.color_at(vec2(4.0, 400.0))
  page.set_speed("10×")
  page.play_for(4600ms)
  page.play_until(forest => forest.dragonflies.any(fly => fly.arrives < forest.now))
  page.redraw()
  by_day = page.color_at(vec2(4.0, 400.0))
  expect by_day.r + by_day.g > by_night.r + by_night.g + 25

  hovering = page.forest.dragonflies.filter(fly => fly.arrives < page.forest.now)
  expect not hovering.is_empty()
  for fly in hovering { expect page.colors_around(fly.to, 5.0, 12).any(is_red) }

  froglets =
    frogs.froglets(page.forest, F64(page.forest.now)).filter(froglet => froglet.opacity == 1.0)
  nearest = froglets.min_by(froglet => (froglet.pose.at - page.camera.center).length())
    else panic("no froglets are out")
  page.zoom_in_on(nearest.pose.at)
  expect page.colors_around(nearest.pose.at, 2.0, 8)
    .any(color => family_shown(color).map(colors.color_of) == nearest.color)
}

test "in a dry spell the water shrinks, and leaves a bed of clay" {
  set_time_limit(480s)
  var page = visit_kept(dry_spell())
  page.set_speed("10×")
  page.play_for(7s)
  page.redraw()
  empty = page.empty_puddles().map(((_, puddle)) => puddle)
  dry = empty.first_where(puddle => puddle.is_dry()) else panic("none is dry")
  low = empty.first_where(puddle => 0.05 < puddle.fullness() < 0.25) else panic("none is low")
  expect not page.colors_around(dry.at, dry.radius * 0.6, 5).any(is_water)
  expect is_water(page.color_at(low.at))
  expect not is_water(page.color_at(low.at + vec2(low.radius * 0.85, 0.0)))
}

test "digging makes a puddle where there's room, and says so where there's none" {
  set_time_limit(480s)
  var page = visit()
  clearing = page.clearing()
  cramped = page.bare_spots().last_where(spot => floor.site_near(page.forest.puddles, spot) is none)
    else panic("nowhere is cramped")
  page.redraw()
  expect not is_water(page.color_at(clearing))

  page.tab.click("Dig")
  page.tap(clearing)
  page.redraw()
  expect page.colors_around(clearing, 12.0, 6).all(is_water)
  page.tap(cramped)
  expect page.tab.is_visible("There's no room for a puddle there.")
}

test "a puddle can be given larvae and a leaf, and have both taken away" {
  set_time_limit(480s)
  var page = visit()
  (_, puddle) = page.empty_puddles()[0]
  leaf = parasols.pose_over(puddle, page.sky().time).at
  expect (leaf - puddle.at).length() < puddle.radius
  page.zoom_in_on(puddle.at)
  page.tab.click("Larvae")
  for _ in 0..4 { page.tap(puddle.at) }
  page.redraw()
  expect page.colors_around(puddle.at, puddle.radius * 0.65, 40).any(is_red)

  page.tab.click("Net")
  page.tap(puddle.at)
  page.tab.click("Shade")
  page.tap(puddle.at)
  page.redraw()
  expect not page.colors_around(puddle.at, puddle.radius * 0.65, 40).any(is_red)
  expect page.colors_around(leaf, 6.0, 6).count(is_leaf) >= 4

  page.tap(puddle.at)
  page.redraw()
  expect page.colors_around(leaf, 6.0, 6).count(is_leaf) == 0
}

test "ferns and glowing mushrooms grow between the puddles" {
  set_time_limit(480s)
  var page = visit()
  middle = floor.size / 2.0
  cap = plants.mushrooms(page.forest.puddles).min_by(cap => (cap.at - middle).length())
    else panic("no mushrooms")
  page.zoom_in_on(cap.at)
  expect page.color_at(cap.at).b > 130

  frond = plants.ferns(page.forest.puddles).min_by(frond => (frond.root - middle).length())
    else panic("no ferns")
  page.look_at(frond.root)
  expect page.colors_around(frond.root, frond.span.length() * 0.5, 20)
      .count(color => color.g > color.b + 5)
    >= 5
}

// The sky as the page has it, to within a tick.
fn Visit.sky(self) -> Sky { Sky(F64(@forest.now), @forest.weather, @camera.view(), 2.0) }

// A meal whose ripple has spread far enough to see, and hasn't yet faded.
fn recent_meal(forest: Forest) -> Passing? {
  forest.nursery.passings.first_where(passing => {
    passing.fate == :eaten
      and 3 <= forest.now - passing.at <= 4
      and (forest.puddles[passing.brood.puddle].at - floor.size / 2.0).length() < 480.0
  })
}

// Red light on blue water. A larva's own red has no blue in it.
fn is_pink(color: TestColor) -> Bool {
  color.r > 150 and color.r > color.g + 30 and color.b > color.g
}

test "a larva's bite sends a red ripple over the water, which is soon gone" {
  set_time_limit(480s)
  var page = visit()
  page.play_until(forest => recent_meal(forest) is not none)
  meal = try recent_meal(page.forest)
  ripple = try larvae.strike(page.forest, meal, F64(page.forest.now), page.sky().time)
  page.zoom_in_on(ripple.at)
  expect page.colors_along(ripple.at, ripple.radius).count(is_pink) >= 5

  page.play_for(1s)
  page.redraw()
  expect page.colors_along(ripple.at, ripple.radius).count(is_pink) == 0
}

// At how many of twelve places round a circle the picture is brighter than it was.
fn Visit.brightened(self, circle: Glow, before: [TestColor]) -> Int {
  now = @colors_along(circle.at, circle.radius)
  List.filled_by(now.size, k => Int(now[k].r) - before[k].r).count(gain => gain > 25)
}

test "the pointer outlines the puddle under it, and a tool leaves a splash there that fades" {
  set_time_limit(480s)
  var page = visit()
  (_, puddle) = page.empty_puddles()[0]
  outline = try overlay.aim(page.forest, none, puddle.at, F64(page.forest.now))
  splash = overlay.Splash { at: puddle.at, age: 0.2 }.glow()
  page.zoom_in_on(puddle.at)
  page.tab.click("Stop watching")
  page.tab.click("Larvae")
  page.redraw()
  (plain, calm) =
    (page.colors_along(outline.at, outline.radius), page.colors_along(splash.at, splash.radius))

  page.point_at(puddle.at)
  page.redraw()
  expect page.brightened(outline, plain) == 12 and page.brightened(splash, calm) == 0

  page.tab.pointer_down()
  page.tab.pointer_up()
  page.redraw()
  expect page.brightened(splash, calm) == 12

  page.tab.hover(css("h1"))
  wait(1s)
  page.redraw()
  expect page.brightened(outline, plain) == 0 and page.brightened(splash, calm) == 0
}

test "over bare ground, the pointer outlines a new puddle only while it has the shovel" {
  set_time_limit(480s)
  var page = visit()
  clearing = page.clearing()
  outline = try overlay.aim(page.forest, :dig, clearing, F64(page.forest.now))
  page.zoom_in_on(clearing)
  page.tab.click("Stop watching")
  page.redraw()
  plain = page.colors_along(outline.at, outline.radius)

  for (tool, lit) in [("Net", 0), ("Dig", 12)] {
    page.tab.click(tool)
    page.point_at(clearing)
    page.redraw()
    expect page.brightened(outline, plain) == lit
  }
}

test "fireflies shine on a dry night, and a shower puts them out and streaks the air" {
  set_time_limit(480s)
  var page = visit()
  page.redraw()
  lit = air.fireflies(page.sky()).filter(light => light.color.g > 1.5 and page.is_in_view(light.at))
  expect lit.size > 3 and lit.all(light => page.color_at(light.at).g > 140)

  page.tab.click("Rain")
  page.forest.call_rain()
  page.play_for(3s)
  page.redraw()
  expect air.fireflies(page.sky()).is_empty()
  drops = air.rain(page.sky()).filter(drop => drop.brightness == 1.0 and page.is_in_view(drop.head))
  on_drops = drops[..30].sum(drop => page.color_at(drop.tail.mix(drop.head, 0.8)).r)
  beside_drops = drops[..30].sum(drop => page.color_at(drop.head + vec2(8.0, 0.0)).r)
  expect on_drops > beside_drops + 30 * 10
}

test "time stands still while it's paused, and passes at the speed that's chosen" {
  set_time_limit(480s)
  var page = visit()
  wait(5s)
  expect page.tab.texts(css(".time")) == ["Night 3 11 hours to dawn"]
  page.play_for(6s)
  expect page.tab.texts(css(".time")) == ["Night 3 9 hours to dawn"]
  page.tab.click("10×")
  wait(3s)
  expect page.tab.texts(css(".time")) == ["Day 3 9 hours to dusk"]
}

test "the forest goes on from where it was when a lost GPU comes back" {
  set_time_limit(480s)
  page = visit()
  page.tab.lose_gpu(missing_for: 1s)
  wait(5s)
  page.redraw()
  expect page.tab.texts(css(".time")) == ["Night 3 11 hours to dawn"]
  expect is_water(page.color_at(page.empty_puddles()[0].1.at))
}

test "a fern beside a dug puddle is still there when a lost GPU comes back" {
  set_time_limit(480s)
  page = visit()
  root = plants.ferns(page.forest.puddles)
      .map(frond => frond.root)
      .first_where(
        root => page.is_in_view(root) and floor.site_near(page.forest.puddles, root) is not none
      )
    else panic("no fern has room for a puddle")
  page.tab.click("Dig")
  page.tap(root)
  page.redraw()
  before = page.colors_around(root, 45.0, 40)

  page.tab.lose_gpu(missing_for: 1s)
  wait(5s)
  page.redraw()
  expect page.colors_around(root, 45.0, 40) == before
}

test "whatever tools were used, the picture is the same when a lost GPU comes back" {
  set_time_limit(480s)
  page = visit(1280, 800)
  page.tab.click("Stop watching")
  puddles = page.forest.puddles
  ferns = plants.ferns(puddles).chunks(8).list().map(fronds => fronds[0].root)
  clumps = plants.mushrooms(puddles).chunks(5).list().map(caps => caps[0].at)
  spots = (ferns + clumps).filter(spot => (spot - floor.size / 2.0).length() < 480.0)
  for (tool, count) in [("Dig", spots.size), ("Shade", 4), ("Larvae", 4), ("Net", 2)] {
    page.tab.click(tool)
    for spot in spots[..count] { page.tap(spot) }
  }

  // These are the forest's own puddles, which the plants keep clear of.
  wait(3s)
  page.tab.click("Fill")
  inner = page.inner_puddles()
  nearest = spots[..6].filter_map(spot => inner.min_by(((_, one)) => (one.at - spot).length()))
  for id in Set.of(nearest.map(((id, _)) => id)) {
    page.tap(puddles[id].at)
    expect kept_forests(page.tab).own.puddles[id].is_filled
  }

  page.redraw()
  before = spots.map(spot => page.colors_around(spot, 45.0, 8))
  page.tab.lose_gpu(missing_for: 1s)
  wait(5s)
  page.redraw()
  expect spots.map(spot => page.colors_around(spot, 45.0, 8)) == before
}

test "without WebGPU, the page says so" {
  tab = open_tab("/")
  wait(100ms)
  expect tab.is_visible("This page needs a browser that has WebGPU.")
}
