import json
import shading { vec2 }
import test_tabs { BoundingBox, becomes_true, css, wait }
import ../life/calendar
import ../life/floor
import ../life/forest { Forest }
import ../life/frog { Frog }
import ../testing/forests { dry_spell, frog_named, ten_puddles_on_night_3 }
import ../testing/looking { Visit, family_shown, visit, visit_after_a_find, visit_kept }
import ../rules/choice
import ../rules/eggs { Tally }
import ../rules/family { Family }
import ../rules/ledger { MotherId }
import ../rules/mother { PuddleId }
import ../watching
import ./families { title_of }
import ./wording

with test_tabs

test "a mother's card keeps what she found, though the viewer has dropped a larva there since" {
  set_time_limit(480s)
  var page = visit(1280, 800)
  page.play_for(8s)
  ledger = page.forest.nursery.ledger
  frog = page.forest.frogs
      .filter(frog => frog.errand is :tasting(_) and ledger.mother(frog.id).finds.size >= 2)
      .min_by(frog => (frog.to - floor.size / 2.0).length())
    else panic("nobody has tasted two puddles")
  mother = ledger.mother(frog.id)
  page.tap(frog.to)
  expect page.tab.has_text(css(".inspector h2"), page.forest.name_of(frog.id))
  expect page.tab.texts(css(".found")) == mother.finds.map(wording.found)
  expect page.tab.texts(css(".appeal"))
    == mother.finds.map(find => "{choice.appeal(mother.family, find)}")

  // The camera closes in on her, and her pins and her trail show where she has been.
  wait(4s)
  page.camera.glide(frog.to, 2.4, 1.0)
  (first, second) =
    (page.forest.puddles[mother.finds[0].puddle], page.forest.puddles[mother.finds[1].puddle])
  pin = page.tab.bounding_box(css(".pin.floating", text: "2"))
  expect (F32(pin.x + pin.width / 2.0) - page.camera.pixel_of(second.at).x).abs() < 3.0
  page.redraw()
  way = (second.at - first.at).normalize_or_zero()
  expect page.colors_around(first.at + way * 48.0, 1.0, 3)
    .any(color => family_shown(color) == mother.family)

  page.tab.click("Larvae")
  page.tap(second.at)
  expect page.tab.texts(css(".found")) == mother.finds.map(wording.found)
  expect page.tab.texts(css(".news")) == ["It has {wording.larvae(second.larvae.size + 1)} now."]
}

test "a mother's card keeps what she found in a puddle that has dried since" {
  set_time_limit(480s)
  var page = visit_kept(dry_spell(), 1280, 800)
  page.play_for(8s)
  ledger = page.forest.nursery.ledger
  (frog, puddle) = page.forest.frogs
      .filter(frog => frog.errand is :tasting(_) and (frog.to - floor.size / 2.0).length() < 480.0)
      .filter_map(frog => (frog, (try ledger.mother(frog.id).finds.first()).puddle))
      .min_by(((_, id)) => page.forest.puddles[id].water)
    else panic("nobody has tasted a puddle")
  page.tap(frog.to)
  found = wording.found(ledger.mother(frog.id).finds[0])
  expect page.tab.texts(css(".found"))[0] == found and found != "dry"

  page.set_speed("10×")
  page.play_until(forest => forest.puddles[puddle].is_dry())
  expect page.tab.has_text(css(".finds li:first-child"), "It has dried out since.")
  expect page.tab.texts(css(".found"))[0] == found
}

test "as Elia whips up her eggs, her card says that the find which she rates higher is too far" {
  set_time_limit(480s)
  var forest = ten_puddles_on_night_3()
  while frog_named(forest, "Elia").errand is not :whipping(_, _) { forest.step() }
  var page = visit_kept(forest, 1280, 800)
  page.click(frog_named(page.forest, "Elia").to)
  expect page.tab.texts(css(".inspector h2, .doing, .appeal, .passed-over, .nest")) == [
    "Elia Follow",
    "She's whipping 58 eggs into foam.",
    "57",
    "It's too far to reach before dawn.",
    "55",
    "58 laid",
  ]

  page.play_for(4s)
  expect page.tab.has_text(css(".doing"), "She laid all")
    and page.tab.count(css(".passed-over")) == 0
}

test "on a phone, each find can be scrolled to and read whole" {
  set_time_limit(480s)
  (width, height) = each((320, 568), (800, 390))
  var page = visit(width, height)
  page.play_for(24s)
  count = page.tab.count(css(".found"))
  expect count >= 3 and not page.tab.overflows_horizontally(css(".inspector, .found"))

  card = page.tab.bounding_box(css(".inspector"))
  for k in 0..count {
    page.tab.scroll_by(
      css(".inspector"),
      0.0,
      page.tab.bounding_boxes(css(".found"))[k].y - card.y - 10.0,
    )
    wait(1s)
    find = page.tab.bounding_boxes(css(".found"))[k]
    expect card.y <= find.y and find.y + find.height <= card.y + card.height
    expect card.x <= find.x and find.x + find.width <= card.x + card.width
  }
}

test "on a phone, no pin covers a mother who's making her nest on a puddle's top shore" {
  set_time_limit(480s)
  var page = visit(390, 800)
  page.tab.click("Stop watching")
  page.play_until(forest => nester_on_top_shore(forest) is not none)
  frog = try nester_on_top_shore(page.forest)
  page.click(frog.to)
  expect page.tab.has_text(css(".inspector h2"), page.forest.name_of(frog.id))

  wait(4s)
  page.camera.glide(frog.to, 2.4, 1.0)
  her = page.camera.pixel_of(frog.to)
  pins = page.tab.bounding_boxes(css(".pin.floating"))
  around = BoundingBox { x: her.x - 24.0, y: her.y - 24.0, width: 48.0, height: 48.0 }
  expect not pins.is_empty() and not pins.any(pin => pin.overlaps(around))
}

// One who's in the part of the floor that a phone opens on.
fn nester_on_top_shore(forest: Forest) -> Frog? {
  forest.frogs.first_where(frog => {
    frog.errand is :whipping(_, _)
      and frog.facing.y > 0.9
      and (frog.to - floor.size / 2.0).max_abs_component() < 260.0
  })
}

test "on a phone, a wider name than any mother has fits on her card beside its buttons" {
  set_time_limit(480s)
  (width, height) = each((320, 568), (568, 320))
  opening = Forest.opening()
  toured = try watching.newcomer(opening, floor.size / 2.0)
  renamed = json.encode(opening).replace("\"{opening.name_of(toured)}\"", `"Wamama"`)
  page = visit_kept(json.decode<Forest>(renamed), width, height)
  expect page.tab.texts(css(".inspector h2")) == ["Wamama Follow"]
  expect not page.tab.overflows_horizontally(css(".inspector"))
  (card, buttons) =
    (page.tab.bounding_box(css(".inspector")), page.tab.bounding_box(css(".buttons")))
  expect buttons.x + buttons.width <= card.x + card.width
  expect page.tab.bounding_box(css(".inspector h2")).height < 36.0
}

test "a puddle's card lists its young and its survivors, and leads to their mothers" {
  set_time_limit(480s)
  page = visit(1280, 800)
  nursery = page.forest.nursery
  (id, puddle) = page.inner_puddles().first_where(((id, _)) => {
    nursery.tadpoles_in(id) > 1
      and Family.all.any(family => nursery.ledger.survivors_of(id, family) > 0)
  }) else panic("no puddle has both")

  page.tap(puddle.at)

  broods = nursery.broods.filter(brood => brood.puddle == id)
  expect page.tab.is_visible("It can feed {puddle.room()} young, and has {nursery.young_in(id)}.")
  expect page.tab.texts(css(".broods b"))[0] == "{nursery.size_of(broods[0])} tadpoles"
  expect page.tab.texts(css(".survivors li")) == Family.all.filter_map(family => {
    count = nursery.ledger.survivors_of(id, family)
    if count > 0 { "{title_of(family)} {count}" } else { none }
  })

  page.tab.click(page.forest.name_of(broods[0].mother))
  expect page.tab.count(css(".nest")) == nursery.ledger.mother(broods[0].mother).nests.size
  page.tab.click("Stop watching")
  expect page.tab.count(css(".inspector")) == 0
}

// Reads a puddle's card against the nests that the ledger has there.
fn Visit.check_puddle_card(self, id: PuddleId) {
  (nursery, puddle) = (@forest.nursery, @forest.puddles[id])
  var rows = List<Text>()
  for brood in nursery.broods.filter(brood => brood.puddle == id) {
    young = nursery.ledger.mother(brood.mother).nests[brood.nest].developing
    is_in_foam = @forest.now - brood.laid_at < 11 * calendar.hour
    rows.push(
      if is_in_foam { "{young} eggs in foam" } else { young.with_noun("tadpole", "tadpoles") }
    )
  }

  expect @tab.texts(css(".broods b")) == rows
  expect puddle.is_dry()
    or @tab.texts(css(".facts li"))[1] == "It has {wording.larvae(puddle.larvae.size)}."
  grown = Family.all.sum(family => nursery.ledger.survivors_of(id, family))
  expect @tab.texts(css(".inspector .doing"))
    == ["{grown.with_noun("frog has", "frogs have")} climbed out of it."]
}

fn Visit.check_mother_card(self, id: MotherId) {
  mother = @forest.nursery.ledger.mother(id)
  Tally { unlaid, developing, eaten, dried, starved, grown } = mother.eggs
  expect @tab.has_text(css(".inspector"), " · {mother.carried} eggs")
  expect @tab.texts(css(".inspector dd"))
    == [unlaid, developing, eaten + dried + starved, grown].map(count => "{count}")
  for nest in mother.nests {
    number = mother.finds.find_where(find => find.puddle == nest.puddle) else panic("no such find")
    expect @tab.texts(css(".finds li:nth-child({number + 1}) .nest")) == [wording.progress_of(nest)]
  }
}

test "both cards follow a split clutch, from foam to its losses and its frogs" {
  set_time_limit(480s)
  var page = visit(1280, 800)
  page.set_speed("10×")
  page.play_for(2s)

  // A copy of the forest tells whose young will have mixed fortunes.
  var future = copy page.forest
  future.run_for(36 * calendar.hour)
  brood = page.forest.nursery.broods.first_where(brood => {
    not brood.has_hatched()
      and (page.forest.puddles[brood.puddle].at - floor.size / 2.0).length() < 480.0
      and future.nursery.ledger.mothers.get(brood.mother) is some(mother)
      and mother.nests.size >= 2
      and mother.eggs.lost() > 0
      and mother.nests[brood.nest].grown > 0
      and mother.nests[brood.nest].developing > 0
  }) else panic("nobody's young will both grow and be lost")

  page.tab.click("Stop watching")
  for stage in 0..3 {
    if stage > 0 { page.play_for(5400ms) }
    page.tap(page.forest.puddles[brood.puddle].at)
    page.check_puddle_card(brood.puddle)
    page.tab.click(page.forest.name_of(brood.mother))
    page.check_mother_card(brood.mother)
    page.tab.click("Stop watching")
  }

  expect page.forest.now == future.now
}

// The small puddle that's nearest to the middle of the floor.
const small_puddle = vec2(867.0, 571.0)

fn watch_small_puddle_at_dawn() -> Visit {
  var page = visit_kept(dry_spell(), 1280, 800)
  page.set_speed("10×")
  page.play_for(3s)
  page.set_speed("1×")
  page.play_until(forest => not calendar.is_night(forest.now))
  expect page.tab.texts(css(".time"))
    == ["Day {calendar.day_number(page.forest.now)} 10 hours to dusk"]
  page.tap(small_puddle)
  page
}

fn Visit.forecast(self) -> Text { @tab.texts(css(".facts li"))[0] }

test "a puddle's card counts down the hours of its water, through a sunny day" {
  set_time_limit(480s)
  var page = watch_small_puddle_at_dawn()
  expect page.forecast() == "Its water would last 10 hours."
  page.play_for(3s)
  expect page.forecast() == "Its water would last 9 hours."
  page.play_for(24s)
  expect page.forecast() == "Its water would last 1 hour."
  page.play_for(3s)
  expect page.forecast() == "It's dry until the next shower."
}

// How long the small puddle would last with no more rain, found by letting a copy of it dry.
fn Visit.hours_to_dry(self) -> Int {
  id = floor.puddle_at(@forest.puddles, small_puddle) else panic("there's no puddle there")
  var puddle = copy @forest.puddles[id], ticks = 0
  while not puddle.is_dry() {
    ticks += 1
    puddle.step(@forest.now + ticks, false)
  }

  ticks.ceil_div(calendar.hour)
}

test "during a shower, a puddle's card counts as if the rain had just stopped" {
  set_time_limit(480s)
  var page = watch_small_puddle_at_dawn()
  page.play_for(21s)
  expect page.forecast() == "Its water would last 3 hours."

  // Rain that has yet to fall adds nothing.
  page.tab.click("Rain")
  page.forest.call_rain()
  expect page.forecast() == "Its water would last 3 hours."

  var shown = List<Int>()
  for time in [400ms, 600ms, 2s, 6s] {
    page.play_for(time)
    expect page.forest.weather.is_raining(page.forest.now)
    expect page.forecast() == "Its water would last {page.hours_to_dry()} hours."
    shown.push(page.hours_to_dry())
  }

  // The hours rise with the water, until it's brimming.
  expect shown == [11, 19, 24, 24]
}

test "shade adds to the hours on a puddle's card at once" {
  set_time_limit(480s)
  page = watch_small_puddle_at_dawn()
  page.tab.click("Shade")
  page.tap(small_puddle)
  expect page.forecast() == "Its water would last 35 hours."
}

test "the page tours the mothers by itself, and takes that up again when a chosen one is forgotten" {
  set_time_limit(480s)
  page = visit()
  toured = page.tab.texts(css(".inspector h2"))
  frog = page.forest.frogs
      .filter(frog => frog.errand is :tasting(_))
      .min_by(frog => (frog.to - floor.size / 2.0).length())
    else panic("nobody is tasting")
  page.tap(frog.to)
  chosen = page.tab.texts(css(".inspector h2"))
  expect toured.size == 1 and page.tab.has_text(css(".inspector h2"), page.forest.name_of(frog.id))

  page.tab.click("10×")
  wait(5s)
  expect page.tab.texts(css(".inspector h2")) == chosen
  expect becomes_true(
    30s,
    () => page.tab.texts(css(".inspector h2")) is [other] and [other] != chosen,
  )
}

test "a mother's card says what its bars mean, with no need for a mouse" {
  set_time_limit(480s)
  page = visit_after_a_find()
  expect page.tab.count(css(".appeal")) > 0
  expect page.tab.has_text(css(".inspector"), "good it seemed to her, out of 100")
}

test "the keyboard can get to every tooltip, with either card or dialog open" {
  set_time_limit(480s)
  page = visit_after_a_find(1280, 800)
  out_of_reach = css("[data-tip]:not(button, a[href], [tabindex='0'])")
  expect page.tab.count(css(".appeal")) > 0 and page.tab.count(out_of_reach) == 0

  page.tap(page.empty_puddles()[0].1.at)
  for dialog in ["Help", "Compare the forests"] {
    page.tab.click(dialog)
    expect page.tab.count(css("[data-tip]")) > 0 and page.tab.count(out_of_reach) == 0
    page.tab.click("Close")
  }
}
