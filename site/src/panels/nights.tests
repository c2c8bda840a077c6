import shading { Vec2, vec2 }
import test_tabs { BrowserTab, css, open_tab }
import ../life/calendar
import ../life/comparison { Comparison }
import ../life/forest { Forest }
import ../life/snapshot
import ../testing/earlier_pages { kept_before_comparing }
import ../testing/forests { meddled }
import ../testing/looking { Visit, visit, visit_both }
import ../testing/tabs { kept_forests, open_on, verdict }

with test_tabs

const open_chart = "Compare the forests"

fn listed(tab: BrowserTab) -> List<Text> {
  List.filled_by(tab.count(css(".picker input")), k => {
    tab.attribute(css(".picker input:nth-child({k + 1})"), "aria-label") else ""
  })
}

// One column of the picked night's table, which ends with all the eggs that were carried.
fn column(tab: BrowserTab, number: Int) -> List<Int> {
  tab.texts(css(".night-counts tbody tr > :nth-child({number})"))
    .filter_map(text => text.replace(",", "").replace("−", "-").to_int())
}

fn column_of(forest: Forest, night: Size) -> List<Int> {
  Tally { unlaid, developing, eaten, dried, starved, grown } = forest.nursery.ledger.tally_on(night)
  counts: List<Int> = [unlaid, developing, eaten, dried, starved, grown]
  counts + [counts.sum()]
}

fn expect_picked(tab: BrowserTab, forests: Comparison, night: Size) {
  (own, alone) = (column_of(forests.own, night), column_of(forests.alone, night))
  expect tab.texts(css(".night-counts h4")) == ["Night {night}"]
  expect column(tab, 2) == own and column(tab, 3) == alone
  expect column(tab, 4) == List.filled_by(7, k => own[k] - alone[k])
}

test "a night that's picked by pointer or by keyboard gives its counts, and says how it was meddled in" {
  set_time_limit(480s)
  forests = meddled()
  tab = open_on(forests)
  tab.click(open_chart)
  expect_picked(tab, forests, 9)
  expect tab.texts(css(".night-counts tbody tr > :first-child"))
    == ["Unlaid", "Developing", "Eaten", "Dried", "Starved", "Grown", "Carried"]
  expect listed(tab).filter(label => label.contains("meddled"))
    == ["Night 3, meddled in", "Night 4, meddled in"]
  expect tab.count(css(".marked")) == 2
    and tab.count(css(".marked:nth-child(n+3):nth-child(-n+4)")) == 2

  tab.click("Night 5")
  expect_picked(tab, forests, 5)
  expect tab.texts(css(".deeds")) == ["You didn't meddle."]
  tab.press("left")
  expect_picked(tab, forests, 4)
  expect tab.texts(css(".deeds")) == ["You shaded 1 puddle and called for rain."]

  for (button, night) in [("The night before", 3), ("The night after", 4), ("The night after", 5)] {
    tab.click(button)
    expect_picked(tab, forests, night)
    expect tab.is_checked(css(".picker input:nth-child({night})"))
  }
}

test "each bar is as tall as its count, and a night's difference goes up or down from the line" {
  set_time_limit(480s)
  forests = meddled()
  tab = open_on(forests)
  tab.click(open_chart)
  nights = forests.nights()
  pixels_per_egg =
    72.0 / F64(try nights.flat_map(night => [night.own.total(), night.alone.total()]).max())
  for (side, forest) in [("own", forests.own), ("alone", forests.alone)] {
    for k, part in ["unlaid", "developing", "eaten", "dried", "starved", "grown"] {
      for index, box in tab.bounding_boxes(css(".bars.{side} .{part}")) {
        expect box.height < F64(column_of(forest, index + 1)[k]) * pixels_per_egg + 0.1
      }
    }

    greens = tab.bounding_boxes(css(".bars.{side} .grown"))
    for index in 0..7 {
      expect (greens[index].height - F64(column_of(forest, index + 1)[5]) * pixels_per_egg).abs()
        < 0.1
    }
  }

  gains = tab.bounding_box(css(".gains"))
  (line, widest) = (gains.y + gains.height / 2.0, try nights.map(night => night.gain().abs()).max())
  expect nights.any(night => night.gain() < -100) and nights.any(night => night.gain() > 100)
  for night in nights.filter(night => night.gain().abs() > 100) {
    box = tab.bounding_box(css(".gains > :nth-child({night.number}) i"))
    expect (box.height - F64(night.gain().abs()) * 30.0 / F64(widest)).abs() < 0.1
    expect ((if night.gain() > 0 { box.y + box.height } else { box.y }) - line).abs() < 0.1
  }
}

test "sixty nights and their counts fit a small phone" {
  set_time_limit(480s)
  var forests = meddled()
  forests.run_for(56 * calendar.day)
  tab = open_on(forests)
  tab.resize(320, 568)
  tab.click(open_chart)
  expect listed(tab).size == 60 and listed(tab)[0] == "Night 6"
  expect tab.texts(css(".nights .night-numbers")) == ["10 20 30 40 50 60"]
  expect not tab.overflows_horizontally(css("dialog"))
  (room, table) = (tab.bounding_box(css(".nights")), tab.bounding_box(css(".night-counts table")))
  expect table.x + table.width <= room.x + room.width + 4.0
}

test "with no meddling, five days of switching and watching leave the two forests the same" {
  set_time_limit(480s)
  var page = visit(1280, 800)
  page.set_speed("10×")
  var watched = 0
  for _ in 0..9 {
    page.tab.click("Left alone")
    for frog in page.forest.frogs.filter(frog => frog.errand is :tasting(_)) {
      if (frog.to - page.camera.center).length() > 400.0 { continue }
      page.click(frog.to)
      page.tab.click("Follow")  // This stops the camera from going to her.
      watched += 1
      break
    }

    page.play_for(4s)
    expect verdict(page.tab) == "As many frogs as if left alone, since Night 3"
  }

  // The test's own forest has never been switched or watched.
  kept = kept_forests(page.tab)
  expect watched >= 2 and kept.own == page.forest and kept.alone == page.forest
  panel = page.tab.texts(css(".almanac dd"))

  page.tab.click(open_chart)
  expect listed(page.tab) == List.filled_by(8, k => "Night {k + 1}")
  expect page.tab.count(css(".marked")) == 0
  var sums = List.filled(7, 0)
  for label in listed(page.tab) {
    page.tab.click(label)
    expect column(page.tab, 2) == column(page.tab, 3)
    for k, count in column(page.tab, 2) { sums[k] += count }
  }

  expect panel == [sums[0], sums[1], sums[2..5].sum(), sums[5]].map(sum => sum.with_commas())
  expect sums[6] == page.forest.nursery.ledger.carried
}

test "a reload from the forest left alone opens on the viewer's, and both go on as they would have" {
  set_time_limit(480s)
  var forests = Comparison(Forest.opening())
  forests.use(:dig, forests.own.puddles[0].at)
  forests.run_for(calendar.day + 12 * calendar.hour)
  forests.call_rain()
  forests.run_for(calendar.day + 12 * calendar.hour)
  var page = visit_both(forests)
  panel = page.tab.texts(css(".almanac"))
  page.tab.click("Left alone")
  page.tab.click(open_chart)
  (dialog, labels) = (page.tab.texts(css("dialog")), listed(page.tab))
  expect labels[2..] == ["Night 3, meddled in", "Night 4, meddled in", "Night 5", "Night 6"]

  page.reload()
  expect page.tab.is_visible("Play") and page.tab.texts(css(".almanac")) == panel
  page.tab.click(open_chart)
  expect page.tab.texts(css("dialog")) == dialog and listed(page.tab) == labels

  page.tab.click("Close")
  page.set_speed("10×")
  for _ in 0..3 { page.play_for(5s) }
  forests.run_for(page.forest.now - forests.own.now)
  expect page.forest.now > 7 * calendar.day and kept_forests(page.tab) == forests
}

test "a forest that an earlier page kept has no nights listed until its next dusk" {
  var forests = try snapshot.read(kept_before_comparing)?.forests
  tab = open_on(forests)
  tab.click(open_chart)
  expect listed(tab) == [] and tab.is_visible("The nights will be listed from the next dusk.")

  forests.run_for(17 * calendar.hour)
  later = open_on(forests)
  later.click(open_chart)
  expect listed(later) == ["Night 18"]
  expect_picked(later, forests, 18)
}

test "a puddle that's deepened again that night counts once, even after a reload" {
  set_time_limit(480s)
  var page = visit()
  places = page.empty_puddles().map(((_, puddle)) => puddle.at)
  for k in [0, 0, 0, 1] { page.use("Dig", places[k]) }
  expect page.mark_of(3) == ["You deepened 2 puddles."]
  page.reload()
  page.use("Dig", places[0])
  expect page.mark_of(3) == ["You deepened 2 puddles."]

  page.set_speed("10×")
  page.play_for(6600ms)
  expect page.tab.has_text(css(".time"), "Night 4")
  page.use("Dig", places[0])
  expect page.mark_of(3) + page.mark_of(4) == ["You deepened 2 puddles.", "You deepened 1 puddle."]
}

test "a puddle that's shaded or netted again that night counts once" {
  set_time_limit(480s)
  (tools, mark) = each(
    ("Shade Shade Shade", "You shaded 1 puddle and took away 1 leaf."),
    ("Larvae Net Larvae Net", "You dropped 2 larvae and netted 1 puddle."),
  )
  page = visit()
  for tool in tools.words() { page.use(tool, page.empty_puddles()[0].1.at) }
  expect page.mark_of(3) == [mark]
}

test "there's no stepping past the latest night or the earliest, whose counts are as they should be" {
  tab = open_tab("/")
  for button in [open_chart, "The night after"] { tab.click(button) }
  expect tab.texts(css(".night-counts h4")) == ["Night 3"]
  for button in ["Night 1", "The night before"] { tab.click(button) }
  expect tab.texts(css(".night-counts h4")) == ["Night 1"]
  expect column(tab, 2) == [0, 285, 519, 374, 771, 1498, 3447] and column(tab, 3) == column(tab, 2)
}

// A first visit, and the place of a puddle that has no larvae.
fn visit_with_a_puddle() -> (Visit, Vec2) {
  page = visit(1280, 800)
  (page, page.camera.place_under(vec2(706.0, 182.0)))
}

test "a puddle that's dug where one was filled in is another to deepen" {
  set_time_limit(480s)
  (page, puddle) = visit_with_a_puddle()
  for tool in ["Dig", "Fill", "Dig", "Dig"] { page.use(tool, puddle) }
  expect page.mark_of(3) == ["You dug 1 puddle, deepened 2 puddles and filled in 1 puddle."]
}

test "a puddle that's deepened before and after comparing from now counts once" {
  set_time_limit(480s)
  (page, puddle) = visit_with_a_puddle()
  page.use("Dig", puddle)
  for button in [open_chart, "Compare from now", "Start the comparison again", "Close"] {
    page.tab.click(button)
  }

  page.use("Dig", puddle)
  expect page.mark_of(3) == ["You deepened 1 puddle."]
}

test "a seventh larva and a second sweep of the net are refused, and aren't in the mark" {
  set_time_limit(480s)
  (page, puddle) = visit_with_a_puddle()
  for (tool, taps, refusal) in [
    ("Larvae", 7, "That puddle has all the larvae that it can hold."),
    ("Net", 2, "That puddle has no larvae."),
  ] {
    for tap in 1..=taps {
      page.use(tool, puddle)
      expect page.tab.is_visible(refusal) == (tap == taps)
    }
  }

  expect page.mark_of(3) == ["You dropped 6 larvae and netted 1 puddle."]
}
