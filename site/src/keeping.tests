import random
import test_tabs { BrowserTab, becomes_true, css, open_blank_tab, open_tab, wait }
import ./life/calendar
import ./life/floor
import ./life/forest { Forest }
import ./life/tool { Tool }
import ./testing/forests { returning_mother }
import ./testing/looking { Visit, visit, visit_kept }
import ./panels/wording
import ./testing/tabs { as_kept, kept_forests }

with test_tabs

const unreadable = "The kept forest couldn't be read, so this one starts again on Night 3."

const refused =
  "This browser can't keep the forest, so a reload will lose what happens from now on."

const displaced = "This forest isn't being kept. Another tab took over."

// What the page's toasts say, without their buttons.
fn notices(tab: BrowserTab) -> List<Str> {
  shown = tab.texts(css(".toasts [data-kind]"))
  shown.filter_map(toast => [displaced, refused].first_where(words => toast.starts_with(words)))
}

fn kept_forest(tab: BrowserTab) -> Forest { kept_forests(tab).own }

fn almanac(tab: BrowserTab) -> List<Text> {
  tab.texts(css(".time, .almanac h2, .almanac dd, .almanac .families b"))
}

fn ticks_since_dusk(tab: BrowserTab) -> Int {
  (tab.attribute(css("progress"), "value") else "").to_int() else panic("no time is shown")
}

fn forest_at(now: Size) -> Forest {
  var forest = Forest(7)
  forest.run_for(now)
  forest
}

test "a reload keeps what the viewer did, and tells a mother nothing of it" {
  set_time_limit(480s)
  var page = visit(1280, 800)
  (clearing, shaded) = (page.clearing(), page.empty_puddles()[0].1.at)
  for (label, tool, at) in [("Dig", Tool.dig, clearing), ("Shade", Tool.shade, shaded)] {
    page.tab.click(label)
    page.tap(at)
    _ = tool.use(edit page.forest, at)
  }

  page.play_until(forest => returning_mother(forest) is not none)
  (frog, find) = try returning_mother(page.forest)
  (puddle, place) = (page.forest.puddles[find.puddle], frog.place(F64(page.forest.now)))
  page.tab.click("Larvae")
  for _ in 0..2 { page.click(puddle.at) }
  before = almanac(page.tab)
  page.reload()

  expect page.tab.is_visible("Play") and almanac(page.tab) == before
  page.tab.click("Stop watching")
  page.tap(clearing)
  expect page.tab.texts(css(".inspector h2")) == ["A puddle Follow"]
  page.tap(shaded)
  expect page.tab.texts(css(".inspector h2")) == ["A shaded puddle Follow"]

  page.tap(place)
  mother = page.forest.nursery.ledger.mother(frog.id)
  expect page.tab.texts(css(".inspector h2")) == ["{mother.name} Follow"]
  expect page.tab.texts(css(".found")) == mother.finds.map(wording.found)
  expect page.tab.texts(css(".news")).has("It has {find.larvae + 2} larvae now.")

  row = try mother.finds.find(find)
  page.play_for(4s)
  expect page.tab.count(css(".finds li:nth-child({row + 1}) .nest")) == 1
}

test "after a reload in a shower, two days pass just as they would have" {
  set_time_limit(480s)
  var page = visit_kept(forest_at(2 * calendar.day - 50))
  expect page.forest.weather.is_raining(page.forest.now)
  page.reload()
  page.set_speed("10×")
  for _ in 0..3 { page.play_for(5s) }

  // The test's own forest has never been written or read.
  expect page.forest.now > 4 * calendar.day
  expect as_kept(kept_forest(page.tab)) == as_kept(page.forest)
}

test "a playing forest loses under five seconds to a reload, and none passes while it's closed" {
  set_time_limit(480s)
  page = visit()
  page.tab.click("Play")
  wait(each(5500ms, 8500ms))
  before = ticks_since_dusk(page.tab)
  page.tab.close()
  wait(1h)

  tab = open_tab("/")
  expect before - 5 * calendar.ticks_per_second <= ticks_since_dusk(tab) <= before
  expect tab.is_visible("Pause") and tab.has_text(css(".time"), "Night 3")
}

test "each tool, and a call for rain, is kept at once" {
  set_time_limit(480s)
  var page = visit()
  (_, puddle) = page.empty_puddles()[0]
  for (label, tool) in [
    ("Dig", Tool.dig),
    ("Shade", :shade),
    ("Larvae", :larvae),
    ("Net", :net),
    ("Fill", :fill),
  ] {
    page.tab.click(label)
    page.click(puddle.at)
    _ = tool.use(edit page.forest, puddle.at)
    expect kept_forest(page.tab).puddles == page.forest.puddles
  }

  page.tab.click("Rain")
  expect kept_forest(page.tab).weather.is_raining(page.forest.now)
}

test "a forest comes back paused or playing, as it was left" {
  tab = open_tab("/")
  for (press, offered) in [
    ("Pause", "Play"), ("Play", "Pause"), ("Pause", "Play"), ("3×", "Pause"),
  ] {
    tab.click(press)
    tab.reload()
    expect tab.is_visible(offered)
  }
}

test "an old forest opens with its counts and its chart" {
  set_time_limit(480s)
  (tab, forest) = (open_blank_tab(), forest_at(70 * calendar.day))
  tab.store(:local, forest_key, as_kept(forest))
  tab.visit("/")
  expect tab.texts(css(".time")) == ["Night 71 14 hours to dawn"]
  expect tab.is_visible("{forest.nursery.ledger.carried.with_commas()} eggs so far")
  tab.click("Compare the forests")
  expect tab.count(css(".history > div")) == 60
}

test "a new forest is asked for first, and only a yes replaces the kept one" {
  tab = open_blank_tab()
  tab.store(:local, forest_key, as_kept(forest_at(8 * calendar.day + 100)))
  tab.visit("/")
  before = almanac(tab)
  for label in ["Help", "Start a new forest"] { tab.click(label) }
  expect tab.is_visible("This one has reached night 9, and will be lost.")
  expect tab.is_focused("Cancel")

  if each(true, false) { tab.press("escape") } else { tab.click("Cancel") }
  expect not tab.is_visible("Start over") and tab.is_visible("Things to try")
  tab.reload()
  expect almanac(tab) == before and tab.has_text(css(".time"), "Night 9")

  for label in ["Help", "Start a new forest", "Start over"] { tab.click(label) }
  expect tab.count(css("dialog")) == 0
  fresh = almanac(tab)
  tab.reload()
  expect almanac(tab) == fresh and tab.texts(css(".time")) == ["Night 1 14 hours to dawn"]
}

test "a first visit opens on Night 3, with nothing to say" {
  tab = open_tab("/")
  wait(10s)
  expect tab.texts(css(".time")) == ["Night 3 11 hours to dawn"]
  expect not tab.is_visible(unreadable) and not tab.is_visible(refused)
}

test "if what's kept is damaged, the page opens on Night 3 and says so, that time only" {
  text = as_kept(forest_at(200))
  tab = open_blank_tab()
  tab.store(
    :local,
    forest_key,
    each(Text(text.first_bytes(text.size / 2)), text.replace(`"laid":`, `"laid":9`), ""),
  )
  tab.visit("/")
  expect tab.texts(css(".time")) == ["Night 3 11 hours to dawn"] and tab.is_visible(unreadable)
  tab.reload()
  expect not tab.is_visible(unreadable)
}

test "with the storage full, digging still works, and the page says once that it can't keep it" {
  set_time_limit(480s)
  page = visit(1280, 800)
  page.tab.set_storage_full(true)
  page.tab.click("Dig")
  page.tap(page.clearing())
  page.tab.click("Rain")
  wait(10s)
  expect page.tab.texts(css(".toasts [data-kind]")) == ["{refused} ×"]
  page.tab.click(css(".toasts button"))
  page.tab.click("Watch")
  page.tap(page.clearing())
  page.tab.click("Rain")
  wait(10s)
  expect page.tab.has_text(css(".inspector h2"), "A puddle") and not page.tab.is_visible(refused)
  expect kept_forest(page.tab).puddles.size == floor.starting_puddles

  // It's kept after all, once there's room.
  page.tab.set_storage_full(false)
  wait(5s)
  expect kept_forest(page.tab).puddles.size == floor.starting_puddles + 1
}

test "each time that the storage fills up, the page says so again" {
  tab = open_tab("/")
  for is_full in [true, false, true, false] {
    tab.set_storage_full(is_full)
    wait(5s)
    expect notices(tab) == if is_full { [refused] } else { [] }
    expect not tab.is_visible("Keep this one")
  }
}

test "of two running tabs, the one that was dug in is kept, though the other is closed last" {
  set_time_limit(480s)
  first = visit()
  second = visit_kept(forest_at(200))
  first.tab.click("Dig")
  first.tap(first.clearing())
  for page in [first, second] { page.tab.click("Play") }
  wait(10s)
  expect first.tab.has_text(css(".time"), "Night 3")
    and second.tab.has_text(css(".time"), "Night 1")
  first.tab.close()
  wait(10s)
  second.tab.close()

  tab = open_tab("/")
  expect tab.has_text(css(".time"), "Night 3")
  expect kept_forest(tab).puddles.size == floor.starting_puddles + 1
}

test "a tab that a second one has stopped from being kept says so, and can be kept again" {
  set_time_limit(480s)
  var page = visit()
  page.tab.click("10×")
  open_tab("/").close()
  wait(5s)
  expect notices(page.tab) == [displaced]

  while not page.tab.has_text(css(".time"), "Night 7") { wait(1s) }
  page.tab.click("Pause")
  expect calendar.day_number(kept_forest(page.tab).now) == 3
  page.tab.click("Keep this one")
  expect notices(page.tab) == []

  before = almanac(page.tab)
  page.reload()
  wait(10s)
  expect almanac(page.tab) == before and notices(page.tab) == []
  expect kept_forests(page.tab).nights().map(night => night.marks) == List.filled(7, [])
}

test "a tab doesn't take over when the one that was dug in is closed, and says that it isn't kept" {
  set_time_limit(480s)
  first = visit()
  var second = visit_kept(first.forest)
  first.tab.click("Dig")
  first.tap(first.clearing())
  first.tab.close()
  wait(4s)
  expect notices(second.tab) == [displaced]

  second.tab.click("10×")
  wait(7200ms)
  expect second.tab.has_text(css(".time"), "Night 4")
  second.reload()
  expect second.tab.has_text(css(".time"), "Night 3") and notices(second.tab) == []
  expect kept_forest(second.tab).puddles.size == floor.starting_puddles + 1
}

test "a tab can be kept again while a dialog is open, and then the other says that it isn't" {
  set_time_limit(480s)
  first = visit(1280, 800).tab
  first.click("Compare the forests")
  second = open_tab("/")
  wait(5s)
  expect notices(first) == [displaced] and notices(second) == []

  first.click("Keep this one")
  expect notices(first) == [] and first.is_visible(css("dialog.comparison"))
  expect becomes_true(5s, () => notices(second) == [displaced])
}

test "a tab can be kept again from the forest left alone, and reopens on the viewer's" {
  tab = open_tab("/")
  tab.click("Left alone")
  open_tab("/").close()
  wait(5s)
  tab.click("Keep this one")
  expect tab.count(css(".toast")) == 0 and tab.is_visible("The forest left alone")
  expect is_being_kept(tab)

  tab.reload()
  wait(5s)
  expect tab.count(css(".toast")) == 0 and not tab.is_visible("The forest left alone")
}

test "a tab that's the only one ever opened never says that it isn't kept" {
  tab = open_tab("/")
  for button in ["Rain", "Pause", "Play"] {
    tab.click(button)
    expect not becomes_true(20s, () => notices(tab) != [])
    tab.reload()
  }
}

type Act = reopen | rain | start_over | pause | idle

// These tabs have no GPU, so their forests change only as the acts change them.
test "of three tabs, what's kept is from the last to be opened, meddled in or started over" {
  set_time_limit(480s)
  var rng = random.new(each(1..=4))
  tabs = [open_tab("/"), open_tab("/"), open_tab("/")]
  var keeper = 2, shown = List.filled(3, kept_forest(tabs[0]))
  for _ in 0..40 {
    (k, act) = (rng.below(3), Act.all[rng.below(Act.all.size)])
    match act {
      :reopen => {
        tabs[k].reload()
        shown[k] = shown[keeper]
      }
      :rain => {
        tabs[k].click("Rain")
        shown[k].call_rain()
      }
      :start_over => {
        for label in ["Help", "Start a new forest", "Start over"] { tabs[k].click(label) }
        shown[k] = kept_forest(tabs[k])
        expect shown[k].now == 0
      }
      :pause => tabs[k].press("p")
      :idle => wait(4s)
    }

    if act is :reopen | :rain | :start_over { keeper = k }
    kept = kept_forest(tabs[0])
    expect (kept.weather, kept.puddles) == (shown[keeper].weather, shown[keeper].puddles)
    for j, tab in tabs {
      expect tab.is_visible("{shown[j].nursery.ledger.carried.with_commas()} eggs so far")
    }
  }
}

// Whether the browser keeps what happens in this tab. Pausing doesn't make a tab the kept one.
fn is_being_kept(tab: BrowserTab) -> Bool {
  before = tab.stored(:local, forest_key)
  tab.press("p")
  after = tab.stored(:local, forest_key)
  tab.press("p")
  after != before or tab.stored(:local, forest_key) != after
}

type Event = idle | close | rain | rain_in_all | accept | dismiss | fill_or_free_storage

// These tabs have no GPU, so their forests stand still.
test "whatever happens to three tabs and their storage, one that isn't being kept says so" {
  set_time_limit(480s)
  var rng = random.new(each(1..=3)), tabs: List<BrowserTab?> = [open_tab("/"), none, none]
  var is_full = false, was_kept = [true, false, false], has_dismissed = [false; 3]
  for _ in 0..40 {
    (k, event) = (rng.below(3), Event.all[rng.below(Event.all.size)])
    if tabs[k] is none {
      (tabs[k], has_dismissed[k]) = (open_tab("/"), false)
      was_kept[k] = true
    }

    tab = copy try tabs[k]
    match event {
      :idle => {}
      :close => {
        tab.close()
        tabs[k] = none
      }
      :rain => tab.click("Rain")
      // It's at the same moment, so that none has heard of another's write.
      :rain_in_all => {
        earlier = tab.stored(:local, turn_key)
        for other in tabs.filter_map(open => open) {
          other.store(:local, turn_key, earlier)
          other.click("Rain")
        }
      }
      :accept => if tab.is_visible("Keep this one") { tab.click("Keep this one") }
      :dismiss => if notices(tab) != [] {
        tab.click("Dismiss")
        has_dismissed[k] = true
      }
      :fill_or_free_storage => {
        is_full = not is_full
        tab.set_storage_full(is_full)
      }
    }

    wait(5s)
    var keepers = 0
    for j, open in tabs {
      watched = open else continue
      (said, is_kept) = (notices(watched), is_being_kept(watched))
      if is_kept { (keepers, has_dismissed[j]) = (keepers + 1, false) }
      expect said.size == (if is_kept { 0 } else { 1 }) or (has_dismissed[j] and said == [])
      if event is :idle | :close | :dismiss { expect was_kept[j] or not is_kept }
      was_kept[j] = is_kept
    }

    expect keepers <= 1
  }
}

test "if an earlier tab's write crosses the keeper's, the keeper soon puts it right" {
  tab = open_tab("/")
  stale = (tab.stored(:local, turn_key), tab.stored(:local, forest_key))
  tab.click("Pause")
  tab.click("Rain")
  tab.store(:local, turn_key, stale.0)
  tab.store(:local, forest_key, stale.1)
  wait(4s)
  expect kept_forest(tab).weather.is_raining(kept_forest(tab).now)
}

test "a tab takes over from one whose clock was ahead, or whose turn can't be read" {
  tab = open_tab("/")
  tab.store(:local, turn_key, each("9999999999999999", "9223372036854775807", "soon"))
  tab.click("Rain")
  expect kept_forest(tab).weather.is_raining(kept_forest(tab).now)
}
