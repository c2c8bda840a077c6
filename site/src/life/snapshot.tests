import ../rules/eggs { Tally }
import ../testing/doings { Doing, Spot, carry_out }
import ../testing/earlier_pages {
  kept_before_comparing, kept_before_filling, kept_with_ten_puddles,
}
import ./calendar
import ./tool { Meddling, Tool }

fn reopened(forests: Comparison) -> Comparison {
  read(Snapshot { forests }.write())?.forests else panic("it couldn't be read")
}

fn forests_at(now: Size) -> Comparison {
  var forests = Comparison(Forest(1))
  forests.run_for(now)
  forests
}

// The text is compared too, since `==` ignores the order of a Map.
fn expect_same(one: Comparison, other: Comparison) {
  expect one == other and json.encode(one) == json.encode(other)
}

test "a forest that's reopened at every step is the same as one that never is" (
  doings: List<Doing<Spot>>,
) {
  set_time_limit(240s)
  var steady = forests_at(calendar.day + 6 * calendar.hour)
  var broken = copy steady
  for doing in doings {
    carry_out(doing, edit steady) catch _ {}
    carry_out(doing, edit broken) catch _ {}
    broken = reopened(broken)
    expect_same(broken, steady)
  }
}

test "a forest that's reopened in a shower goes on for two days just as it would have" {
  var steady = forests_at(2 * calendar.day - 50)
  expect steady.own.weather.is_raining(steady.own.now)
  var broken = reopened(steady)
  steady.run_for(2 * calendar.day)
  broken.run_for(2 * calendar.day)
  expect_same(broken, steady)
}

test "a puddle that's filled in as a mother goes back to it stays gone, and she finds out just once" {
  var steady = (try read(kept_before_filling)).forests
  while not steady.own.frogs.any(frog => frog.errand is :going_back(_, _)) { steady.step() }
  frog = copy try steady.own.frogs.first_where(frog => frog.errand is :going_back(_, _))
  :going_back(id, _) = frog.errand else panic("she isn't going back")
  steady.use(:fill, steady.own.puddles[id].at)
  var broken = copy steady
  doings: List<Doing<Spot>> = [:wait(1), :rain, :wait(100), :wait(100)]
  for doing in doings {
    carry_out(doing, edit steady)
    broken = reopened(broken)
    carry_out(doing, edit broken)
  }

  expect_same(broken, steady)
  expect broken.own.puddles[id].is_filled and broken.times(1, :filled) == 1
  expect broken.own.nursery.ledger.mother(frog.id).found_gone == [id]
}

test "the pause, and the part of a tick that had passed, are kept too" {
  snapshot = Snapshot { forests: forests_at(0), fraction: 0.3, is_paused: true }
  again = try read(snapshot.write())
  expect (again.fraction, again.is_paused) == (0.3, true)
}

// The text is almost twice as long after a wet week as after a dry one, so one day says little.
fn longest_text_in_two_weeks(edit forests: Comparison) -> Size {
  var longest = 0
  for _ in 0..14 {
    forests.run_for(calendar.day)
    longest = max(longest, Snapshot { forests }.write().size)
  }

  longest
}

test "a forest of 300 days takes little more text than a young one" {
  set_time_limit(120s)
  var forests = forests_at(0)
  young = longest_text_in_two_weeks(edit forests)
  forests.run_for(286 * calendar.day)
  expect_same(reopened(forests), forests)
  expect longest_text_in_two_weeks(edit forests) * 2 < young * 3
}

test "text that's cut short, or has any one digit changed, isn't read" (place: u32) {
  text = Snapshot { forests: forests_at(100) }.write()
  at = Int(place) * 7919 % text.size
  expect read(text.first_bytes(at)) is none and read(text.first_bytes(text.size / 2)) is none

  var bytes = Text(text).into_bytes()
  digit = at + (bytes[at..].find_where(byte => byte.is_digit()) else return)
  bytes[digit] = if bytes[digit] == '1' { '2' } else { '1' }
  expect read(bytes.utf8_lossy()) is none
}

test "a forest whose eggs don't add up isn't read, even if its checksum is right" {
  body = json.encode(Snapshot { forests: forests_at(calendar.day + 100) })
  expect read(with_checksum(body)) is not none

  // Each puts a 9 in front of the first such count in one forest, which makes it too large.
  field = each("laid", "carried", "unlaid", "developing", "eaten", "grown")
  start = try body.find_bytes(each(`"own":`, `"alone":`))
  (before, some(after)) = body[start..].cut_text("\"{field}\":") else panic("there's no such count")
  forged = "{body[..start]}{before}\"{field}\":9{after}"
  expect json.parse(forged) succeeds
  expect read(with_checksum(forged)) is none
}

test "nor is one in which two mothers share a name" {
  body = json.encode(Snapshot { forests: forests_at(0) })
  expect read(with_checksum(body.replace(`"Bruma"`, `"Zed"`))) is not none
  expect read(with_checksum(body.replace(`"Bruma"`, `"Alba"`))) is none
}

test "a forest from an earlier page is read with its counts, chart, dug puddle and errands" {
  Snapshot { forests, is_paused, .. } = try read(kept_before_comparing)
  forest = forests.own
  expect is_paused and forests.alone == forest and forests.since == 17
  expect forest.now == 16 * calendar.day + 7 * calendar.hour and forest.puddles.size == 221
  expect forest.nursery.ledger.tally() == Tally {
    unlaid: 3705,
    developing: 3269,
    eaten: 10454,
    dried: 6526,
    starved: 10688,
    grown: 20081,
  }

  expect forest.history.size == 17 and forest.history.last() == [14, 12, 14, 10, 7]
  expect forest.frog_abroad(933)?.errand == :going_back(67, 53)
}

test "that forest's nights are listed from its next dusk, with none of its earlier eggs" {
  var forest = (try read(kept_before_comparing)).forests.own
  forest.run_for(17 * calendar.hour - 1)
  expect forest.nursery.ledger.listed_nights() == []
  forest.step()
  expect forest.nursery.ledger.listed_nights() == [18]
  expect forest.nursery.ledger.tally_on(18)
    == Tally { unlaid: forest.nursery.ledger.carried - 54_723 }
}

// A snapshot's JSON, without the puddles that tonight's marks have counted.
fn as_before_counting(snapshot: Snapshot) -> Text {
  body = json.encode(snapshot)
  (before, some(rest)) = body.cut_text(`,"counted":`) else panic("it has no such field")
  (_, some(after)) = rest.cut('}') else panic("that field has no end")
  "{before}}{after}"
}

// A snapshot's JSON, as that page would have written it.
fn as_before_filling(snapshot: Snapshot) -> Text {
  as_before_counting(snapshot).replace(`,"is_filled":false`, "").replace(`,"found_gone":[]`, "")
}

test "forests that were kept before there was a Fill are read with nothing lost" {
  expect with_checksum(as_before_filling(try read(kept_before_filling))) == kept_before_filling
}

// The checksums were taken from the code of that page.
test "until Fill is used, both forests run just as they did before there was a Fill" {
  set_time_limit(120s)
  var forests = (try read(kept_before_filling)).forests, checksums = List<Int>()
  for k in 0..300 {
    tool = [Tool.dig, :shade, :larvae, :net][k % 4]
    spot = Spot { x: u8.wrap(k * 37), y: u8.wrap(k * 101) }
    carry_out(:tap(tool, spot), edit forests) catch _ {}
    if k % 90 == 50 { forests.call_rain() } else { forests.run_for(60) }
    if k % 100 == 99 {
      checksums.push(crc.crc32(0, as_before_filling(Snapshot { forests })))
    }
  }

  expect checksums == [868_300_464, 843_359_708, 4_098_845_417]
  expect crc.crc32(0, as_before_filling(Snapshot { forests: forests_at(5 * calendar.day) }))
    == 1_576_738_635
}

test "a forest that was kept with a mother on too long a way back is read with nothing lost" {
  snapshot = try read(kept_with_ten_puddles)
  expect with_checksum(as_before_counting(snapshot)) == kept_with_ten_puddles

  var forests = copy snapshot.forests
  expect [Meddling.deepened, :shaded, :netted].map(kind => forests.times(1, kind)) == [3, 2, 2]
  forests.run_for(calendar.until_dawn(forests.own.now) - 1)
  expect forests.own.frog_abroad(180)?.errand == :going_back(198, 35)
  forests.step()
  expect forests.own.frog_abroad(180)?.errand == :leaving
}

// That page didn't keep which puddles they were, so the first tap on any adds one.
test "marks that counted taps keep their numbers, and go on by puddles" {
  var forests = (try read(kept_with_ten_puddles)).forests
  for _ in 0..3 { forests.use(:dig, forests.own.puddles[22].at) }
  expect [Meddling.deepened, :shaded, :netted].map(kind => forests.times(1, kind)) == [4, 2, 2]
}
