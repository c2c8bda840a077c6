// How the panels put a mother's story, and the viewer's, into words.
import ../life/frog { Errand }
import ../life/puddle { Puddle }
import ../life/tool { Meddling }
import ../rules/choice
import ../rules/mother { Find, Mother, Nest, PuddleId }

// She numbers the puddles in the order that she tasted them.
fn number_of(mother: Mother, puddle: PuddleId) -> Int {
  (mother.finds.find_where(find => find.puddle == puddle) else mother.finds.size) + 1
}

pub fn doing(mother: Mother, errand: Errand) -> Text {
  match errand {
    :hiding => "She's still under the leaves."
    :seeking(puddle) => "She's hopping to puddle {number_of(mother, puddle)}."
    :tasting(puddle) => "She's tasting puddle {number_of(mother, puddle)}."
    :going_back(puddle, _) => "She's going back to puddle {number_of(mother, puddle)}."
    :whipping(_, eggs) if mother.eggs.unlaid > 0 => {
      "She's splitting her clutch: {eggs} here, and {mother.eggs.unlaid} to carry on."
    }
    :whipping(_, eggs) => "She's whipping {eggs} eggs into foam."
    :leaving | :gone if mother.eggs.unlaid > 0 => "She took {mother.eggs.unlaid} eggs home unlaid."
    :leaving | :gone => "She laid all her eggs, in {mother.nests.size.with_noun("nest", "nests")}."
  }
}

pub fn larvae(count: Size) -> Text {
  if count == 0 { "no larvae" } else { count.with_noun("larva", "larvae") }
}

table drying(risk: Int) -> Str {
  ..=0    => "will last"
  1..=39  => "should last"
  40..=74 => "may dry"
  else    => "drying fast"
}

pub fn found(find: Find) -> Text {
  if find.dry_risk == 100 { return "dry" }
  young = if find.tadpoles == 0 { "no young" } else { "{find.tadpoles} young" }
  "{larvae(find.larvae)} · {young}, room for {find.room} · {drying(find.dry_risk)}"
}

// What has gone wrong with a puddle since she tasted it, which she has no way to know.
pub fn unknown_to_her(find: Find, now: Puddle) -> Text? {
  if now.is_filled { return "It has been filled in since." }
  if now.is_dry() and find.dry_risk < 100 { return "It has dried out since." }
  if now.larvae.size > find.larvae { return "It has {larvae(now.larvae.size)} now." }
  none
}

// Why she's going to or making a nest in a puddle that she likes less than this one.
pub fn passed_over(mother: Mother, errand: Errand, find: Find) -> Str? {
  :going_back(puddle, _) | :whipping(puddle, _) = errand else return none
  chosen = try mother.finds.first_where(other => other.puddle == puddle)
  if choice.is_passed_over(mother, find, chosen) {
    "It's too far to reach before dawn."
  } else {
    none
  }
}

pub fn progress_of(nest: Nest) -> Text {
  lost = nest.laid - nest.developing - nest.grown
  fates = [(nest.grown, "grown"), (lost, "lost")].filter(((count, _)) => count > 0)
  (["{nest.laid} laid"] + fates.map(((count, fate)) => "{count} {fate}")).join(", ")
}

// `gain` is how many more frogs have grown in the viewer's forest, which may be below zero.
pub fn verdict(gain: Int, since: Size) -> Text {
  if gain == 0 { return "As many frogs as if left alone, since Night {since}" }
  way = if gain > 0 { "more" } else { "fewer" }
  frogs = if gain.abs() == 1 { "frog" } else { "frogs" }
  "{gain.abs().with_commas()} {way} {frogs} than if left alone, since Night {since}"
}

pub fn signed(count: Int) -> Text {
  sign = if count > 0 { "+" } else if count < 0 { "−" } else { "" }
  "{sign}{count.abs().with_commas()}"
}

fn deed(kind: Meddling, times: Size) -> Text {
  match kind {
    :dug => "dug {times.with_noun("puddle", "puddles")}"
    :deepened => "deepened {times.with_noun("puddle", "puddles")}"
    :filled => "filled in {times.with_noun("puddle", "puddles")}"
    :shaded => "shaded {times.with_noun("puddle", "puddles")}"
    :unshaded => "took away {times.with_noun("leaf", "leaves")}"
    :dropped_larva => "dropped {times.with_noun("larva", "larvae")}"
    :netted => "netted {times.with_noun("puddle", "puddles")}"
    :called_rain => if times == 1 { "called for rain" } else { "called for rain {times} times" }
  }
}

pub fn meddling(marks: [(Meddling, Size)]) -> Text {
  match marks.map(((kind, times)) => deed(kind, times)) {
    [] => "You didn't meddle."
    [only] => "You {only}."
    deeds => "You {deeds[..deeds.size - 1].join(", ")} and {deeds[deeds.size - 1]}."
  }
}
