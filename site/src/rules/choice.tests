const perfect = Find { puddle: 0, larvae: 0, tadpoles: 0, room: 100, dry_risk: 0 }
const hunted = Find { ..perfect, puddle: 1, larvae: 1 }
const crowded = Find { ..perfect, puddle: 2, tadpoles: 45 }
const shallow = Find { ..perfect, puddle: 3, dry_risk: 45 }
const dry = Find { ..perfect, puddle: 4, dry_risk: 100 }

const early = Outlook { may_explore: true, here: none, too_far: [] }
const late = Outlook { ..early, may_explore: false }

fn mother_who_found(family: Family, finds: [Find]) -> Mother {
  var mother = Mother("Alba", family, 60)
  for find in finds { mother.remember(find) }
  mother
}

fn worst_for(family: Family) -> Find? {
  [hunted, crowded, shallow].min_by(find => appeal(family, find))
}

test "each of the choosy families minds its own danger most" {
  expect worst_for(:wary) == hunted
  expect worst_for(:loner) == crowded
  expect worst_for(:prudent) == shallow
}

test "every family prefers a shallow puddle to one that swarms with larvae" (family: Family) {
  expect appeal(family, Find { ..perfect, larvae: 5 }) < appeal(family, shallow)
}

test "a hasty mother lays everything in the first fair puddle, where a wary one looks further" {
  expect choose(mother_who_found(:hasty, [shallow]), early) == :lay(shallow, 60)
  expect choose(mother_who_found(:wary, [shallow]), early) == :search
}

test "a hedger splits her clutch even in a perfect puddle, and then looks for another" {
  var mother = mother_who_found(:hedger, [perfect])
  expect choose(mother, early) == :lay(perfect, 20)
  mother.lay(perfect.puddle, 20)
  expect choose(mother, early) == :search
}

test "she fills a puddle as far as her family does, unless too few eggs would be left" {
  (small, nearly) = (Find { ..perfect, room: 20, tadpoles: 5 }, Find { ..perfect, room: 22 })
  expect choose(mother_who_found(:prudent, [small, dry, shallow]), early) == :lay(small, 21)
  expect choose(mother_who_found(:hasty, [small]), early) == :lay(small, 45)
  expect choose(mother_who_found(:hasty, [nearly]), early) == :lay(nearly, 60)
}

test "as her standard falls, she goes back to a puddle that she passed over" {
  finds = [shallow, hunted, dry, Find { ..hunted, puddle: 9 }]
  expect choose(mother_who_found(:wary, finds[..3]), early) == :search
  expect choose(mother_who_found(:wary, finds), early) == :lay(shallow, 60)
}

test "when dawn is near, her only find gets every egg" {
  expect choose(mother_who_found(:hedger, [hunted, dry]), late) == :lay(hunted, 60)
}

test "of two equal finds, one gets a nest and then the other, unless dawn is near" {
  twin = Find { ..perfect, puddle: 9 }
  dry_ones = List.filled_by(3, k => Find { ..dry, puddle: 20 + k })
  var mother = mother_who_found(:hedger, dry_ones + [perfect, twin])
  expect choose(mother, late) == :lay(perfect, 60)
  expect choose(mother, early) == :lay(perfect, 20)
  mother.lay(perfect.puddle, 20)
  expect choose(mother, early) == :lay(twin, 40)
}

test "with nowhere to lay, she searches however late it is, until she has no taste left" {
  outlook = each(early, late)
  expect choose(mother_who_found(:hasty, []), outlook) == :search
  all_dry = List.filled_by(max_visits, k => Find { ..dry, puddle: k })
  expect choose(mother_who_found(:hasty, all_dry[..4]), outlook) == :search
  expect choose(mother_who_found(:hasty, all_dry), outlook) == :keep_eggs
}

test "a find that has her nest already is nowhere to lay" {
  var mother = mother_who_found(:hedger, [perfect, dry])
  mother.lay(perfect.puddle, 20)
  expect choose(mother, late) == :search
}

test "a tie goes to the find with the most spare room, even if that's below zero" {
  // Both are full, so they appeal equally. The larger is 30 over, and the smaller only 10.
  large = Find { ..perfect, puddle: 7, room: 100, tadpoles: 130 }
  small = Find { ..perfect, puddle: 8, room: 40, tadpoles: 50 }
  expect appeal(:wary, large) == appeal(:wary, small)
  mother = mother_who_found(:wary, each([large, small], [small, large]))
  expect choose(mother, Outlook { ..late, here: mother.finds[1].puddle }) == :lay(small, 60)
}

test "with equal room too, she takes the find that she's at, or else the earliest" {
  twin = Find { ..perfect, puddle: 9 }
  expect choose(mother_who_found(:wary, [perfect, twin]), Outlook { ..late, here: 9 })
    == :lay(twin, 60)
  expect choose(mother_who_found(:wary, [perfect, twin, dry]), Outlook { ..late, here: 4 })
    == :lay(perfect, 60)
}

test "no amount of room makes up for less appeal" {
  (small, vast) =
    (Find { ..perfect, room: 5 }, Find { ..perfect, puddle: 9, room: 900, dry_risk: 4 })
  expect choose(mother_who_found(:wary, [small, vast]), Outlook { ..late, here: 9 })
    == :lay(small, 60)
}

test "she passes over a find that she knows is gone, for the next best or for another search" {
  var mother = mother_who_found(:hasty, [perfect, shallow])
  expect choose(mother, late) == :lay(perfect, 60)
  mother.find_gone(perfect.puddle)
  expect choose(mother, late) == :lay(shallow, 60)
  mother.find_gone(shallow.puddle)
  expect choose(mother, late) == :search
}

test "she passes over a find that's too far, for the next best, another search or home" {
  mother = mother_who_found(:hasty, [perfect, shallow])
  expect choose(mother, Outlook { ..late, too_far: [perfect.puddle] }) == :lay(shallow, 60)
  expect choose(mother, Outlook { ..late, too_far: [perfect.puddle, shallow.puddle] }) == :search

  dry_ones = List.filled_by(4, k => Find { ..dry, puddle: 20 + k })
  weary = mother_who_found(:hasty, dry_ones + [perfect])
  expect choose(weary, Outlook { ..late, too_far: [perfect.puddle] }) == :keep_eggs
}

test "she keeps no eggs back for a find that's too far" {
  twin = Find { ..perfect, puddle: 9 }
  dry_ones = List.filled_by(3, k => Find { ..dry, puddle: 20 + k })
  mother = mother_who_found(:hedger, dry_ones + [perfect, twin])
  expect choose(mother, Outlook { ..early, too_far: [twin.puddle] }) == :lay(perfect, 60)
}

test "too late to search, she keeps eggs back only if all her other hopeful finds are in reach" {
  mother = mother_who_found(:hedger, [perfect, crowded, shallow, dry])
  expect can_keep_eggs_back(mother, perfect.puddle, Outlook { ..late, too_far: [dry.puddle] })
  too_far: List<PuddleId> = [shallow.puddle]
  expect not can_keep_eggs_back(mother, perfect.puddle, Outlook { ..late, too_far })
  expect can_keep_eggs_back(mother, perfect.puddle, Outlook { ..early, too_far })
  expect not can_keep_eggs_back(mother_who_found(:hedger, [perfect, dry]), perfect.puddle, late)
}
