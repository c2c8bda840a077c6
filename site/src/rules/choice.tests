const perfect = Find { puddle: 0, larvae: 0, tadpoles: 0, room: 100, dry_risk: 0 }
const hunted = Find { ..perfect, puddle: 1, larvae: 1 }
const crowded = Find { ..perfect, puddle: 2, tadpoles: 45 }
const shallow = Find { ..perfect, puddle: 3, dry_risk: 45 }
const dry = Find { ..perfect, puddle: 4, dry_risk: 100 }

fn mother_who_found(family: Family, finds: [Find]) -> Mother {
  var mother = Mother("Alba", family, 60)
  for find in finds { mother.remember(find) }
  mother
}

fn worst_for(family: Family) -> Find? {
  [hunted, crowded, shallow].min_by(find => appeal(family, find))
}

test "each of the choosy families minds its own danger most" {
  expect worst_for(:wary) == hunted
  expect worst_for(:loner) == crowded
  expect worst_for(:prudent) == shallow
}

test "every family prefers a shallow puddle to one that swarms with larvae" (family: Family) {
  expect appeal(family, Find { ..perfect, larvae: 5 }) < appeal(family, shallow)
}

test "a hasty mother lays everything in the first fair puddle, where a wary one looks further" {
  expect choose(mother_who_found(:hasty, [shallow]), true) == :lay(shallow, 60)
  expect choose(mother_who_found(:wary, [shallow]), true) == :search
}

test "a hedger splits her clutch even in a perfect puddle, and then looks for another" {
  var mother = mother_who_found(:hedger, [perfect])
  expect choose(mother, true) == :lay(perfect, 20)
  mother.lay(perfect.puddle, 20)
  expect choose(mother, true) == :search
}

test "she fills a puddle as far as her family does, unless too few eggs would be left" {
  (small, nearly) = (Find { ..perfect, room: 20, tadpoles: 5 }, Find { ..perfect, room: 22 })
  expect choose(mother_who_found(:prudent, [small, dry, shallow]), true) == :lay(small, 21)
  expect choose(mother_who_found(:hasty, [small]), true) == :lay(small, 45)
  expect choose(mother_who_found(:hasty, [nearly]), true) == :lay(nearly, 60)
}

test "as her standard falls, she goes back to a puddle that she passed over" {
  finds = [shallow, hunted, dry, Find { ..hunted, puddle: 9 }]
  expect choose(mother_who_found(:wary, finds[..3]), true) == :search
  expect choose(mother_who_found(:wary, finds), true) == :lay(shallow, 60)
}

test "when dawn is near, her only find gets every egg" {
  expect choose(mother_who_found(:hedger, [hunted, dry]), false) == :lay(hunted, 60)
}

test "of two equal finds, one gets a nest and then the other, unless dawn is near" {
  twin = Find { ..perfect, puddle: 9 }
  dry_ones = List.filled_by(3, k => Find { ..dry, puddle: 20 + k })
  var mother = mother_who_found(:hedger, dry_ones + [perfect, twin])
  expect choose(mother, false) == :lay(perfect, 60)
  expect choose(mother, true) == :lay(perfect, 20)
  mother.lay(perfect.puddle, 20)
  expect choose(mother, true) == :lay(twin, 40)
}

test "with nowhere to lay, she searches however late it is, until she has no taste left" {
  has_time = each(true, false)
  expect choose(mother_who_found(:hasty, []), has_time) == :search
  all_dry = List.filled_by(max_visits, k => Find { ..dry, puddle: k })
  expect choose(mother_who_found(:hasty, all_dry[..4]), has_time) == :search
  expect choose(mother_who_found(:hasty, all_dry), has_time) == :keep_eggs
}

test "a find that has her nest already is nowhere to lay" {
  var mother = mother_who_found(:hedger, [perfect, dry])
  mother.lay(perfect.puddle, 20)
  expect choose(mother, false) == :search
}

test "a tie goes to the find with the most spare room, even if that's below zero" {
  // Both are full, so they appeal equally. The larger is 30 over, and the smaller only 10.
  large = Find { ..perfect, puddle: 7, room: 100, tadpoles: 130 }
  small = Find { ..perfect, puddle: 8, room: 40, tadpoles: 50 }
  expect appeal(:wary, large) == appeal(:wary, small)
  mother = mother_who_found(:wary, each([large, small], [small, large]))
  expect choose(mother, false, here: mother.finds[1].puddle) == :lay(small, 60)
}

test "with equal room too, she takes the find that she's at, or else the earliest" {
  twin = Find { ..perfect, puddle: 9 }
  expect choose(mother_who_found(:wary, [perfect, twin]), false, here: 9) == :lay(twin, 60)
  expect choose(mother_who_found(:wary, [perfect, twin, dry]), false, here: 4) == :lay(perfect, 60)
}

test "no amount of room makes up for less appeal" {
  (small, vast) =
    (Find { ..perfect, room: 5 }, Find { ..perfect, puddle: 9, room: 900, dry_risk: 4 })
  expect choose(mother_who_found(:wary, [small, vast]), false, here: 9) == :lay(small, 60)
}

test "she passes over a find that she knows is gone, for the next best or for another search" {
  var mother = mother_who_found(:hasty, [perfect, shallow])
  expect choose(mother, false) == :lay(perfect, 60)
  mother.find_gone(perfect.puddle)
  expect choose(mother, false) == :lay(shallow, 60)
  mother.find_gone(shallow.puddle)
  expect choose(mother, false) == :search
}

test "she passes over a find that's too far, for the next best, another search or home" {
  mother = mother_who_found(:hasty, [perfect, shallow])
  expect choose(mother, false, too_far: [perfect.puddle]) == :lay(shallow, 60)
  expect choose(mother, false, too_far: [perfect.puddle, shallow.puddle]) == :search

  dry_ones = List.filled_by(4, k => Find { ..dry, puddle: 20 + k })
  weary = mother_who_found(:hasty, dry_ones + [perfect])
  expect choose(weary, false, too_far: [perfect.puddle]) == :keep_eggs
}

test "she keeps no eggs back for a find that's too far" {
  twin = Find { ..perfect, puddle: 9 }
  dry_ones = List.filled_by(3, k => Find { ..dry, puddle: 20 + k })
  mother = mother_who_found(:hedger, dry_ones + [perfect, twin])
  expect choose(mother, true, too_far: [twin.puddle]) == :lay(perfect, 60)
}
