// Admits a mother with 50 eggs, who lays 30 of them in one puddle.
fn admit_and_lay(edit ledger: Ledger, family: Family, puddle: PuddleId) -> MotherId {
  id = ledger.next_id
  ledger.admit(id, family, 50)
  ledger.remember(id, Find { puddle, larvae: 0, tadpoles: 0, room: 50, dry_risk: 0 })
  ledger.lay(id, puddle, 30)
  id
}

expect Family.all.size == family_count

test "survivors are credited to their own puddle and family" {
  var ledger = Ledger()
  wary = admit_and_lay(edit ledger, :wary, 4)
  hasty = admit_and_lay(edit ledger, :hasty, 4)
  elsewhere = admit_and_lay(edit ledger, :wary, 8)
  ledger.settle(wary, 0, :grown, 11)
  ledger.settle(wary, 0, :eaten, 5)
  ledger.settle(hasty, 0, :grown, 3)
  ledger.settle(elsewhere, 0, :grown, 7)

  expect ledger.survivors_of(4, :wary) == 11 and ledger.survivors_of(4, :hasty) == 3
  expect ledger.survivors_of(8, :wary) == 7 and ledger.survivors_of(8, :hasty) == 0
  expect ledger.survivors_by_family(4) == [11, 0, 0, 0, 3]
  expect ledger.tally() == Tally { unlaid: 60, developing: 64, eaten: 5, grown: 21 }
  expect ledger.tally_of(:hasty) == Tally { unlaid: 20, developing: 27, grown: 3 }
}

test "a mother retires only when her young are gone, and her eggs stay in the count" {
  var ledger = Ledger()
  id = admit_and_lay(edit ledger, :loner, 2)
  ledger.settle(id, 0, :starved, 9)
  ledger.retire(id)
  expect ledger.mothers.has(id)

  ledger.settle(id, 0, :dried, 21)
  ledger.retire(id)
  expect ledger.mothers.is_empty()
  expect ledger.tally() == Tally { unlaid: 20, starved: 9, dried: 21 }
  expect ledger.tally_of(:loner) == ledger.tally() and ledger.tally_of(:wary) == Tally {}
}

test "a name comes round again once it's free, and is passed over while it's held" {
  var ledger = Ledger(), given = List<Text>()
  stayer = admit_and_lay(edit ledger, :wary, 0)
  for k in 1..=2 * names.all.size {
    id = id_of(k / 60 + 1, Family.all[k / 12 % 5], k % 12)
    ledger.admit(id, :hasty, 50)
    given.push(ledger.mother(id).name)
    ledger.retire(id)
  }

  expect ledger.mother(stayer).name == "Alba" and not given.has("Alba")
  expect given.count(name => name == "Cala") == 2
}

test "a mother's eggs count toward her own night and no other, even once she's forgotten" {
  var ledger = Ledger()
  for night in 1..=5 { ledger.begin_night(night) }
  id = id_of(5, :hedger, 3)
  ledger.admit(id, :hedger, 60)
  expect ledger.tally_on(5) == Tally { unlaid: 60 }
  for (puddle, eggs) in [(1, 40), (2, 20)] {
    ledger.remember(id, Find { puddle, larvae: 0, tadpoles: 0, room: 50, dry_risk: 0 })
    ledger.lay(id, puddle, eggs)
  }

  for night in 6..=9 { ledger.begin_night(night) }
  expect ledger.tally_on(5) == Tally { developing: 60 }
  ledger.settle(id, 0, :eaten, 15)
  ledger.settle(id, 0, :grown, 25)
  ledger.settle(id, 1, :dried, 20)
  for is_forgotten in [false, true] {
    if is_forgotten { ledger.retire(id) }
    expect ledger.mothers.has(id) != is_forgotten
    for night in 1..=9 {
      expect ledger.tally_on(night)
        == if night == 5 { Tally { eaten: 15, dried: 20, grown: 25 } } else { Tally {} }
    }
  }
}
