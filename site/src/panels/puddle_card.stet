// What's in one puddle now, and who has come out of it.
import ../rules/family { Family }
import ../rules/mother { PuddleId }
import ../viewer
import ../world
import ./families { Dot, title_of }
import ./wording

pub view PuddleCard(id: PuddleId, children: view()) {
  puddle = world.forest.puddles[id]

  <h2>
    {if puddle.is_shaded { "A shaded puddle" } else { "A puddle" }} children()
  </h2>
  <ul class="facts">
    if puddle.is_dry() {
      <li>"It's dry until the next shower."</li>
    } else {
      hours = puddle.hours_left(world.forest.now)
      <li>"Its water would last {hours.with_noun("hour", "hours")}."</li>
      <li>"It has {wording.larvae(puddle.larvae.size)}."</li>
      <li>"It can feed {puddle.room()} young, and has {world.forest.nursery.young_in(id)}."</li>
    }
  </ul>
  <Broods id={id}/>
  <Survivors id={id}/>
  <p class="elsewhere">{in_other_forest(id)}</p>
}

fn in_other_forest(id: PuddleId) -> Text {
  place = if world.is_showing_alone { "your forest" } else { "the forest left alone" }
  if not world.forests.is_in_both(id) { return "It isn't there in {place}." }
  other = if world.is_showing_alone { world.forests.own } else { world.forests.alone }
  grown = other.nursery.ledger.survivors_by_family(id).sum()
  "In {place}, {grown.with_noun("frog has", "frogs have")} climbed out of it."
}

view Broods(id: PuddleId) {
  <ul class="families broods">
    for brood in world.forest.nursery.broods.filter(brood => brood.puddle == id) key brood.mother {
      size = world.forest.nursery.size_of(brood)
      <li>
        <Dot family={world.forest.family_of(brood.mother)}/>
        <button class="link" on.click={viewer.watch(:mother(brood.mother))}>
          {world.forest.name_of(brood.mother)}
        </button>
        <b>
          {
            if brood.has_hatched() {
              size.with_noun("tadpole", "tadpoles")
            } else {
              "{size} eggs in foam"
            }
          }
        </b>
      </li>
    }
  </ul>
}

view Survivors(id: PuddleId) {
  live counts = world.forest.nursery.ledger.survivors_by_family(id)

  <p class="doing">"{@counts.sum().with_noun("frog has", "frogs have")} climbed out of it."</p>
  <ul class="families survivors">
    for family in Family.all {
      if @counts[Int(family)] == 0 { continue }
      <li><Dot family={family}/>"{title_of(family)} "<b>{@counts[Int(family)]}</b></li>
    }
  </ul>
}
