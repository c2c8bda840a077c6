// One mother's story: what she found in each puddle, what she made of it, and how her nests fare.
import shading
import ../rules/choice
import ../rules/ledger { MotherId }
import ../rules/mother { Find, Mother, max_visits }
import ../scene/colors { css_color }
import ../viewer
import ../world
import ./egg_count { EggCount }
import ./families { Dot, habit_of, title_of }
import ./wording

pub view MotherCard(id: MotherId, mother: Mother, children: view()) {
  live errand = world.forest.frogs.first_where(frog => frog.id == id)?.errand else :gone

  <h2><Dot family={mother.family}/>{mother.name} children()</h2>
  <p class="muted">
    "{title_of(mother.family)}: {habit_of(mother.family)} · {mother.carried} eggs"
  </p>
  <p class="doing">{wording.doing(mother, @errand)}</p>
  <ol class="finds">
    for index, find in mother.finds key find.puddle {
      <FindRow number={index + 1} find={find} mother={mother}/>
    }
  </ol>
  if not mother.finds.is_empty() {
    <p class="legend muted">"A bar shows how good it seemed to her, out of 100."</p>
  }
  if @errand is :seeking(_) | :tasting(_) {
    <p class="muted">
      "She has the strength for {(max_visits - mother.finds.size).with_noun("more taste", "more tastes")}."
    </p>
  }
  <EggCount tally={mother.eggs}/>
}

view FindRow(number: Int, find: Find, mother: Mother) {
  live appeal = choice.appeal(mother.family, find)

  <li>
    <b class="pin" style.background-color={css_color(mother.family)}>{number}</b>
    <div>
      <p class="found">{wording.found(find)}</p>
      <p class="appeal">
        <i><i style.width="{@appeal}%" style.background-color={css_color(mother.family)}></i></i>
        <b>{@appeal}</b>
      </p>
      if mother.nests.first_where(nest => nest.puddle == find.puddle) is some(nest) {
        <p class="nest">{wording.progress_of(nest)}</p>
      }
      if wording.unknown_to_her(find, world.forest.puddles[find.puddle]) is some(news) {
        <p class="news">{news}</p>
      }
    </div>
  </li>
}

// Her numbers for the puddles, which float over them.
pub view Pins(mother: Mother) {
  for index, find in mother.finds key find.puddle {
    puddle = world.forest.puddles[find.puddle]
    pixel = viewer.camera.pixel_of(puddle.at - shading.vec2(0.0, puddle.radius + 4.0))
    <b
      class="pin floating"
      aria-hidden="true"
      style.background-color={css_color(mother.family)}
      style.left="{pixel.x}px"
      style.top="{pixel.y}px"
    >
      {index + 1}
    </b>
  }
}
