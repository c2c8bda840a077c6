// One mother's story: what she found in each puddle, what she made of it, and how her nests fare.
import shading { Vec2, vec2 }
import ../life/frog { Errand }
import ../life/puddle { Puddle }
import ../rules/choice
import ../rules/ledger { MotherId }
import ../rules/mother { Find, Mother, max_visits }
import ../scene/camera { Camera }
import ../scene/colors { css_color }
import ../scene/overlay
import ../viewer
import ../world
import ./egg_count { EggCount }
import ./families { Dot, habit_of, title_of }
import ./wording

pub view MotherCard(id: MotherId, mother: Mother, children: view()) {
  live errand = world.forest.frogs.first_where(frog => frog.id == id)?.errand else :gone

  <h2><Dot family={mother.family}/>{mother.name} children()</h2>
  <p class="muted">
    "{title_of(mother.family)}: {habit_of(mother.family)} · {mother.carried} eggs"
  </p>
  <p class="doing">{wording.doing(mother, @errand)}</p>
  <ol class="finds">
    for index, find in mother.finds key find.puddle {
      <FindRow number={index + 1} find={find} mother={mother} errand={@errand}/>
    }
  </ol>
  if not mother.finds.is_empty() {
    <p class="legend muted">"A bar shows how good it seemed to her, out of 100."</p>
  }
  if @errand is :seeking(_) | :tasting(_) {
    <p class="muted">
      "She has the strength for {(max_visits - mother.finds.size).with_noun("more taste", "more tastes")}."
    </p>
  }
  <EggCount tally={mother.eggs}/>
}

view FindRow(number: Int, find: Find, mother: Mother, errand: Errand) {
  live appeal = choice.appeal(mother.family, find)

  <li>
    <b class="pin" style.background-color={css_color(mother.family)}>{number}</b>
    <div>
      <p class="found">{wording.found(find)}</p>
      <p class="appeal">
        <i><i style.width="{@appeal}%" style.background-color={css_color(mother.family)}></i></i>
        <b>{@appeal}</b>
      </p>
      if mother.nests.first_where(nest => nest.puddle == find.puddle) is some(nest) {
        <p class="nest">{wording.progress_of(nest)}</p>
      }
      if wording.passed_over(mother, errand, find) is some(reason) {
        <p class="passed-over">{reason}</p>
      }
      if mother.found_gone.has(find.puddle) {
        <p class="news">"She went back, and found it filled in."</p>
      } else if wording.unknown_to_her(find, world.forest.puddles[find.puddle]) is some(news) {
        <p class="news">{news}</p>
      }
    </div>
  </li>
}

// Her numbers for the puddles, which float over them.
pub view Pins(id: MotherId, mother: Mother) {
  live her_place = world.forest.frog_abroad(id)?.place(world.ticks())

  for index, find in mother.finds key find.puddle {
    pixel = pin_pixel(viewer.camera, world.forest.puddles[find.puddle], @her_place)
    <b
      class="pin floating"
      aria-hidden="true"
      style.background-color={css_color(mother.family)}
      style.left="{pixel.x}px"
      style.top="{pixel.y}px"
    >
      {index + 1}
    </b>
  }
}

// A floating pin's radius in pixels, with its outline, as style.css has it.
const pin_radius: F32 = 11.0

// The middle of a puddle's pin. It's on the top shore, or across the water if she's in the way.
pub fn pin_pixel(camera: Camera, puddle: Puddle, her_place: Vec2?) -> Vec2 {
  middle = camera.pixel_of(puddle.at)
  shore = (puddle.radius + 4.0) * camera.pixels_per_unit() + pin_radius / 2.0
  top = middle - vec2(0.0, shore)
  her = camera.pixel_of(her_place else return top)
  room = overlay.frog_room * camera.pixels_per_unit() + pin_radius
  if (top - her).length() >= room { return top }

  away = (middle - her).normalize() else vec2(0.0, -1.0)
  middle + away * max(shore, room - (middle - her).length())
}

test "wherever she is, a pin keeps clear of her and stays by its puddle" {
  var camera = Camera()
  camera.resize(each(vec2(320.0, 480.0), vec2(1280.0, 800.0)))
  camera.zoom_at(Vec2.zero(), each(F32(0.8), 2.4, 7.0))
  puddle = Puddle(vec2(900.0, 500.0), each(F32(13.0), 42.0), 1000)
  (scale, middle) = (camera.pixels_per_unit(), camera.pixel_of(puddle.at))
  for k in 0..41 * 41 {
    place = puddle.at + vec2(F32(k % 41 - 20), F32(k / 41 - 20)) * 4.0
    pin = pin_pixel(camera, puddle, place)
    expect (pin - camera.pixel_of(place)).length() > 25.0 * scale + 10.9
    expect (pin - middle).length() < max(puddle.radius + 4.0, 25.0) * scale + 11.1
  }
}
