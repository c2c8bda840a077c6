// The panel about the mother or the puddle that the viewer is watching.
import icons { Icon }
import ../viewer
import ../world
import ./mother_card { MotherCard, Pins }
import ./puddle_card { PuddleCard }
import ./icon_button { IconButton }

pub view Inspector() {
  match viewer.subject {
    some(:mother(id)) => {
      mother = world.forest.nursery.ledger.mothers.get(id) else return
      <Pins id={id} mother={mother}/>
      <aside class="panel inspector" aria-label="The mother that you're watching">
        <MotherCard id={id} mother={mother}><Buttons/></MotherCard>
      </aside>
    }
    some(:puddle(id)) => {
      <aside class="panel inspector" aria-label="The puddle that you're watching">
        <PuddleCard id={id}><Buttons/></PuddleCard>
      </aside>
    }
    none => {}
  }
}

view Buttons() {
  <span class="buttons">
    <button
      class="ghost small"
      aria-pressed={viewer.is_following}
      on.click={viewer.toggle_following()}
    >
      <Icon name={icons.crosshair}/>"Follow"
    </button>
    <IconButton label="Stop watching" icon={icons.x} on.press={viewer.watch(none)}/>
  </span>
}
