// The dialog that explains the forest.
import widgets/dialog
import ../life/calendar
import ../viewer
import ../world
import ./icon_button { CloseButton }
import ./question { Question }

var is_open = false
var is_asking = false

pub fn open() { @is_open = true }

fn start_over() {
  viewer.start_over()
  @is_open = false
}

// `children` is the list of keys.
pub view Help(children: view()) {
  if not @is_open { return }
  <dialog.Dialog class="help" aria-label="About the forest" on.close={@is_open = false}>
    <h2>
      "Where to Leave the Eggs"
      <CloseButton on.press={@is_open = false}/>
    </h2>
    <p>
      "Each night, mother frogs taste up to five puddles for larvae, for crowding and for how long "
      "the water will last. Then each lays where she is, splits her clutch, or goes back to an "
      "earlier find. She knows only what she tasted, and only as it was then. Of two that appeal "
      "equally, she takes the one that had more spare room. If that's equal too, she takes the one "
      "that she's at, or else the earlier."
    </p>
    <p>
      "Foam keeps the eggs safe until they hatch. Tadpoles need about a day more, and may be eaten, "
      "starve or dry out first. A puddle's ring shows whose young have climbed out of it, and "
      "thickens with their number."
    </p>
    <p>
      "Fill turns a puddle back into bare ground. Its young are lost, even those in foam, and count "
      "as dried. A mother who remembers it may still go back, and find it gone."
    </p>
    <h3>"Did it help?"</h3>
    <p>
      "A second forest runs beside yours, and nothing that you do touches it. It began as an exact "
      "copy, and has the same showers and the same luck, so any difference in frogs comes from your "
      "meddling. A small one may be only its ripples, as one mother's choice changes the next's."
    </p>
    <p>
      "“Left alone” shows that forest, and then yours again. The chart button compares the two, "
      "night by night and family by family. There, “Compare from now” copies yours afresh."
    </p>
    <h3>"Things to try"</h3>
    <ul>
      <li>"Pause, and drop larvae in the puddle that a mother is going back to."</li>
      <li>"Dig and shade an oasis in a dry spell, and see how crowded it gets."</li>
      <li>"Call rain every day for a week at 10×, and see which families gain by it."</li>
    </ul>
    <h3>"Keys"</h3>
    children()
    <p class="muted">
      "Drag to move, and scroll or pinch to zoom. With the focus on the forest, the arrows move, + and "
      "− zoom, and Enter taps the middle."
    </p>
    <button on.click={@is_asking = true}>"Start a new forest"</button>
  </dialog.Dialog>
  if @is_asking {
    <Question
      title="Start a new forest?"
      accept="Start over"
      on.accept={start_over()}
      on.close={@is_asking = false}
    >
      "This one has reached night {calendar.day_number(world.forest.now)}, and will be lost."
    </Question>
  }
}
