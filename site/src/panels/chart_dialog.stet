// The dialog that compares the two forests, and the families. It reads the same from either side.
import widgets/dialog
import ../life/calendar
import ../viewer
import ../world
import ./family_chart { FamilyChart }
import ./family_table { FamilyTable }
import ./icon_button { CloseButton }
import ./nights { Nights }
import ./question { Question }
import ./verdict { Verdict }

pub view ChartDialog(on.close) {
  var is_asking = false

  <dialog.Dialog class="comparison" aria-label="What your meddling did" on.close={on.close()}>
    <h2>"What your meddling did"<CloseButton on.press={on.close()}/></h2>
    <div class="row">
      <Verdict/>
      <button class="end" on.click={@is_asking = true}>"Compare from now"</button>
    </div>
    <h3>"Night by night"</h3>
    <p class="muted">
      "Each column is what has become so far of the eggs that a night's mothers carried. The more "
      "green, the better the night. Pick one for its counts."
    </p>
    <Nights/>
    <h3>"The families in your forest"</h3>
    <p class="muted">
      "A family that raises more frogs sends out more mothers. Each column is a night. The "
      "difference is in frogs grown, against the forest left alone."
    </p>
    <FamilyChart/>
    <FamilyTable/>
  </dialog.Dialog>
  if @is_asking {
    <Question
      title="Compare from now?"
      accept="Start the comparison again"
      on.accept={viewer.compare_from_now()}
      on.close={@is_asking = false}
    >
      "The forest left alone will become a copy of yours, so the verdict will start again from "
      "Night {calendar.day_number(world.forests.own.now)}. Your own forest won't change."
    </Question>
  }
}
