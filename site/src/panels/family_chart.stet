// The chart of how many mothers each family has sent out.
import ../life/calendar
import ../rules/family { Family }
import ../scene/colors { css_color }
import ../world
import ./night_numbers { NightNumbers }

// One column for each night, with a band for each family's mothers.
pub view FamilyChart() {
  <div class="history" role="img" aria-label="Each family's mothers, night by night">
    for night, counts in world.forests.own.history key night {
      <div>
        for family in Family.all {
          <i style.flex-grow={counts[Int(family)]} style.background-color={css_color(family)}></i>
        }
      </div>
    }
  </div>
  <NightNumbers
    last={calendar.day_number(world.forests.own.now)}
    count={world.forests.own.history.size}
  />
}
