// The main panel: the time of day, the forest's totals, the verdict and each family's mothers.
import icons { Icon }
import ../life/calendar
import ../rules/family { Family }
import ../viewer
import ../world
import ./chart_dialog { ChartDialog }
import ./egg_count { EggCount }
import ./families { Dot, habit_of, title_of }
import ./icon_button { IconButton }
import ./verdict { Verdict }

pub view Almanac() {
  <header class="panel almanac">
    <h1>"Where to Leave the Eggs"</h1>
    <TimeOfDay/>
    <section class="eggs" aria-label="Eggs">
      <h2>"{world.forest.nursery.ledger.carried.with_commas()} eggs so far"</h2>
      <EggCount tally={world.forest.nursery.ledger.tally()}/>
    </section>
    <section class="outcome" aria-label="What your meddling did">
      <Verdict/>
      <button
        class="small"
        aria-pressed={world.is_showing_alone}
        on.click={viewer.switch_forests()}
      >
        "Left alone"
      </button>
    </section>
    <section class="kin" aria-label="Families"><Families/></section>
    <p class="side" role="status">
      if world.is_showing_alone { "The forest left alone" }
    </p>
  </header>
}

view Families() {
  var is_comparing = false

  <h2>
    "{world.forest.frogs.size} mothers"
    <IconButton
      label="Compare the forests"
      icon={icons.chart_column}
      on.press={@is_comparing = true}
    />
  </h2>
  <ul class="families">
    for family in Family.all {
      <li>
        <Dot family={family}/>
        <span>"{title_of(family)} " <small class="muted">{habit_of(family)}</small></span>
        <b>{world.forest.mothers_of(family)}</b>
      </li>
    }
  </ul>
  if @is_comparing { <ChartDialog on.close={@is_comparing = false}/> }
}

view TimeOfDay() {
  live now = world.forest.now
  live is_night = calendar.is_night(@now)
  live is_raining = world.forest.weather.is_raining(@now)

  <p class="time">
    <Icon
      name={if @is_raining { icons.cloud_rain } else if @is_night { icons.moon } else { icons.sun }}
    />
    <b>"{if @is_night { "Night" } else { "Day" }} {calendar.day_number(@now)}"</b>
    <span class="muted">{countdown(@now)}</span>
  </p>
  <progress aria-label="Time since dusk" max={calendar.day} value={@now % calendar.day}></progress>
}

fn countdown(now: calendar.Tick) -> Text {
  (event, ticks) = if calendar.is_night(now) {
    ("dawn", calendar.until_dawn(now))
  } else {
    ("dusk", calendar.day - now % calendar.day)
  }

  "{ticks.ceil_div(calendar.hour).with_noun("hour", "hours")} to {event}"
}

expect countdown(0) == "14 hours to dawn" and countdown(419) == "1 hour to dawn"
expect countdown(420) == "10 hours to dusk"
