// What has become of each night's eggs in both forests, as a chart and as the counts of one night.
import fields { Fields }
import icons { Icon }
import extra/data_table
import ../life/comparison { NightReport }
import ../rules/eggs { Tally }
import ../world
import ./night_numbers { NightNumbers }
import ./part { Part }
import ./wording

// The chart of differences is never scaled up past this, or a frog or two would look like a rout.
const least_scale = 100

pub view Nights() {
  // With none picked, or one that's no longer listed, the latest is shown.
  var picked: Size? = none
  live nights = world.forests.nights()
  live shown = @nights.first_where(night => night.number == @picked) else @nights.last()

  if @shown is some(shown) {
    <div class="nights">
      <Chart nights={@nights} picked={shown.number} on.pick={@picked = value}/>
      <section class="night-counts" aria-label="The night that's picked">
        <h4>
          "Night {shown.number}"
          <Step
            label="The night before"
            icon={icons.chevron_left}
            to={shown.number - 1}
            nights={@nights}
            on.pick={@picked = value}
          />
          <Step
            label="The night after"
            icon={icons.chevron_right}
            to={shown.number + 1}
            nights={@nights}
            on.pick={@picked = value}
          />
        </h4>
        <Counts night={shown}/>
        <p class="deeds" class.muted={shown.marks.is_empty()}>{wording.meddling(shown.marks)}</p>
      </section>
    </div>
  } else {
    <p class="empty">"The nights will be listed from the next dusk."</p>
  }
}

// On a phone, sixty columns are too narrow to pick from exactly.
view Step(label: Str, icon: icons.Drawing, to: Int, nights: [NightReport], on.pick: Size) {
  live night = nights.first_where(night => night.number == to)?.number

  <button
    class="ghost icon"
    aria-label={label}
    aria-disabled={@night is none}
    on.click={if @night is some(night) { on.pick(night) }}
  >
    <Icon name={icon}/>
  </button>
}

view Chart(nights: [NightReport], picked: Size, on.pick: Size) {
  live most_eggs = nights.map(night => max(night.own.total(), night.alone.total())).max() else 0
  live scale = max(nights.map(night => night.gain().abs()).max() else 0, least_scale)

  <div class="night-chart">
    <p>"Your forest"</p>
    <div class="bars own">
      for night in nights { <Bar tally={night.own} most_eggs={@most_eggs}/> }
    </div>
    <p>"Left alone"</p>
    <div class="bars alone">
      for night in nights { <Bar tally={night.alone} most_eggs={@most_eggs}/> }
    </div>
    <p>"More or fewer frogs in yours, up to {@scale.with_commas()}"</p>
    <div class="gains">
      for night in nights {
        <div>
          <i
            class.better={night.gain() > 0}
            class.worse={night.gain() < 0}
            style.height="{F64(night.gain().abs()) * 50.0 / F64(@scale)}%"
          ></i>
        </div>
      }
    </div>
    <p>"Nights when you meddled"</p>
    <div class="marks">
      for night in nights { <i class.marked={not night.marks.is_empty()}></i> }
    </div>
    <NightNumbers last={nights.last()?.number else 0} count={nights.size}/>
    // Each lies over its night's column, and the browser gives them their arrow keys.
    <div class="picker" role="radiogroup" aria-label="Nights">
      for night in nights {
        <input
          type="radio"
          name="night"
          aria-label="Night {night.number}{if night.marks.is_empty() { "" } else { ", meddled in" }}"
          checked={night.number == picked}
          on.click={on.pick(night.number)}
        />
      }
    </div>
  </div>
}

view Bar(tally: Tally, most_eggs: Int) {
  <div>
    <i style.flex-grow={most_eggs - tally.total()}></i>
    for part in Part.all {
      <i class={part.name} style.flex-grow={part.count_in(tally)}></i>
    }
  </div>
}

// A row with no part has all the eggs.
data Row { part: Part?, own: Int, alone: Int, difference: Int }
Row is Fields

fn rows_of(night: NightReport) -> List<Row> {
  Part.all.map(part => row_of(part, part.count_in(night.own), part.count_in(night.alone)))
    + [row_of(none, night.own.total(), night.alone.total())]
}

fn row_of(part: Part?, own: Int, alone: Int) -> Row {
  Row { part, own, alone, difference: own - alone }
}

view Counts(night: NightReport) {
  live columns = [
    data_table.column("part", "Eggs", sortable: false),
    data_table.column("own", "Yours", sortable: false),
    data_table.column("alone", "Left alone", sortable: false),
    data_table.column("difference", "Difference", sortable: false),
  ]
  live table = data_table.table(rows_of(night), row => row.part?.name else "carried", @columns)

  <data_table.Table table={@table} label="What has become of that night's eggs" cards={false}>
    view cell(row, field) {
      match (field, row.part) {
        ("part", some(part)) => {
          <i class="dot {part.name}"></i>
          " {part.title}"
        }
        ("part", none) => "Carried"
        ("own", _) => "{row.own.with_commas()}"
        ("alone", _) => "{row.alone.with_commas()}"
        else => "{wording.signed(row.difference)}"
      }
    }
  </data_table.Table>
}
