// The families: how many mothers each has out, and a chart and a table of how they've done.
import fields { Fields }
import icons
import extra/data_table
import ../life/calendar
import ../rules/eggs { Tally }
import ../rules/family { Family }
import ../scene/colors { css_color }
import ../world
import ./chart_dialog { ChartDialog }
import ./icon_button { IconButton }
import ./night_numbers { NightNumbers }
import ./wording

pub table title_of(family: Family) -> Str {
  :wary    => "Wary"
  :loner   => "Loner"
  :prudent => "Prudent"
  :hedger  => "Hedger"
  :hasty   => "Hasty"
}

pub table habit_of(family: Family) -> Str {
  :wary    => "fears larvae"
  :loner   => "shuns crowds"
  :prudent => "wants deep water"
  :hedger  => "splits her clutch"
  :hasty   => "lays many, fast"
}

pub view Dot(family: Family) {
  <i class="dot" style.background-color={css_color(family)}></i>
}

// A difference in frogs grown.
pub view Gain(count: Int) {
  <span class.better={count > 0} class.worse={count < 0}>{wording.signed(count)}</span>
}

pub view Families() {
  var is_comparing = false

  <h2>
    "{world.forest.frogs.size} mothers"
    <IconButton
      label="Compare the forests"
      icon={icons.chart_column}
      on.press={@is_comparing = true}
    />
  </h2>
  <ul class="families">
    for family in Family.all {
      <li>
        <Dot family={family}/>
        <span>"{title_of(family)} " <small class="muted">{habit_of(family)}</small></span>
        <b>{world.forest.mothers_of(family)}</b>
      </li>
    }
  </ul>
  if @is_comparing { <ChartDialog on.close={@is_comparing = false}/> }
}

// One column for each night, with a band for each family's mothers.
pub view History() {
  <div class="history" role="img" aria-label="Each family's mothers, night by night">
    for night, counts in world.forests.own.history key night {
      <div>
        for family in Family.all {
          <i style.flex-grow={counts[Int(family)]} style.background-color={css_color(family)}></i>
        }
      </div>
    }
  </div>
  <NightNumbers
    last={calendar.day_number(world.forests.own.now)}
    count={world.forests.own.history.size}
  />
}

data Record {
  family: Family,
  eggs: Int,
  unlaid: Int,
  developing: Int,
  eaten: Int,
  dried: Int,
  starved: Int,
  grown: Int,
  survival: Int,
  gain: Int,
}

Record is Fields

// Eggs that are still unlaid or developing don't count toward survival.
fn record_of(family: Family, tally: Tally, gain: Int) -> Record {
  Tally { unlaid, developing, eaten, dried, starved, grown } = tally
  survival = grown * 100 / max(grown + tally.lost(), 1)
  Record {
    family,
    eggs: tally.total(),
    unlaid,
    developing,
    eaten,
    dried,
    starved,
    grown,
    survival,
    gain,
  }
}

expect record_of(:wary, Tally { unlaid: 50, developing: 9, dried: 30, grown: 10 }, 0).survival == 25
expect record_of(:wary, Tally {}, 0).survival == 0

fn count_in(record: Record, field: Str) -> Int {
  match field {
    "eggs" => record.eggs
    "unlaid" => record.unlaid
    "developing" => record.developing
    "eaten" => record.eaten
    "dried" => record.dried
    "starved" => record.starved
    "grown" => record.grown
    else => panic("that column isn't a count")
  }
}

pub view Records() {
  live columns = [
    data_table.column("family", "Family"),
    data_table.column("eggs", "Eggs"),
    data_table.column("unlaid", "Unlaid"),
    data_table.column("developing", "Developing"),
    data_table.column("eaten", "Eaten"),
    data_table.column("dried", "Dried"),
    data_table.column("starved", "Starved"),
    data_table.column("grown", "Grown"),
    data_table.column("survival", "Survival"),
    data_table.column("gain", "Difference"),
  ]
  live records = Family.all.map(family => {
    record_of(
      family,
      world.forests.own.nursery.ledger.tally_of(family),
      world.forests.gain_of(family),
    )
  })

  live table = data_table.table(@records, record => record.family.name, @columns)

  <data_table.Table class="records" table={@table} label="What became of each family's eggs">
    view cell(record, field) {
      match field {
        "family" => {
          <Dot family={record.family}/>
          " {title_of(record.family)}"
        }
        "survival" => "{record.survival}%"
        "gain" => <Gain count={record.gain}/>
        else => "{count_in(record, field).with_commas()}"
      }
    }
  </data_table.Table>
}
