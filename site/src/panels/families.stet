// The families: how many mothers each has out, and a dialog that compares how they've done.
import fields { Fields }
import icons
import extra/data_table
import widgets/dialog
import ../rules/eggs { Tally }
import ../rules/family { Family }
import ../scene/colors { css_color }
import ../world
import ./icon_button { CloseButton, IconButton }

pub table title_of(family: Family) -> Str {
  :wary    => "Wary"
  :loner   => "Loner"
  :prudent => "Prudent"
  :hedger  => "Hedger"
  :hasty   => "Hasty"
}

pub table habit_of(family: Family) -> Str {
  :wary    => "fears larvae"
  :loner   => "shuns crowds"
  :prudent => "wants deep water"
  :hedger  => "splits her clutch"
  :hasty   => "lays many, fast"
}

pub view Dot(family: Family) {
  <i class="dot" style.background-color={css_color(family)}></i>
}

pub view Families() {
  var is_comparing = false

  <h2>
    "{world.forest.frogs.size} mothers"
    <IconButton
      label="Compare the families"
      icon={icons.chart_column}
      on.press={@is_comparing = true}
    />
  </h2>
  <ul class="families">
    for family in Family.all {
      <li>
        <Dot family={family}/>
        <span>"{title_of(family)} " <small class="muted">{habit_of(family)}</small></span>
        <b>{world.forest.mothers_of(family)}</b>
      </li>
    }
  </ul>
  if @is_comparing {
    <dialog.Dialog class="comparison" aria-label="The families" on.close={@is_comparing = false}>
      <h2>
        "The families"<CloseButton on.press={@is_comparing = false}/>
      </h2>
      <p class="muted">
        "A family that raises more frogs sends out more mothers. Each column is a night."
      </p>
      <History/>
      <Records/>
    </dialog.Dialog>
  }
}

// One column for each night, with a band for each family's mothers.
view History() {
  <div class="history" role="img" aria-label="Each family's mothers, night by night">
    for night, counts in world.forests.own.history key night {
      <div>
        for family in Family.all {
          <i style.flex-grow={counts[Int(family)]} style.background-color={css_color(family)}></i>
        }
      </div>
    }
  </div>
}

data Record {
  family: Family,
  eggs: Int,
  unlaid: Int,
  developing: Int,
  eaten: Int,
  dried: Int,
  starved: Int,
  grown: Int,
  survival: Int,
}

Record is Fields

// Eggs that are still unlaid or developing don't count toward survival.
fn record_of(family: Family, tally: Tally) -> Record {
  Tally { unlaid, developing, eaten, dried, starved, grown } = tally
  survival = grown * 100 / max(grown + tally.lost(), 1)
  Record { family, eggs: tally.total(), unlaid, developing, eaten, dried, starved, grown, survival }
}

expect record_of(:wary, Tally { unlaid: 50, developing: 9, dried: 30, grown: 10 }).survival == 25
expect record_of(:wary, Tally {}).survival == 0

view Records() {
  live columns = [
    data_table.column("family", "Family"),
    data_table.column("eggs", "Eggs"),
    data_table.column("unlaid", "Unlaid"),
    data_table.column("developing", "Developing"),
    data_table.column("eaten", "Eaten"),
    data_table.column("dried", "Dried"),
    data_table.column("starved", "Starved"),
    data_table.column("grown", "Grown"),
    data_table.column("survival", "Survival"),
  ]
  live records =
    Family.all.map(family => record_of(family, world.forests.own.nursery.ledger.tally_of(family)))
  live table = data_table.table(@records, record => record.family.name, @columns)

  <data_table.Table table={@table} label="What became of each family's eggs">
    view cell(record, field) {
      match field {
        "family" => {
          <Dot family={record.family}/>
          " {title_of(record.family)}"
        }
        "survival" => "{record.survival}%"
        else => "{@table.cell_text(record, field)}"
      }
    }
  </data_table.Table>
}
