// The table of what has become of each family's eggs.
import fields { Fields }
import extra/data_table
import ../rules/eggs { Tally }
import ../rules/family { Family }
import ../world
import ./families { Dot, title_of }
import ./part { Part }
import ./wording

data Record { family: Family, eggs: Int, tally: Tally, survival: Int, gain: Int }
Record is Fields

// Eggs that are still unlaid or developing don't count toward survival.
fn record_of(family: Family, tally: Tally, gain: Int) -> Record {
  survival = tally.grown * 100 / max(tally.grown + tally.lost(), 1)
  Record { family, eggs: tally.total(), tally, survival, gain }
}

expect record_of(:wary, Tally { unlaid: 50, developing: 9, dried: 30, grown: 10 }, 0).survival == 25
expect record_of(:wary, Tally {}, 0).survival == 0

// The table sorts by the field of a Record that has this name.
fn field_of(part: Part) -> Text { "tally.{part.name}" }

pub view FamilyTable() {
  live columns = [data_table.column("family", "Family"), data_table.column("eggs", "Eggs")]
    + Part.all.map(part => data_table.column(field_of(part), part.title))
    + [data_table.column("survival", "Survival"), data_table.column("gain", "Difference")]
  live records = Family.all.map(family => {
    record_of(
      family,
      world.forests.own.nursery.ledger.tally_of(family),
      world.forests.gain_of(family),
    )
  })

  live table = data_table.table(@records, record => record.family.name, @columns)

  <data_table.Table class="records" table={@table} label="What became of each family's eggs">
    view cell(record, field) {
      match field {
        "family" => {
          <Dot family={record.family}/>
          " {title_of(record.family)}"
        }
        "eggs" => "{record.eggs.with_commas()}"
        "survival" => "{record.survival}%"
        "gain" => <Gain count={record.gain}/>
        else => if Part.all.first_where(part => field_of(part) == field) is some(part) {
          "{part.count_in(record.tally).with_commas()}"
        }
      }
    }
  </data_table.Table>
}

// A difference in frogs grown.
view Gain(count: Int) {
  <span class.better={count > 0} class.worse={count < 0}>{wording.signed(count)}</span>
}
