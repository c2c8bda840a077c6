// The table of what has become of each family's eggs.
import fields { Fields }
import extra/data_table
import ../rules/eggs { Tally }
import ../rules/family { Family }
import ../world
import ./families { Dot, title_of }
import ./wording

data Record {
  family: Family,
  eggs: Int,
  unlaid: Int,
  developing: Int,
  eaten: Int,
  dried: Int,
  starved: Int,
  grown: Int,
  survival: Int,
  gain: Int,
}

Record is Fields

// Eggs that are still unlaid or developing don't count toward survival.
fn record_of(family: Family, tally: Tally, gain: Int) -> Record {
  Tally { unlaid, developing, eaten, dried, starved, grown } = tally
  survival = grown * 100 / max(grown + tally.lost(), 1)
  Record {
    family,
    eggs: tally.total(),
    unlaid,
    developing,
    eaten,
    dried,
    starved,
    grown,
    survival,
    gain,
  }
}

expect record_of(:wary, Tally { unlaid: 50, developing: 9, dried: 30, grown: 10 }, 0).survival == 25
expect record_of(:wary, Tally {}, 0).survival == 0

fn count_in(record: Record, field: Str) -> Int {
  match field {
    "eggs" => record.eggs
    "unlaid" => record.unlaid
    "developing" => record.developing
    "eaten" => record.eaten
    "dried" => record.dried
    "starved" => record.starved
    "grown" => record.grown
    else => panic("that column isn't a count")
  }
}

pub view FamilyTable() {
  live columns = [
    data_table.column("family", "Family"),
    data_table.column("eggs", "Eggs"),
    data_table.column("unlaid", "Unlaid"),
    data_table.column("developing", "Developing"),
    data_table.column("eaten", "Eaten"),
    data_table.column("dried", "Dried"),
    data_table.column("starved", "Starved"),
    data_table.column("grown", "Grown"),
    data_table.column("survival", "Survival"),
    data_table.column("gain", "Difference"),
  ]
  live records = Family.all.map(family => {
    record_of(
      family,
      world.forests.own.nursery.ledger.tally_of(family),
      world.forests.gain_of(family),
    )
  })

  live table = data_table.table(@records, record => record.family.name, @columns)

  <data_table.Table class="records" table={@table} label="What became of each family's eggs">
    view cell(record, field) {
      match field {
        "family" => {
          <Dot family={record.family}/>
          " {title_of(record.family)}"
        }
        "survival" => "{record.survival}%"
        "gain" => <Gain count={record.gain}/>
        else => "{count_in(record, field).with_commas()}"
      }
    }
  </data_table.Table>
}

// A difference in frogs grown.
view Gain(count: Int) {
  <span class.better={count > 0} class.worse={count < 0}>{wording.signed(count)}</span>
}
