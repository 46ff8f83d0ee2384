// Reads the association's spreadsheets, and refuses whatever would make a queue silently wrong.
import csv
import time { Date }
import unicode
import ./mistake { Mistake }
import ./register { Home, HomeId, Kroner }
import ./rules { Count, Days }

type Answer = yes | no

data HomeRow {
  id: Text,
  address: Text,
  estate: Text,
  rooms: Count,
  rent: Kroner,
  step_free: Answer?,
  vacant_from: Date?,
  repaint_days: Days?,
}

HomeRow is csv.Csv

pub fn read_homes(text: Str) -> Map<HomeId, Home> {
  var homes = Map<HomeId, Home>(), ids = Set<Text>()
  for_each_row<HomeRow>(text, row => {
    id = HomeId(new_id(row.id, edit ids))
    homes[id] = Home {
      id,
      address: required("address", row.address),
      estate: required("estate", row.estate),
      rooms: row.rooms,
      rent: row.rent,
      is_step_free: row.step_free == :yes,
      vacant_from: row.vacant_from,
      repaint_days: row.repaint_days,
    }
  })

  homes
}

// A Danish spreadsheet separates its cells by semicolons, so the separator is guessed.
fn for_each_row<Row: csv.Csv + Owned>(text: Str, handle: fn(Row) fails Mistake) {
  var reader = csv.named_reader(text, csv.guess_separator(text)) catch e {
    fail Mistake { message: "{e}" }
  }

  while reader.next() catch e { fail Mistake { message: "{e}" } } {
    if reader.row.all(cell => cell.is_blank()) { continue }
    row = reader.decode<Row>(csv.RecordOptions { trim_cells: true }) catch e {
      fail Mistake { message: "{e}" }
    }

    handle(row) catch e { fail e.on_line(reader.line) }
  }
}

fn required(column: Str, cell: Str) -> Text {
  value = unicode.trim(cell)
  if value.is_empty() { fail Mistake { message: "the {column} is blank" } }
  value
}

// Ids that differ only in case count as the same, since one of them is surely a slip.
fn new_id(cell: Str, edit seen: Set<Text>) -> Text {
  id = required("id", cell)
  if not seen.add(unicode.name_key(id)) { fail Mistake { message: "the id {id} is used twice" } }
  id
}
