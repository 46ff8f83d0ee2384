// Reads the association's spreadsheets, and refuses whatever would make a queue silently wrong.
import csv
import time { Date }
import unicode
import ./mistake { Mistake }
import ./register {
  Home, HomeId, Household, HouseholdId, Kroner, Wishes, fit_together, has_unique_ids,
}
import ./rules { Count, Days, Rules }

type Answer = yes | no

data HomeRow {
  id: Text,
  address: Text,
  estate: Text,
  rooms: Count,
  rent: Kroner,
  step_free: Answer?,
  vacant_from: Date?,
  repaint_days: Days?,
}

data HouseholdRow {
  id: Text,
  name: Text,
  since: Date,
  people: Count,
  lives_in: Text?,
  groups: Text,
  min_rooms: Count?,
  max_rooms: Count?,
  max_rent: Kroner?,
  estates: Text,
  step_free: Answer?,
}

HomeRow is csv.Csv
HouseholdRow is csv.Csv

pub fn read_homes(text: Str) -> List<Home> {
  claim if succeeds { has_unique_ids(result) }

  var homes = List<Home>(), ids = Set<Text>()
  for_each_row<HomeRow>(text, row => {
    invariant every home in homes { ids.has(unicode.name_key(Text(home.id))) }

    homes.push(Home {
      id: HomeId(new_id(row.id, edit ids)),
      address: required("address", row.address),
      estate: required("estate", row.estate),
      estate_key: unicode.name_key(row.estate),
      rooms: row.rooms,
      rent: row.rent,
      is_step_free: row.step_free == :yes,
      vacant_from: row.vacant_from,
      repaint_days: row.repaint_days,
    })
  })

  homes
}

pub fn read_households(text: Str, homes: [Home], rules: Rules) -> List<Household> {
  claim if succeeds { fit_together(homes, result) }

  estates = Set.of(homes.map(home => home.estate_key))
  groups = Set.of(rules.group_keys())
  var tenancies = Tenancies.new(homes), households = List<Household>(), ids = Set<Text>()
  for_each_row<HouseholdRow>(text, row => {
    invariant fit_together(homes, households)
    invariant every household in households { ids.has(unicode.name_key(Text(household.id))) }
    invariant every household in households {
      household.lives_in is not some(id) or tenancies.homes.get(id) == :let_to_applicant
    }

    invariant every id, occupancy in tenancies.homes {
      occupancy != :let_out or any home in homes { home.id == id and home.vacant_from is none }
    }

    id = HouseholdId(new_id(row.id, edit ids))
    lives_in = row.lives_in.map(home => HomeId(home))
    if lives_in is some(home) { tenancies.add(home) }

    households.push(Household {
      id,
      name: required("name", row.name),
      since: row.since,
      people: row.people,
      lives_in,
      group_keys: known_names(row.groups, groups, "rules.txt has no priority for the group"),
      wishes: read_wishes(row, estates),
    })
  })

  households
}

fn read_wishes(row: HouseholdRow, estates: Set<Text>) -> Wishes {
  if row.min_rooms is some(fewest) and row.max_rooms is some(most) and fewest > most {
    fail Mistake { message: "min_rooms is above max_rooms" }
  }

  Wishes {
    min_rooms: row.min_rooms,
    max_rooms: row.max_rooms,
    max_rent: row.max_rent,
    estate_keys: known_names(row.estates, estates, "homes.csv has no estate called"),
    needs_step_free: row.step_free == :yes,
  }
}

type Occupancy = vacant | let_out | let_to_applicant

// Each home may have one applicant living in it. With two, it wouldn't be empty when one moved.
type Tenancies { homes: Map<HomeId, Occupancy> }

fn Tenancies.new(homes: [Home]) -> Tenancies {
  Tenancies {
    homes: Map.of(
      homes,
      home => (home.id, if home.vacant_from is none { :let_out } else { :vacant }),
    ),
  }
}

fn Tenancies.add(edit self, home: HomeId) {
  match @homes.get(home) else fail Mistake { message: "homes.csv has no home {home}" } {
    :vacant => fail Mistake { message: "they live in {home}, which homes.csv lists as vacant" }
    :let_to_applicant => fail Mistake { message: "another applicant already lives in {home}" }
    :let_out => @homes[home] = :let_to_applicant
  }
}

// Reads names with commas between them. A misspelled one would silently cost an applicant a place,
// so each has to be known.
fn known_names(cell: Str, known: Set<Text>, complaint: Str) -> List<Text> {
  var keys = List<Text>()
  for name in cell.split(',') {
    key = unicode.name_key(name)
    if key.is_empty() { continue }
    if not known.has(key) { fail Mistake { message: "{complaint} {name.trim()}" } }
    keys.push(key)
  }

  keys
}

// A Danish spreadsheet separates its cells by semicolons, so the separator is guessed.
fn for_each_row<Row: csv.Csv + Owned>(text: Str, handle: fn(Row) fails Mistake) {
  var reader = csv.named_reader(text, csv.guess_separator(text)) catch e {
    fail Mistake { message: "{e}" }
  }

  // Decoding only misses a column once there's a row, and an empty file mustn't pass for a list.
  for column in csv.column_names<Row>() {
    if not reader.names.any(name => name.trim() == column) {
      fail Mistake { message: "there's no column called {column}" }
    }
  }

  while reader.next() catch e { fail Mistake { message: "{e}" } } {
    if reader.row.all(cell => cell.is_blank()) { continue }
    row = reader.decode<Row>(csv.RecordOptions { trim_cells: true }) catch e {
      fail Mistake { message: "{e}" }
    }

    handle(row) catch e { fail e.on_line(reader.line) }
  }
}

fn required(column: Str, cell: Str) -> Text {
  value = unicode.trim(cell)
  if value.is_empty() { fail Mistake { message: "the {column} is blank" } }
  value
}

// Ids that differ only in case count as the same, since one of them is surely a slip.
fn new_id(cell: Str, edit seen: Set<Text>) -> Text {
  id = required("id", cell)
  if not seen.add(unicode.name_key(id)) { fail Mistake { message: "the id {id} is used twice" } }
  id
}
