import ./rules { Priority }
import ./samples { date, example, example_applicants, example_homes, home, usual_rules }

const home_header = "id,address,estate,rooms,rent,step_free,vacant_from,repaint_days\n"

fn home_mistake(rows: Str) -> Text {
  _ = read_homes(home_header + rows) catch e { return e.message }
  "no mistake"
}

test "a home is read with all of its columns" {
  homes = read_homes(home_header + "A, Vej 1 ,Nord,3,7000,yes,2027-03-01,21\n")
  expect homes == [
    Home {
      id: HomeId("A"),
      address: "Vej 1",
      estate: "Nord",
      estate_key: "nord",
      rooms: 3,
      rent: 7000,
      is_step_free: true,
      vacant_from: Date.of(2027, 3, 1),
      repaint_days: 21,
    },
  ]
}

test "a Danish spreadsheet's export is read" {
  text = "\u{feff}{home_header.replace(",", ";")}A;Søvej 1, st.;Nord;3;7000;;;\r\n;;;;;;;\r\n"
  expect read_homes(text).map(home => home.address) == ["Søvej 1, st."]
}

test "a mistake in a home is reported with its line" {
  expect home_mistake("A,V,N,1,1,,,\na,V,N,1,1,,,\n") == "the id a is used twice, on line 3"
  expect home_mistake("A, ,N,1,1,,,\n") == "the address is blank, on line 2"
  expect home_mistake("A,V,N,0,1,,,\n") == "rooms: must be at least 1, on line 2"
  expect home_mistake("A,V,N,1,1,,2027-02-30,\n")
    == "vacant_from: must be a date, such as 2026-01-02, on line 2"
  expect home_mistake("A,V,N,1,1,,,-1\n") == "repaint_days: can't be negative, on line 2"
  expect home_mistake("A,V,N,1,1,maybe,,\n")
    == "step_free: must be one of the allowed values (yes, no), on line 2"
  expect home_mistake("A,V\n") == "a row has a different number of cells than the header, on line 2"
}

fn households_in(rows: Str) -> List<Household> {
  header = "id,name,since,people,lives_in,groups,min_rooms,max_rooms,max_rent,estates,step_free\n"
  homes = [home("A", 2), Home { ..home("B", 2), vacant_from: date("2027-03-01") }]
  rules = Rules { ..usual_rules(), priorities: [Priority { who: :group("urgent") }] }
  read_households(header + rows, homes, rules)
}

fn household_mistake(rows: Str) -> Text {
  _ = households_in(rows) catch e { return e.message }
  "no mistake"
}

test "an applicant is read with all of its columns" {
  expect households_in(`1,Ann,2020-01-02,3,A,Urgent,2,4,8000," NORD, ",yes`) == [
    Household {
      id: HouseholdId("1"),
      name: "Ann",
      since: date("2020-01-02"),
      people: 3,
      lives_in: HomeId("A"),
      group_keys: ["urgent"],
      wishes: Wishes {
        min_rooms: 2,
        max_rooms: 4,
        max_rent: 8000,
        estate_keys: ["nord"],
        needs_step_free: true,
      },
    },
  ]
}

test "blank cells mean an outside applicant who'd take anything" {
  expect households_in("1,Ann,2020-01-02,3, ,,,,,,")
    == [Household { id: HouseholdId("1"), name: "Ann", since: date("2020-01-02"), people: 3 }]
}

test "a household can't be listed twice, by its id or by its home" {
  ann = "1,Ann,2020-01-02,1,A,,,,,,\n"
  expect household_mistake(ann + "1,Bo,2020-01-02,1,,,,,,,") == "the id 1 is used twice, on line 3"
  expect household_mistake(ann + "2,Bo,2020-01-02,1,A,,,,,,")
    == "another applicant already lives in A, on line 3"
}

test "an applicant has to agree with the other files" {
  expect household_mistake("1,Ann,2020-01-02,1,C,,,,,,") == "homes.csv has no home C, on line 2"
  expect household_mistake("1,Ann,2020-01-02,1,B,,,,,,")
    == "they live in B, which homes.csv lists as vacant, on line 2"
  expect household_mistake("1,Ann,2020-01-02,1,,urgnet,,,,,")
    == "rules.txt has no priority for the group urgnet, on line 2"
  expect household_mistake("1,Ann,2020-01-02,1,,,,,,Syd,")
    == "homes.csv has no estate called Syd, on line 2"
  expect household_mistake("1,Ann,2020-01-02,1,,,3,2,,,")
    == "min_rooms is above max_rooms, on line 2"
}

// Returns the number of rows that are read from `text`, in place of one of the example's sheets.
fn rows_read(sheet: Str, text: Str) -> Size {
  if sheet == example_homes { return read_homes(text).size }
  read_households(text, read_homes(example_homes), example().rules).size
}

// A column that's ignored would silently drop a wish, or a tenant's place in a chain.
test "a missing or misspelled column is refused, even if its cells may be blank or it has none" {
  sheet = each(example_homes, example_applicants)
  text = each(sheet, sheet.lines()[0])
  for column in text.lines()[0].split(',') {
    (before, some(after)) = text.cut_text(column) else panic("the header has that column")
    expect rows_read(sheet, "{before}{column}_{after}") fails Mistake { .. }
  }
}

test "only a whole header makes a sheet with no rows" {
  sheet = each(example_homes, example_applicants)
  header = sheet.lines()[0].replace(",", each(",", ";", " , "))
  expect rows_read(sheet, header) == 0
  for size in 0..header.size { expect rows_read(sheet, header[..size]) fails Mistake { .. } }
  for row in sheet.lines()[1..] { expect rows_read(sheet, row) fails Mistake { .. } }
}
