const home_header = "id,address,estate,rooms,rent,step_free,vacant_from,repaint_days\n"

fn home_mistake(rows: Str) -> Text {
  _ = read_homes(home_header + rows) catch e { return e.message }
  "no mistake"
}

test "a home is read with all of its columns" {
  homes = read_homes(home_header + "A, Vej 1 ,Nord,3,7000,yes,2027-03-01,21\n")
  expect homes.values() == [
    Home {
      id: HomeId("A"),
      address: "Vej 1",
      estate: "Nord",
      rooms: 3,
      rent: 7000,
      is_step_free: true,
      vacant_from: Date.of(2027, 3, 1),
      repaint_days: 21,
    },
  ]
}

test "a Danish spreadsheet's export is read" {
  text = "\u{feff}{home_header.replace(",", ";")}A;Søvej 1, st.;Nord;3;7000;;;\r\n;;;;;;;\r\n"
  expect read_homes(text).values().map(home => home.address) == ["Søvej 1, st."]
}

test "a mistake in a home is reported with its line" {
  expect home_mistake("A,V,N,1,1,,,\na,V,N,1,1,,,\n") == "the id a is used twice, on line 3"
  expect home_mistake("A, ,N,1,1,,,\n") == "the address is blank, on line 2"
  expect home_mistake("A,V,N,0,1,,,\n") == "rooms: must be at least 1, on line 2"
  expect home_mistake("A,V,N,1,1,,2027-02-30,\n")
    == "vacant_from: must be a date, such as 2026-01-02, on line 2"
  expect home_mistake("A,V,N,1,1,,,-1\n") == "repaint_days: can't be negative, on line 2"
  expect home_mistake("A,V,N,1,1,maybe,,\n")
    == "step_free: must be one of the allowed values (yes, no), on line 2"
  expect home_mistake("A,V\n") == "a row has a different number of cells than the header, on line 2"
}
