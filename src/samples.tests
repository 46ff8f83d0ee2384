// Values that the tests of several modules share.
import time { Date }
import ./register { Home, HomeId, Household, HouseholdId, Register }
import ./rules { Rules }
import ./sheets

pub fn date(text: Str) -> Date { Date.parse(text) else panic("a test's dates are valid") }

pub fn usual_rules() -> Rules {
  Rules { repaint_days: 14, moving_days: 5, notice_days: 21, move_in_days: [1, 15] }
}

pub fn home(id: Str, rooms: Int) -> Home {
  Home {
    id: HomeId(id),
    address: "Vej {id}",
    estate: "Nord",
    estate_key: "nord",
    rooms,
    rent: 5000,
  }
}

pub fn household(id: Str, since: Str) -> Household {
  Household { id: HouseholdId(id), name: "Name {id}", since: date(since), people: 1 }
}

pub const example_rules: Str = embed "../example/rules.txt"
pub const example_homes: Str = embed "../example/homes.csv"
pub const example_applicants: Str = embed "../example/applicants.csv"

// The association's three files. Each is the example's, unless a test gives its own.
pub data Files {
  rules: Text = example_rules,
  homes: Text = example_homes,
  applicants: Text = example_applicants,
}

pub fn Files.by_name(self) -> List<(Text, Text)> {
  [("rules.txt", @rules), ("homes.csv", @homes), ("applicants.csv", @applicants)]
}

pub fn Files.register(self) -> Register {
  {
    house_rules = rules.parse(@rules)
    homes = sheets.read_homes(@homes)
    Register.new(house_rules, homes, sheets.read_households(@applicants, homes, house_rules))
  } catch e {
    panic("a test's files are valid, but: {e.message}")
  }
}

pub fn example() -> Register { Files {}.register() }

// Only H0 is vacant, and applicant 1 lives in H1, applicant 2 in H2 and so on. Anyone takes any
// home.
pub fn one_long_chain(tenants: Int) -> Files {
  var homes = example_homes.lines()[0] + "\nH0,Vej,Nord,1,1,,2027-03-01,"
  var applicants = Text(example_applicants.lines()[0])
  for number in 1..=tenants {
    homes += "\nH{number},Vej,Nord,1,1,,,"
    applicants += "\n{number},Name {number},2020-01-01,1,H{number},,,,,,"
  }

  Files { homes, applicants }
}

// Returns the example's applicants without the row that has this id.
pub fn without_applicant(id: Str) -> Text {
  example_applicants.lines().filter(line => not line.starts_with(id)).join("\n")
}

// Edits the example to show that the tenant of `from` moved into B-04 on 15 Mar. An administrator
// may forget to list the home that was left.
pub fn finished_move(from: Str, lists_old_home: Bool = true) -> Files {
  var homes = example_homes.replace("2027-03-01", "")
  row = example_homes.lines().first_where(line => line.starts_with(from))
    else panic("the example has that home")
  if lists_old_home {
    homes = homes.replace(row, row.replace(",,", ",2027-03-20,"))
  }

  Files { homes, applicants: example_applicants.replace(",{from},", ",B-04,") }
}
