// Values that the tests of several modules share.
import time { Date }
import ./register { Home, HomeId, Household, HouseholdId, Register }
import ./rules { Rules }
import ./sheets

pub fn date(text: Str) -> Date { Date.parse(text) else panic("a test's dates are valid") }

pub fn usual_rules() -> Rules {
  Rules { repaint_days: 14, moving_days: 5, notice_days: 21, move_in_days: [1, 15] }
}

pub fn home(id: Str, rooms: Int) -> Home {
  Home {
    id: HomeId(id),
    address: "Vej {id}",
    estate: "Nord",
    estate_key: "nord",
    rooms,
    rent: 5000,
  }
}

pub fn household(id: Str, since: Str) -> Household {
  Household { id: HouseholdId(id), name: "Name {id}", since: date(since), people: 1 }
}

pub const example_rules: Str = embed "../example/rules.txt"
pub const example_homes: Str = embed "../example/homes.csv"
pub const example_applicants: Str = embed "../example/applicants.csv"

pub fn read_register(rules_text: Str, homes_text: Str, applicants_text: Str) -> Register {
  {
    house_rules = rules.parse(rules_text)
    homes = sheets.read_homes(homes_text)
    Register.new(house_rules, homes, sheets.read_households(applicants_text, homes, house_rules))
  } catch e {
    panic("a test's files are valid, but: {e.message}")
  }
}

pub fn example() -> Register {
  read_register(example_rules, example_homes, example_applicants)
}
