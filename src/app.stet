// The state of the interface, and what the administrator can do to it.
import ./register { Home, Register }

pub data App { vacancies: List<Home>, selected: Size = 0 }

pub fn App.new(register: Register) -> App {
  App { vacancies: register.homes.values().filter(home => home.vacant_from is not none) }
}
