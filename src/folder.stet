// The association's folder. This is the only module that touches files.
import io
import ./mistake { Mistake }
import ./register { Register }
import ./rules
import ./sheets

// A file that can't be used. The message is for the administrator.
pub data FileProblem { message: Text }

pub fn load_register(folder: Path) -> Register {
  house_rules = parse_file(folder, "rules.txt", text => rules.parse(text))
  homes = parse_file(folder, "homes.csv", text => sheets.read_homes(text))
  households = parse_file(folder, "applicants.csv", text => {
    sheets.read_households(text, homes, house_rules)
  })

  Register.new(house_rules, homes, households)
}

fn parse_file<T: Owned>(folder: Path, name: Str, parse: fn(Str) -> T fails Mistake) -> T {
  text = io.read_text("{folder}/{name}") catch e { fail FileProblem { message: "{e.unquoted()}" } }
  parse(text) catch e { fail FileProblem { message: "{name}: {e.message}" } }
}
