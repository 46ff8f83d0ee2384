// The association's folder. This is the only module that writes files.
import io
import json
import ./mistake { Mistake }
import ./records { Records }
import ./register { Register }
import ./rules
import ./sheets

const records_name = "offers.json"
pub const letters_name = "letters.txt"

// A file that can't be used. The message is for the administrator.
pub data FileProblem { message: Text }

// Two administrators at once could give one household two offers, so the second is kept out.
pub fn lock(folder: Path) -> io.Lock {
  io.lock("{folder}/", wait: 0s) catch e {
    if e.reason is :busy {
      fail FileProblem { message: "someone else has this folder open" }
    }

    fail problem(e)
  }
}

fn records_path(folder: Path) -> Path { "{folder}/{records_name}" }

pub fn load_records(folder: Path) -> Records {
  // Only a file that isn't there counts as empty.
  claim if succeeds {
    io.read returned _ or io.read failed io.Error { reason: :missing, .. }
  }

  claim if succeeds {
    every io.read(path, _) returned saved {
      path == records_path(folder) and every records: Records {
        if json.means_as_saved(saved, records) { result == records }
      }
    }
  }

  saved = io.read(records_path(folder)) catch e {
    if e.reason is :missing { return Records { offers: [], exclusions: [], history: [] } }
    fail problem(e)
  }

  json.decode_saved<Records>(saved) catch e {
    fail FileProblem { message: "{records_name} is damaged: {e}" }
  }
}

pub fn save_records(folder: Path, records: Records) {
  claim io.save.calls.size <= 1
  claim never uses files except [io.save]
  claim if succeeds {
    last io.save(path, saved, is_durable) returned _
      and path == records_path(folder)
      and json.means_as_saved(saved, records)
      and is_durable
  }

  io.save(records_path(folder), json.pretty(json.encode(records))) catch e { fail problem(e) }
}

pub fn save_letters(folder: Path, letters: Str) {
  io.save("{folder}/{letters_name}", letters) catch e { fail problem(e) }
}

fn problem(error: io.Error) -> FileProblem { FileProblem { message: "{error.unquoted()}" } }

pub fn load_register(folder: Path) -> Register {
  house_rules = parse_file(folder, "rules.txt", text => rules.parse(text))
  homes = parse_file(folder, "homes.csv", text => sheets.read_homes(text))
  households = parse_file(folder, "applicants.csv", text => {
    sheets.read_households(text, homes, house_rules)
  })

  Register.new(house_rules, homes, households)
}

fn parse_file<T: Owned>(folder: Path, name: Str, parse: fn(Str) -> T fails Mistake) -> T {
  text = io.read_text("{folder}/{name}") catch e { fail problem(e) }
  parse(text) catch e { fail FileProblem { message: "{name}: {e.message}" } }
}
