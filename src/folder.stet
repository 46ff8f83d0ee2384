// The association's folder. This is the only module that writes files.
import file_changes { Snapshot }
import io
import json
import ./mistake { Mistake }
import ./records { Records }
import ./register { Register }
import ./rules
import ./sheets

const records_name = "offers.json"
pub const letters_name = "letters.txt"

// Why a file can't be used. The message is for the administrator.
pub data FileProblem {
  message: Text,
  // This is true if files are no longer what this run has read, so that trying again won't help.
  is_change: Bool = false,
}

// How the file with this name is no longer what this run has read.
type Change = differs(Text) | unreadable(Text)

// One of the association's own files, as it was read at the start.
data Source { name: Text, text: Text }

// The folder, and what this run has seen of its files.
pub type Folder {
  pub readonly path: Path,
  sources: List<Frozen<Source>>,
  // What offers.json held when this run last read or saved it, if it has been there.
  known_records: Frozen<List<u8>?>,
}
  // None of the three files can be left out of the check for changes.
  claim @sources.size == 3
    and @sources[0].name == "rules.txt"
    and @sources[1].name == "homes.csv"
    and @sources[2].name == "applicants.csv"

  // Nothing but saving a file changes what it's compared with.
  claim every method { identical(@sources, old @sources) }
  claim every method {
    identical(@known_records, old @known_records) or Snapshot.replace_if_unchanged called
  }

// What a start finds in the folder.
pub data Loaded { folder: Folder, register: Register, records: Records }

// Two administrators at once could give one household two offers, so the second is kept out.
pub fn lock(folder: Path) -> io.Lock {
  io.lock("{folder}/", wait: 0s) catch e {
    if e.reason is :busy {
      fail FileProblem { message: "someone else has this folder open" }
    }

    fail problem(e)
  }
}

fn records_path(folder: Path) -> Path { "{folder}/{records_name}" }

fn source_path(folder: Path, name: Str) -> Path { "{folder}/{name}" }

// This is the only way to get a Folder, so it always has all four files to compare with.
pub fn load(path: Path) -> Loaded {
  claim if succeeds {
    result.folder.path == path
      and last load_register(from) returned read
      and from == path
      and identical(result.register, read.0)
      and identical(result.folder.sources, read.1)
  }

  claim if succeeds {
    last load_records(from) returned read
      and from == path
      and result.records == read.0
      and result.folder.known_records.value == read.1
  }

  (register, sources) = load_register(path)
  (records, contents) = load_records(path)
  Loaded { folder: Folder { path, sources, known_records: Frozen.of(contents) }, register, records }
}

// Returns what the association's files say, and the files themselves.
fn load_register(folder: Path) -> (Register, List<Frozen<Source>>) {
  // Each file that it reads is returned just as it was.
  claim if succeeds {
    every io.read_text(path, _) returned text {
      any source in result.1 {
        path == source_path(folder, source.name) and source.text == text
      }
    }
  }

  rules_file = read_source(folder, "rules.txt")
  house_rules = rules_file.parse(text => rules.parse(text))
  homes_file = read_source(folder, "homes.csv")
  homes = homes_file.parse(text => sheets.read_homes(text))
  applicants_file = read_source(folder, "applicants.csv")
  households = applicants_file.parse(text => sheets.read_households(text, homes, house_rules))

  (Register.new(house_rules, homes, households), [rules_file, homes_file, applicants_file])
}

fn read_source(folder: Path, name: Str) -> Frozen<Source> {
  text = io.read_text(source_path(folder, name)) catch e { fail problem(e) }
  Frozen.of(Source { name, text })
}

fn Source.parse<T: Owned>(self, parser: fn(Str) -> T fails Mistake) -> T {
  parser(@text) catch e { fail FileProblem { message: "{@name}: {e.message}" } }
}

// Returns the saved records, and the bytes of offers.json if it's there.
fn load_records(folder: Path) -> (Records, List<u8>?) {
  // Only a file that isn't there counts as empty.
  claim if succeeds {
    io.read returned _ or io.read failed io.Error { reason: :missing, .. }
  }

  claim if succeeds {
    every io.read(path, _) returned saved {
      path == records_path(folder) and every records: Records {
        if json.means_as_saved(saved, records) { result.0 == records }
      }
    }
  }

  // It only returns bytes that it has read.
  claim if succeeds {
    result.1 is none or any io.read(_, _) returned saved { result.1 == saved }
  }

  saved = io.read(records_path(folder)) catch e {
    if e.reason is :missing {
      return (Records { offers: [], exclusions: [], history: [] }, none)
    }

    fail problem(e)
  }

  records = json.decode_saved<Records>(saved) catch e {
    fail FileProblem { message: "{records_name} is damaged: {e}" }
  }

  (records, saved)
}

pub fn Folder.save_records(edit self, records: Records) {
  claim Snapshot.replace_if_unchanged.calls.size <= 1
  claim never uses files except [files.read, Snapshot.replace_if_unchanged]
  claim if succeeds {
    last Snapshot.replace_if_unchanged(_, path, saved, _) returned _
      and path == records_path(@path)
      and json.means_as_saved(saved, records)
  }

  // It only replaces a file that's missing, or holds what this run last read or saved.
  claim before Snapshot.replace_if_unchanged(found, path, _, _) {
    last file_changes.snapshot(from, _) returned latest
      and from == path
      and identical(latest, found)
      and (found.bytes is none or found.bytes == (old @known_records).value)
  }

  // It only remembers what it has written.
  claim fails and identical(@known_records, old @known_records)
    or any Snapshot.replace_if_unchanged(_, _, saved, _) returned _ {
      @known_records.value == saved
    }
    or any Snapshot.replace_if_unchanged(_, _, saved, _) failed _ { @known_records.value == saved }

  contents = json.pretty(json.encode(records)).into_bytes()
  path = records_path(@path)

  present = @check_records() catch change { fail changed([change]) }

  // The lock doesn't cover a copy that has taken the folder's place, so a second administrator may
  // be saving there. This takes turns with them.
  present.replace_if_unchanged(path, contents) catch io.Error(e) {
    if e.reason is :changed { fail changed([:differs(records_name)]) }

    // A save can fail after it has replaced the file, and that's no change by someone else.
    is_replaced = (io.read(path) == contents) catch _ { false }
    if is_replaced { @known_records = Frozen.of(contents) }
    fail problem(e)
  }

  @known_records = Frozen.of(contents)
}

pub fn Folder.save_letters(self, letters: Str) {
  claim before io.save(_, _, _) {
    last Folder.check_files(checked) returned _ and identical(checked, self)
  }

  @check_files()
  io.save("{@path}/{letters_name}", letters) catch e { fail problem(e) }
}

// Fails if offers.json or any of the association's files has changed, and names each that has.
pub fn Folder.check_files(self) {
  claim never uses files except [files.read]
  claim if succeeds {
    any file_changes.snapshot(path, _) returned found {
      path == records_path(@path) and (found.bytes is none or found.bytes == @known_records.value)
    }
  }

  claim if succeeds {
    every source in @sources {
      any io.read_text(path, _) returned text {
        path == source_path(@path, source.name) and text == source.text
      }
    }
  }

  var changes = List<Change>()
  _ = @check_records() catch change { changes.push(change) }
  for source in @sources {
    @check_source(source.value) catch change { changes.push(change) }
  }

  if not changes.is_empty() { fail changed(changes) }
}

// Fails unless offers.json is as this run left it, or is simply gone.
fn Folder.check_records(self) -> Snapshot {
  found = file_changes.snapshot(records_path(@path)) catch _ {
    fail Change.unreadable(records_name)
  }

  if found.bytes is not none and found.bytes != @known_records.value {
    fail Change.differs(records_name)
  }

  found
}

fn Folder.check_source(self, source: Source) {
  text = io.read_text(source_path(@path, source.name)) catch _ {
    fail Change.unreadable(source.name)
  }

  if text != source.text { fail Change.differs(source.name) }
}

fn changed(changes: [Change]) -> FileProblem {
  phrases = changes.map(change => match change {
    :differs(name) => "{name} has changed"
    :unreadable(name) => "{name} can't be read"
  })

  FileProblem { message: "{phrases.join(" and ")}, so quit and start again.", is_change: true }
}

fn problem(error: io.Error) -> FileProblem { FileProblem { message: "{error.unquoted()}" } }
